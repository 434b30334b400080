// Reads a list of 200 bulletins for the largest fleet, on the built server. None names a part, and
// the list has to take at most three times as long as when the machines have no parts.
import json
import web
import ../test/built { enter, hire, start }
import ../test/disks { Page }

const machine_count = 10_000

// Checks the owner's list, and returns how long it took.
fn time_list(owner: web.Client) -> Duration {
  (notices, taken) = disks.read_list(owner, limit: 200)
  if notices.map(notice => (notice.number, notice.machines.size))
      != List.filled_by(200, at => (200 - at, machine_count)) {
    panic("the owner's list is wrong")
  }

  taken
}

fn status_after_swap(owner: web.Client, shop: web.Client) -> Int {
  first = owner.request("/my/bulletins?limit=1", web.Request { max_body: 1 << 30 })
  cursor = json.decode<Page>(first.body).next else panic("the owner's list has one page")
  _ = shop.post("/machines/SN-9/swaps", :json(`{"removed":"DISK-000009-042"}`))
  :response(reply) = owner.send("/my/bulletins?limit=1&from={cursor}", web.Request {})
    else panic("the second page got no reply")
  reply.status
}

fn main() {
  server = start()
  (ann, bo) = (enter("/join", "ann"), enter("/join", "bo"))
  (registrar, engineer) = (hire("registrar"), hire("engineer"))
  disks.register(registrar, machine_count, "ann")
  disks.register(registrar, machine_count, "bo", disks_each: 0, first: machine_count)
  for _ in 0..200 { built.publish(engineer, [`{"model":"ARIA"}`]) }

  if time_list(ann) > time_list(bo) * 3 { panic("the parts make the list take too long") }
  if status_after_swap(ann, hire("shop")) != 409 { panic("a reading outlasted a swap") }
  disks.stop(server)
}
