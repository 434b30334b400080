// What the scripts share that fill the built server with large machines, and with bulletins about
// their disks.
import exec
import json { Json }
import tasks
import web
import ./built

pub const disk_target = `{"part":{"kind":"DISK","batch":"B7"}}`

data Part is Json { id: Text, kind: Text = "DISK", batch: Text }
data Machine is Json { serial: Text, model: Text = "ARIA", owner: Text?, parts: List<Part> }

// Registers ARIAs from the serial number `first` on. Their disks take the batches in turn.
pub fn register(
  registrar: web.Client,
  count: Int,
  owner: Text?,
  batches: [Text] = ["B7"],
  disks_each: Int = 100,
  first: Int = 0,
) {
  _ = tasks.map_index(count, 16, done => {
    n = first + done
    parts = List.filled_by(disks_each, i => Part {
      id: "DISK-{n.zero_pad(6)}-{i.zero_pad(3)}",
      batch: batches[(n * disks_each + i) % batches.size],
    })

    _ = registrar.post("/machines", :json(json.encode(Machine { serial: "SN-{n}", owner, parts })))
  })
}

// Publishes disk bulletins from number 1 on, and records each one's remedy on every machine.
pub fn remedy_all(engineer: web.Client, shop: web.Client, bulletins: Int, machines: Int) {
  for number in 1..=bulletins {
    built.publish(engineer, [disk_target])
    _ = tasks.map_index(machines, 64, n => built.record_remedy(shop, "SN-{n}", number))
  }
}

pub data Affected is Json { serial: Text }
pub data Notice is Json { number: Int, machines: List<Affected> }
pub data Page is Json { bulletins: List<Notice>, next: Text? }

// Reads the owner's list to its end. Also returns how long the replies took to come.
pub fn read_list(owner: web.Client, limit: Int) -> (List<Notice>, Duration) {
  var notices = List<Notice>(), cursor = "", taken = 0s
  loop {
    began = Clock.monotonic()
    path: Url = "/my/bulletins?limit={limit}&from={cursor}"
    reply = owner.request(path, web.Request { max_body: 1 << 30 })
    taken += Clock.monotonic() - began
    page = json.decode<Page>(reply.body)
    notices.extend(page.bulletins)
    cursor = page.next else break
  }

  Log.line("a list of {notices.size} bulletins took {taken}")
  (notices, taken)
}

pub fn stop(take server: exec.Child) {
  if exec.stop(server, :term, 60s) is not :exited(0) { panic("the server didn't stop cleanly") }
}
