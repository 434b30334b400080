// Reads a list of 200 bulletins for the largest fleet, on the built server. None names a part, and
// the list has to take at most three times as long as when the machines have no parts.
import web
import ../test/built { enter, hire, start, stop }
import ../test/calls { Bulletin, Target }
import ../test/disks

const machine_count = 10_000

// Checks the owner's list, and returns how long it took.
fn time_list(owner: web.Client) -> Duration {
  (notices, taken) = calls.read_list(owner, limit: 200)
  if calls.sizes_of(notices) != List.filled_by(200, at => (200 - at, machine_count)) {
    panic("the owner's list is wrong")
  }

  taken
}

fn main() {
  server = start()
  (ann, bo) = (enter("/join", "ann"), enter("/join", "bo"))
  (registrar, engineer) = (hire("registrar"), hire("engineer"))
  disks.register(registrar, machine_count, "ann")
  disks.register(registrar, machine_count, "bo", disks_each: 0, first: machine_count)
  for _ in 0..200 {
    calls.publish(engineer, Bulletin { targets: [Target { model: "ARIA" }] })
  }

  if time_list(ann) > time_list(bo) * 3 { panic("the parts make the list take too long") }
  if calls.status_after_swap(ann, 1, hire("shop"), "SN-9", "DISK-000009-042") != 409 {
    panic("a reading outlasted a swap")
  }

  stop(server)
}
