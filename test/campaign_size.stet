// Follows campaigns through 100,000 machines of ten parts, on the built server. The counts and the
// whole list each have to take under ten seconds.
import tasks
import web
import ./built { hire, start, stop }
import ./calls { Batch, Bulletin, Machine, only_serial, Part, publish, Target }

const machine_count = 100_000
const remedy_count = 10_000

fn register_all(registrar: web.Client) {
  _ = tasks.map_index(machine_count, 64, n => {
    parts = List.filled_by(10, i => Part { id: "P{n}-{i}", kind: "KIND{i}" })
    calls.register(registrar, Machine { serial: "SN-{n}", parts })
  })
}

// Bulletin 2 takes on bulletin 1's suspect parts, and 3 is for a mistyped model. The rest replace 2
// for the first 1,000 machines, and have 99,000 other targets.
fn publish_all(engineer: web.Client) {
  publish(engineer, Bulletin { targets: [Target { part: Batch { kind: "KIND0" } }] })
  publish(engineer, Bulletin { targets: [Target { model: "ARIA" }], replaces: [1] })
  publish(engineer, Bulletin { targets: [Target { model: "AIRA" }] })
  for round in 0..100 {
    targets = List.filled_by(1_000, n => only_serial(round * machine_count + n))
    publish(engineer, Bulletin { targets, replaces: [2] })
  }
}

fn check<E>(what: Str, expected: (Int, Int), count: fn() -> (Int, Int) fails E) {
  began = Clock.monotonic()
  counts = count()
  taken = Clock.monotonic() - began
  Log.line("{what} took {taken}")
  if counts != expected { panic("a campaign's counts are wrong") }
  if taken >= 10s { panic("a campaign took too long") }
}

fn main() {
  server = start()
  (shop, engineer) = (hire("shop"), hire("engineer"))
  register_all(hire("registrar"))
  publish_all(engineer)
  _ = tasks.map_index(remedy_count, 64, n => calls.record_remedy(shop, "SN-{1_000 + 9 * n}", 2))

  for (number, expected) in [
    (2, (machine_count - 1_000 - remedy_count, remedy_count)),
    (3, (0, 0)),
  ] {
    check("the progress of {number}", expected, () => calls.progress(engineer, number))
    check("the list of {number}", expected, () => calls.count_listed(engineer, number, limit: 200))
  }

  stop(server)
}
