// Runs the built server at its limits, on real sockets and files: the largest fleet, with every
// part suspect and the longest labels, behind thousands of other bulletins.
import tasks
import web
import ./built { enter, hire, kill, start, stop }
import ./calls { Batch, Bulletin, Machine, only_serial, Part, publish, Range, Target }

const machine_count = 10_000
const parts_per_machine = 100
const other_bulletins = 2_000

fn longest(code: Str) -> Text { code.pad_end(64, '_') }

const aria = longest("ARIA")
const disk = longest("DISK")
const suspect = longest("B1")
const default_limit = 50

fn serial(machine: Int) -> Text { machine.zero_pad(32) }
fn part_id(machine: Int, at: Int) -> Text { longest("P{machine.zero_pad(4)}-{at}") }

fn register_fleet(registrar: web.Client) {
  _ = tasks.map_index(machine_count, 16, n => {
    parts =
      List.filled_by(parts_per_machine, i => Part { id: part_id(n, i), kind: disk, batch: suspect })
    calls.register(registrar, Machine { serial: serial(n), model: aria, owner: "ann", parts })
  })
}

// Bulletins 1 and 2 are about every part, so a page has both in memory as it finds where to end.
// The last one replaces them for the first 1,000 machines.
fn publish_all(engineer: web.Client) {
  for _ in 0..2 {
    publish(engineer, Bulletin { targets: [Target { part: Batch { kind: disk, batch: suspect } }] })
  }

  _ = tasks.map_index(other_bulletins, 16, n => {
    beyond = Target { serials: Range { from: "{machine_count + n}", to: "99999" } }
    other_batch = Target { part: Batch { kind: disk, batch: "C{n}" } }

    // Suppliers of other kinds of part use the same batch code.
    other_kinds = List.filled_by(20, i => Target { part: Batch { kind: "FAN{i}", batch: suspect } })
    publish(engineer, Bulletin { targets: [beyond, other_batch] + other_kinds })
  })

  largest = Bulletin {
    title: "🔥".repeat(200),
    fault: "🔥".repeat(20_000),
    remedy: "🔥".repeat(20_000),
    targets: List.filled_by(1_000, n => only_serial(n)),
    replaces: List.filled_by(100, n => n + 1),
  }

  publish(engineer, largest)
}

fn list(owner: web.Client) -> List<(Int, Int)> {
  calls.sizes_of(calls.read_list(owner, default_limit).0)
}

fn main() {
  var server = start()
  owner = enter("/join", "ann")
  register_fleet(hire("registrar"))
  engineer = hire("engineer")
  publish_all(engineer)

  kill(server)
  server = start()
  rest = machine_count - 1_000
  if list(owner) != [(other_bulletins + 3, 1_000), (2, rest), (1, rest)] {
    panic("the owner's list is wrong")
  }

  // Whatever was accepted can be read back, by the largest page of each other list.
  last = machine_count - 1
  _ = calls.get(owner, "/my/machines?limit=200")
  _ = calls.get(owner, "/machines/{serial(last)}/bulletins?limit=200")
  _ = calls.get(engineer, "/bulletins?limit=200")

  shop = hire("shop")
  last_part = part_id(last, parts_per_machine - 1)
  if calls.status_after_swap(owner, default_limit, shop, serial(last), last_part) != 409 {
    panic("a reading outlasted a swap")
  }

  // Each of these remedies has all of its machine's parts.
  _ = tasks.map_index(rest, 16, n => calls.record_remedy(shop, serial(1_000 + n), 2))
  if list(owner) != [(other_bulletins + 3, 1_000), (1, rest)] {
    panic("the owner's list is wrong after the remedies")
  }

  if calls.progress(engineer, 2) != (0, rest) { panic("the campaign's progress is wrong") }
  _ = calls.get(engineer, "/bulletins/2/machines?limit=200")
  stop(server)
}
