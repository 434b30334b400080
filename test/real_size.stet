// Runs the built server at its limits, on real sockets and files: the largest fleet, with every
// part suspect and the longest labels, behind thousands of other bulletins. It starts in an empty
// folder, with the program's path in PROGRAM and its address in URL.
import exec
import json { Json }
import tasks
import web
import ./built { enter, hire, start }

const machine_count = 10_000
const parts_per_machine = 100
const other_bulletins = 2_000

fn longest(code: Str) -> Text { code.pad_end(64, '_') }

const aria = longest("ARIA")
const disk = longest("DISK")
const suspect = longest("B1")
const last_serial = (machine_count - 1).zero_pad(32)

data Part is Json { id: Text, kind: Text = disk, batch: Text = suspect }
data Machine is Json { serial: Text, model: Text = aria, owner: Text = "ann", parts: List<Part> }
data Batch is Json { kind: Text = disk, batch: Text = suspect }
data Range is Json { from: Text, to: Text }
data Target is Json { serials: Range? = none, part: Batch? = none }

data Bulletin is Json {
  title: Text = "Disk fails",
  fault: Text = "It stops.",
  remedy: Text = "Replace it.",
  targets: List<Target>,
  replaces: List<Int> = [],
}

data Affected is Json { serial: Text }
data Notice is Json { number: Int, machines: List<Affected> }
data Page is Json { bulletins: List<Notice>, next: Text? }

fn register_fleet(registrar: web.Client) {
  parts = List.filled_by(parts_per_machine, i => Part { id: longest("P####-{i}") })
  template = json.encode(Machine { serial: "####".pad_start(32, '0'), parts })
  _ = tasks.map_index(machine_count, 16, n => {
    _ = registrar.post("/machines", :json(template.replace("####", n.zero_pad(4))))
  })
}

fn publish(engineer: web.Client, bulletin: Bulletin) {
  _ = engineer.post("/bulletins", :json(json.encode(bulletin)))
}

// Bulletins 1 and 2 are about every part, so a page has both in memory as it finds where to end.
// The last one replaces them for the first 1,000 machines.
fn publish_all(engineer: web.Client) {
  for _ in 0..2 {
    publish(engineer, Bulletin { targets: [Target { part: Batch {} }] })
  }

  _ = tasks.map_index(other_bulletins, 16, n => {
    beyond = Target { serials: Range { from: "{machine_count + n}", to: "99999" } }
    other_batch = Target { part: Batch { batch: "C{n}" } }

    // Suppliers of other kinds of part use the same batch code.
    other_kinds = List.filled_by(20, i => Target { part: Batch { kind: "FAN{i}" } })
    publish(engineer, Bulletin { targets: [beyond, other_batch] + other_kinds })
  })

  largest = Bulletin {
    title: "🔥".repeat(200),
    fault: "🔥".repeat(20_000),
    remedy: "🔥".repeat(20_000),
    targets: List.filled_by(1_000, n => Target { serials: Range { from: "{n}", to: "{n}" } }),
    replaces: List.filled_by(100, n => n + 1),
  }

  publish(engineer, largest)
}

// Each of the owner's bulletins, as its number and how many machines it's for.
fn list(owner: web.Client) -> List<(Int, Int)> {
  var found = List<(Int, Int)>(), cursor = ""
  loop {
    began = Clock.monotonic()
    reply = owner.request("/my/bulletins?from={cursor}", web.Request { max_body: 1 << 30 })
    Log.line("a page of {reply.body.size} bytes took {Clock.monotonic() - began}")
    page = json.decode<Page>(reply.body)
    for notice in page.bulletins { found.push((notice.number, notice.machines.size)) }
    cursor = page.next else return found
  }
}

// Returns the status of the owner's second page, once the very last part has been taken out.
fn status_after_swap(owner: web.Client, shop: web.Client) -> Int {
  first = json.decode<Page>(owner.request("/my/bulletins", web.Request { max_body: 1 << 30 }).body)
  cursor = first.next else panic("the owner's list has one page")
  swap = json.object().put("removed", longest("P{machine_count - 1}-{parts_per_machine - 1}"))
  _ = shop.post("/machines/{last_serial}/swaps", :json(swap.finish()))
  :response(reply) = owner.send("/my/bulletins?from={cursor}", web.Request {})
    else panic("the second page got no reply")
  reply.status
}

fn main() {
  var server = start()
  owner = enter("/join", "ann")
  register_fleet(hire("registrar"))
  engineer = hire("engineer")
  publish_all(engineer)

  _ = exec.stop(server, :kill, 0s)
  server = start()
  rest = machine_count - 1_000
  if list(owner) != [(other_bulletins + 3, 1_000), (2, rest), (1, rest)] {
    panic("the owner's list is wrong")
  }

  // Whatever was accepted can be read back, by the largest page of each other list.
  whole = web.Request { max_body: 1 << 30 }
  _ = owner.request("/my/machines?limit=200", whole)
  _ = owner.request("/machines/{last_serial}/bulletins?limit=200", whole)
  _ = engineer.request("/bulletins?limit=200", whole)

  shop = hire("shop")
  if status_after_swap(owner, shop) != 409 { panic("a reading outlasted a swap") }

  // Each of these remedies has all of its machine's parts.
  _ = tasks.map_index(rest, 16, n => built.record_remedy(shop, (1_000 + n).zero_pad(32), 2))
  if list(owner) != [(other_bulletins + 3, 1_000), (1, rest)] {
    panic("the owner's list is wrong after the remedies")
  }

  if built.progress(engineer, 2) != (0, rest) { panic("the campaign's progress is wrong") }
  _ = engineer.request("/bulletins/2/machines?limit=200", whole)
  if exec.stop(server, :term, 30s) is not :exited(0) { panic("the server didn't stop cleanly") }
}
