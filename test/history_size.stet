// Reads a long history of swaps on the built server, as its owner and as staff. Nothing limits a
// history's length, and an owner's page has to step over all the newer swaps.
import exec
import json { Json }
import tasks
import web
import ./built { enter, hire, start }

const part_count = 100
const round_trips = 250

const anns = "1".pad_start(32, '0')
const unowned = "2".pad_start(32, '0')

fn part_id(n: Int) -> Text { "P{n}".pad_end(64, '_') }

data Part is Json { id: Text, kind: Text = "DISK", batch: Text = "B7" }
data Machine is Json { serial: Text, model: Text = "ARIA", owner: Text?, parts: List<Part> }
data Swap is Json { machine: Text, installed: Text?, donor: Text? }
data Page is Json { swaps: List<Swap>, next: Text? }

fn move(shop: web.Client, part: Str, donor: Str, machine: Str) {
  swap = json.object().put("installed", part).put("donor", donor).finish()
  _ = shop.post("/machines/{machine}/swaps", :json(swap))
}

fn history(reader: web.Client) -> List<Swap> {
  began = Clock.monotonic()
  var swaps = List<Swap>(), cursor = ""
  loop {
    reply = reader.request("/machines/{anns}/swaps?limit=200&from={cursor}", web.Request {})
    page = json.decode<Page>(reply.body)
    swaps.extend(page.swaps)
    cursor = page.next else break
  }

  Log.line("reading {swaps.size} swaps took {Clock.monotonic() - began}")
  swaps
}

fn main() {
  server = start()
  (owner, registrar, shop) = (enter("/join", "ann"), hire("registrar"), hire("shop"))
  parts = List.filled_by(part_count, n => Part { id: part_id(n) })
  for machine in [
    Machine { serial: anns, owner: "ann", parts },
    Machine { serial: unowned, owner: none, parts: [] },
  ] {
    _ = registrar.post("/machines", :json(json.encode(machine)))
  }

  _ = tasks.map_index(
    part_count,
    64,
    n => for _ in 0..round_trips {
      move(shop, part_id(n), anns, unowned)
      move(shop, part_id(n), unowned, anns)
    },
  )

  whole = history(shop)
  if whole.size != 2 * part_count * round_trips { panic("the history has the wrong length") }
  own_side = whole.map(swap => Swap {
    machine: anns,
    installed: if swap.machine == anns { swap.installed } else { none },
    donor: none,
  })

  if history(owner) != own_side { panic("the owner's history is wrong") }
  if exec.stop(server, :term, 30s) is not :exited(0) { panic("the server didn't stop cleanly") }
}
