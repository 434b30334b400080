// Reads a long history of swaps on the built server, as its owner and as staff. Nothing limits a
// history's length, and an owner's page has to step over all the newer swaps.
import tasks
import web
import ./built { enter, hire, start, stop }
import ./calls { Machine, NewSwap, Part, read_history, Swap }

const part_count = 100
const round_trips = 250

const anns = "1".pad_start(32, '0')
const unowned = "2".pad_start(32, '0')

fn part_id(n: Int) -> Text { "P{n}".pad_end(64, '_') }

fn move(shop: web.Client, part: Str, donor: Str, machine: Str) {
  calls.record_swap(shop, machine, NewSwap { installed: part, donor })
}

fn main() {
  server = start()
  (owner, registrar, shop) = (enter("/join", "ann"), hire("registrar"), hire("shop"))
  parts = List.filled_by(part_count, n => Part { id: part_id(n) })
  calls.register(registrar, Machine { serial: anns, owner: "ann", parts })
  calls.register(registrar, Machine { serial: unowned })

  _ = tasks.map_index(
    part_count,
    64,
    n => for _ in 0..round_trips {
      move(shop, part_id(n), anns, unowned)
      move(shop, part_id(n), unowned, anns)
    },
  )

  whole = read_history(shop, anns)
  if whole.size != 2 * part_count * round_trips { panic("the history has the wrong length") }
  own_side = whole.map(swap => Swap {
    machine: anns,
    installed: if swap.machine == anns { swap.installed } else { none },
    donor: none,
  })

  if read_history(owner, anns) != own_side { panic("the owner's history is wrong") }
  stop(server)
}
