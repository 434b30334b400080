// The routes by which staff follow a bulletin through the whole register.
import error
import format { Flat }
import json { Json }
import server/http { Request, Response, Staff }
import server/verbs { Verbs }
import ./coverage { is_in_force }
import ./fleet { Fleet }
import ./labels { Serial }
import ./lookups
import ./notices { Affected, affected_by }
import ./paging { Paging }
import ./state { database, State }
import ./status { is_open, Status }

pub fn add_routes(edit router: http.Router<Text>) {
  // Either may go through every machine. With a time limit of its own, a read isn't stopped for
  // its CPU time when the server is busy.
  router.with(http.Options { time_limit: 5m }, group => {
    group.read("GET /bulletins/:number/machines", list)
    group.read("GET /bulletins/:number/progress", show_progress)
  })
}

data Followed { affected: Flat<Affected>, status: Status }

const max_chunk_size = 1_000

// Judges machines that are asked about once each, in order. It does so a chunk at a time, since
// each of a bulletin's targets costs about as much for a chunk as for one machine. Chunks grow,
// for a page that has to go past many machines.
type Campaign {
  number: Int,
  chunk_size: Int,
  chunk: Map<Serial, Followed> = Map(),
  chunk_end: Serial? = none,
}

fn Campaign.new(state: State, number: Int, chunk_size: Int) -> Campaign {
  if not state.bulletins.has(number) { fail error.not_found() }
  Campaign { number, chunk_size }
}

// Returns none if the bulletin isn't in force for the machine.
fn Campaign.follow(edit self, state: State, serial: Serial) -> Followed? {
  is_judged = @chunk_end is some(end) and serial <= end
  if not is_judged {
    machines = lookups.fitted_from(state, serial, @chunk_size)
    @chunk = judge(state, @number, Fleet(machines))
    @chunk_end = machines.last()?.serial
    @chunk_size = min(@chunk_size + @chunk_size.ceil_div(4), max_chunk_size)
  }

  @chunk.swap_remove(serial)
}

fn judge(state: State, number: Int, fleet: Fleet) -> Map<Serial, Followed> {
  claim every machine in fleet.machines {
    result.has(machine.serial) == is_in_force(state, number, machine)
  }

  // A machine is open here just when its owner's list gives the bulletin for it.
  claim every machine in fleet.machines {
    if result.get(machine.serial) is some(followed) {
      followed.affected.value.serial == machine.serial
        and (followed.status is :open) == is_open(state, number, machine)
    }
  }

  standings = status.standings(state, number, fleet)
  targets = coverage.targets_in(state, number, fleet)
  hits = fleet.hits(targets)
  var judged = Map<Serial, Followed>()
  for done, standing in standings {
    invariant every i in 0..done { judged.has(standings[i].machine.serial) }
    invariant every serial: Serial {
      if judged.get(serial) is some(followed) {
        followed.affected.value.serial == serial and any i in 0..done {
          standings[i].machine.serial == serial and standings[i].status == followed.status
        }
      }
    }

    judged[standing.machine.serial] = Followed {
      affected: Flat(affected_by(standing.machine, hits[standing.at])),
      status: standing.status,
    }
  }

  judged
}

data Filter { status: Status? }
Filter is http.Query { null_is_none = false }

data MachinesResponse { machines: List<Followed>, next: Text? }
MachinesResponse is Json { writes_null = true }

fn list(
  _: Staff<Text>,
  request: Request,
  number: Int,
  filter: Filter,
  wanted: Paging,
) -> MachinesResponse {
  database.read(request, state => {
    // A page looks at one machine past its end.
    var campaign = Campaign(state, number, chunk_size: wanted.limit + 1)
    page = state.machines.all().page(wanted.from, wanted.limit, (serial, _) => {
      followed = try campaign.follow(state, serial)
      if filter.status is none or filter.status == some(followed.status) { followed } else { none }
    })

    MachinesResponse { machines: page.items, next: page.next }
  })
}

data Progress is Json { open: Int = 0, done: Int = 0 }

fn show_progress(_: Staff<Text>, request: Request, number: Int) -> Progress {
  database.read(request, state => {
    var campaign = Campaign(state, number, chunk_size: max_chunk_size), progress = Progress {}
    for row in state.machines.all() {
      match (campaign.follow(state, row.key()) else continue).status {
        :open => progress.open += 1
        :done => progress.done += 1
      }
    }

    progress
  })
}
