// The routes by which staff follow a bulletin through the whole register.
import error
import format { Flat }
import json { Json }
import server/http { Request, Response, Staff }
import server/verbs { Verbs }
import ./fleet { Fleet }
import ./labels { Serial }
import ./notices { Affected, affected_by }
import ./paging { Paging }
import ./state { database, State }
import ./status { Status }

pub fn add_routes(edit router: http.Router<Text>) {
  // Either may go through every machine. With a time limit of its own, a read isn't stopped for
  // its CPU time when the server is busy.
  router.with(http.Options { time_limit: 5m }, group => {
    group.read("GET /bulletins/:number/machines", list)
    group.read("GET /bulletins/:number/progress", show_progress)
  })
}

data Followed { affected: Flat<Affected>, status: Status }

// Judges machines that are asked about in order. It does so a batch at a time, since each of a
// bulletin's targets costs about as much for a batch as for one machine.
type Campaign { number: Int, batch_size: Int, batch: Map<Serial, Followed?> = Map() }

fn Campaign.new(state: State, number: Int, batch_size: Int) -> Campaign {
  if not state.bulletins.has(number) { fail error.not_found() }
  Campaign { number, batch_size }
}

// Returns none if the bulletin isn't in force for the machine.
fn Campaign.follow(edit self, state: State, serial: Serial) -> Followed? {
  if not @batch.has(serial) {
    @batch = judge(state, @number, serial, @batch_size)
    @batch_size = min(@batch_size + @batch_size / 4, 1_000)
  }

  @batch.swap_remove(serial) else panic("a batch has the machine that it starts at")
}

fn judge(state: State, number: Int, first: Serial, count: Int) -> Map<Serial, Followed?> {
  rows = state.machines.all().from(first).limit(count).to_list()
  machines = rows.map(((serial, machine)) => state.fitted(serial, machine))
  fleet = Fleet(machines)
  var batch = Map<Serial, Followed?>()
  for machine in machines { batch[machine.serial] = none }
  for standing in status.standings(state, number, fleet) {
    batch[standing.machine.serial] = Followed {
      affected: Flat(affected_by(standing)),
      status: standing.status,
    }
  }

  batch
}

data Filter { status: Status? }
Filter is http.Query { null_is_none = false }

data MachinesResponse { machines: List<Followed>, next: Text? }
MachinesResponse is Json { writes_null = true }

fn list(
  _: Staff<Text>,
  request: Request,
  number: Int,
  filter: Filter,
  wanted: Paging,
) -> MachinesResponse {
  database.read(request, state => {
    // A page looks at one machine past its end, and a batch of under four wouldn't grow.
    var campaign = Campaign(state, number, batch_size: max(wanted.limit + 1, 4))
    page = state.machines.all().page(wanted.from, wanted.limit, (serial, _) => {
      followed = try campaign.follow(state, serial)
      if filter.status is none or filter.status == some(followed.status) { followed } else { none }
    })

    MachinesResponse { machines: page.items, next: page.next }
  })
}

data Progress is Json { open: Int = 0, done: Int = 0 }

fn show_progress(_: Staff<Text>, request: Request, number: Int) -> Progress {
  database.read(request, state => {
    var campaign = Campaign(state, number, batch_size: 1_000), progress = Progress {}
    for row in state.machines.all() {
      match (campaign.follow(state, row.key()) else continue).status {
        :open => progress.open += 1
        :done => progress.done += 1
      }
    }

    progress
  })
}
