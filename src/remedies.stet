// The routes by which repair shops record that a bulletin's remedy has been carried out.
import error
import json { Json }
import server/http { Created, Reply, Request, Response, SignedIn, Staff }
import server/verbs { Verbs }
import ./access
import ./fleet { Fleet }
import ./hardware { FittedMachine }
import ./labels { Code, Serial }
import ./lookups
import ./paging { Paging }
import ./state { database, RemedyRecord, State }
import ./status { is_open }
import ./suspects { is_suspect_for }

pub fn add_routes(edit router: http.Router<Text>) {
  router.write("POST /machines/:serial/remedies", record)
  router.write("POST /machines/:serial/remedies/:number/undo", undo)
  router.read("GET /machines/:serial/remedies", list)
}

data RemedyResponse {
  number: Int,
  machine: Serial,
  bulletin: Int,
  parts: List<Code>,
  recorded_by: Text,
  at: Moment,
  undone_at: Moment?,
}

RemedyResponse is Json { writes_null = true }

fn describe(machine: Serial, number: Int, remedy: RemedyRecord) -> RemedyResponse {
  RemedyRecord { bulletin, parts, recorded_by, at, undone_at, .. } = remedy
  RemedyResponse { number, machine, bulletin, parts, recorded_by, at, undone_at }
}

data NewRemedy is Json { bulletin: Int }

fn record(caller: Staff<Text>, request: Request, serial: Serial, new: NewRemedy) -> Response {
  database.write(request, caller, (state, tx) => {
    access.permit(tx.role, :keep_remedies)
    machine = lookups.fitted_machine(state, serial, error.found(state.machines.get(serial)))
    remedy = RemedyRecord {
      bulletin: new.bulletin,
      model: machine.model,
      parts: parts_to_remedy(state, new.bulletin, machine),
      recorded_by: tx.user_id,
      at: tx.now,
    }

    number = lookups.last_remedy(state, serial) + 1
    state.remedies.insert((serial, number), remedy)
    Created(describe(serial, number, remedy)).respond()
  })
}

// Returns the ids of the machine's suspect parts. Fails with 409 if there's nothing to remedy.
fn parts_to_remedy(state: State, bulletin: Int, machine: FittedMachine) -> List<Code> {
  claim succeeds == is_open(state, bulletin, machine)
  claim if succeeds {
    every id: Code {
      result.has(id) == any fitted in machine.parts {
        fitted.part.id == id and is_suspect_for(state, bulletin, machine, fitted.part)
      }
    }
  }

  machines = [machine]
  fleet = Fleet(machines)
  standings = status.standings(state, bulletin, fleet)
  standing = standings.first()
    else fail error.conflict("That bulletin isn't in force for this machine.", code: "not_in_force")
  if standing.status is :done {
    fail error.conflict("That bulletin is already done for this machine.", code: "already_done")
  }

  marks = suspects.marks_for(state, bulletin, fleet)[0]
  var ids = List<Code>()
  for at, fitted in machine.parts {
    if marks[at] { ids.push(fitted.part.id) }
  }

  ids
}

fn undo(caller: Staff<Text>, request: Request, serial: Serial, number: Int) -> Response {
  database.write(request, caller, (state, tx) => {
    access.permit(tx.role, :keep_remedies)
    var remedy = error.found(state.remedies.get((serial, number)))
    if remedy.undone_at is none {
      remedy.undone_at = tx.now
      state.remedies.put((serial, number), remedy)
    }

    http.json_of(200, describe(serial, number, remedy))
  })
}

data RemediesResponse { remedies: List<RemedyResponse>, next: Text? }
RemediesResponse is Json { writes_null = true }

fn list(
  caller: SignedIn<Text>,
  request: Request,
  serial: Serial,
  wanted: Paging,
) -> RemediesResponse {
  database.read(request, state => {
    _ = access.machine(state, caller, serial)
    newest_first = state.remedies.all().under(serial).reversed()
    page = newest_first.page(
      wanted.from,
      wanted.limit,
      ((_, number), remedy) => describe(serial, number, remedy),
    )
    RemediesResponse { remedies: page.items, next: page.next }
  })
}
