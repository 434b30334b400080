// The routes that list the bulletins in force for an owner's machines, or for one machine.
import json { Json }
import server/http { Request, Response, SignedIn }
import server/verbs { Verbs }
import ./access
import ./coverage { InForce, is_in_force, targets_of }
import ./fleet { Fleet }
import ./labels { Code, Serial }
import ./paging { Paging }
import ./reasons { explains, Reason }
import ./state { Bulletin, database, State }

pub fn add_routes(edit router: http.Router<Text>) {
  // The largest fleet, with every part suspect, needs more than a request's usual memory.
  router.with(http.Options { memory: 1 << 30 }, group => group.read("GET /my/bulletins", list_own))
  router.read("GET /machines/:serial/bulletins", list_for_machine)
}

data Affected { serial: Serial, model: Code, reason: Text, matched: Reason }

// A bulletin as an owner sees it. It has their machines in place of its targets.
data Notice {
  number: Int,
  title: Text,
  fault: Text,
  remedy: Text,
  published_at: Moment,
  machines: List<Affected>,
}

data NoticesResponse { bulletins: List<Notice>, next: Text? }
NoticesResponse is Json { writes_null = true }

fn list_own(caller: SignedIn<Text>, request: Request, wanted: Paging) -> Response {
  database.read(request, state => notices(state, Fleet(state.owned_by(caller.id)), wanted))
}

fn list_for_machine(
  caller: SignedIn<Text>,
  request: Request,
  serial: Serial,
  wanted: Paging,
) -> Response {
  database.read(request, state => {
    notices(state, Fleet([state.fitted(serial, access.machine(state, caller, serial))]), wanted)
  })
}

// The list is worked out on each request, so there's nothing for a swap or a sale to leave stale.
fn notices(state: State, fleet: Fleet, wanted: Paging) -> Response {
  newest_first = state.bulletins.all().reversed()
  page = newest_first.page(
    wanted.from,
    wanted.limit,
    (number, bulletin) => notice(state, number, bulletin, fleet),
  )

  // A long reply is encoded here, inside the read, so that other requests get their turns
  // meanwhile.
  http.json_of(200, NoticesResponse { bulletins: page.items, next: page.next })
}

// Returns none if the bulletin is in force for none of the fleet's machines.
fn notice(state: State, number: Int, bulletin: Bulletin, fleet: Fleet) -> Notice? {
  claim every machine in fleet.machines {
    if is_in_force(state, number, machine) {
      result is some(shown) and any affected in shown.machines { affected.serial == machine.serial }
    }
  }

  claim if result is some(shown) {
    shown.number == number and shown.machines.size > 0 and every affected in shown.machines {
      any machine in fleet.machines {
        machine.serial == affected.serial
          and is_in_force(state, number, machine)
          and explains(affected.matched, machine, targets_of(state, number))
      }
    }
  }

  machines = coverage.in_force(state, number, fleet).map((InForce { machine, reason }) => {
    Affected {
      serial: machine.serial,
      model: machine.model,
      reason: reason.in_words(),
      matched: reason,
    }
  })

  if machines.is_empty() { return none }
  Bulletin { title, fault, remedy, published_at, .. } = bulletin
  Notice { number, title, fault, remedy, published_at, machines }
}
