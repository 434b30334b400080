// The routes that list the bulletins that are open for an owner's machines, or for one machine.
part notice_pages

import json { Json }
import server/http { Request, Response, SignedIn }
import server/verbs { Verbs }
import ./access
import ./coverage { is_in_force, targets_of }
import ./fleet { Fleet }
import ./hardware { FittedMachine }
import ./labels { Code, Serial }
import ./lookups
import ./paging { PageSize, Paging }
import ./readings { Cursor, may_go_on, start_at }
import ./reasons { explains, Reason, reason_for }
import ./state { Bulletin, database, State }
import ./status { is_open }
import ./targets { hitting, Target }

pub fn add_routes(edit router: http.Router<Text>) {
  // A notice isn't split between pages. For the largest fleet, with the longest labels and every
  // part suspect, it's over 400 MB, which needs more than a request's usual memory and CPU time.
  // There's no limit on remedies either, and a page may have to get past all of that fleet's.
  largest = http.Options { memory: 4 << 30, cpu: 5s, time_limit: 5m }
  router.with(largest, group => group.read("GET /my/bulletins", list_own))
  router.read("GET /machines/:serial/bulletins", list_for_machine)
}

pub data Affected { serial: Serial, model: Code, reason: Text, matched: Reason }

spec fn names(affected: Affected, machine: FittedMachine, targets: [Target]) -> Bool {
  affected.serial == machine.serial
    and affected.model == machine.model
    and explains(affected.matched, machine, targets)
    and affected.reason == affected.matched.in_words()
}

// `hits` is those of a bulletin's targets that hit the machine.
pub fn affected_by(machine: FittedMachine, hits: [read Target]) -> Affected {
  proved require not hits.is_empty()
  claim result.serial == machine.serial
  claim every targets: List<Target> {
    if hits == hitting(machine, targets) { names(result, machine, targets) }
  }

  matched = reason_for(machine, hits)
  Affected { serial: machine.serial, model: machine.model, reason: matched.in_words(), matched }
}

// A bulletin as an owner sees it. It has their machines in place of its targets.
pub data Notice {
  number: Int,
  title: Text,
  fault: Text,
  remedy: Text,
  published_at: Moment,
  machines: List<Affected>,
}

fn list_own(caller: SignedIn<Text>, request: Request, wanted: Paging) -> Response {
  database.read(request, state => notices(state, Fleet(lookups.owned_by(state, caller.id)), wanted))
}

fn list_for_machine(
  caller: SignedIn<Text>,
  request: Request,
  serial: Serial,
  wanted: Paging,
) -> Response {
  database.read(request, state => {
    machine = lookups.fitted_machine(state, serial, access.machine(state, caller, serial))
    notices(state, Fleet([machine]), wanted)
  })
}

// The list is worked out on each request, so there's nothing for a swap or a sale to leave stale.
fn notices(state: State, fleet: Fleet, wanted: Paging) -> Response {
  // A long reply is encoded here, inside the read, so that other requests get their turns
  // meanwhile.
  http.json_of(200, page_of(state, fleet, readings.cursor_in(wanted.from), wanted.limit))
}

// Returns none if the bulletin is open for none of the fleet's machines.
fn notice(state: State, number: Int, fleet: Fleet) -> Notice? {
  claim (result is not none) == concerns(state, number, fleet.machines)
  claim if result is some(shown) {
    shown.number == number and is_right(shown, state, fleet.machines)
  }

  // A reason can name 100 parts, so none is worked out for a machine that's done.
  standings = status.standings(state, number, fleet)
  if standings.all(standing => standing.status is :done) { return none }

  Bulletin { title, fault, remedy, published_at, targets, .. } = try state.bulletins.get(number)
  hits = fleet.hits(targets)
  var machines = List<Affected>()
  for done, standing in standings {
    invariant machines.all_distinct(affected => affected.serial)
    invariant every affected in machines {
      any i in 0..done {
        standings[i].status is :open and names(affected, standings[i].machine, targets)
      }
    }

    invariant every i in 0..done {
      standings[i].status is :done
        or any affected in machines { affected.serial == standings[i].machine.serial }
    }

    if standing.status is :open {
      machines.push(affected_by(standing.machine, hits[standing.at]))
    }
  }

  Notice { number, title, fault, remedy, published_at, machines }
}

pub spec fn concerns(state: State, number: Int, machines: [FittedMachine]) -> Bool {
  any machine in machines { is_open(state, number, machine) }
}

// The notice has its bulletin's words and date. It names once each of the machines that the
// bulletin is open for, with its model and the reason, and names no other.
pub spec fn is_right(shown: Notice, state: State, machines: [FittedMachine]) -> Bool {
  opaque  // The proofs about pages don't need these details.

  state.bulletins.row(shown.number) is some(bulletin)
    and shown.title == bulletin.title
    and shown.fault == bulletin.fault
    and shown.remedy == bulletin.remedy
    and shown.published_at == bulletin.published_at
    and shown.machines.all_distinct(affected => affected.serial)
    and (every machine in machines {
      if is_open(state, shown.number, machine) {
        any affected in shown.machines { affected.serial == machine.serial }
      }
    })
    and (every affected in shown.machines {
      any machine in machines {
        machine.serial == affected.serial
          and machine.model == affected.model
          and is_open(state, shown.number, machine)
          and affected.reason == affected.matched.in_words()
          and explains(affected.matched, machine, targets_of(state, shown.number))
      }
    })
}
