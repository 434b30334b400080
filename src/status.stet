// Whether a bulletin that's in force for a machine is still open there, or is done. Owners' lists,
// campaigns and shops all ask here, so they agree.
import ./coverage { InForce, is_in_force, targets_of }
import ./fleet { Fleet }
import ./hardware { FittedMachine, Part }
import ./reasons { explains, Reason }
import ./state { State }
import ./suspects { is_suspect_for }

pub type Status = open | done

// One remedy has to answer for all the suspect parts.
pub spec fn is_done(state: State, number: Int, machine: FittedMachine) -> Bool {
  any remedy in machine.remedies {
    remedy.bulletin == number and remedy.model == machine.model and every part in machine.parts {
      if is_suspect_for(state, number, machine, part) { remedy.parts.has(part.id) }
    }
  }
}

pub spec fn is_open(state: State, number: Int, machine: FittedMachine) -> Bool {
  is_in_force(state, number, machine) and not is_done(state, number, machine)
}

pub data Standing { machine: read FittedMachine, reason: Reason, status: Status }

// Returns those of the fleet's machines that the bulletin is in force for.
pub fn standings(state: State, number: Int, fleet: Fleet) -> List<Standing> {
  claim every machine in fleet.machines {
    if is_in_force(state, number, machine) {
      any found in result { found.machine == machine }
    }
  }

  claim every found in result {
    fleet.machines.has(found.machine)
      and is_in_force(state, number, found.machine)
      and explains(found.reason, found.machine, targets_of(state, number))
      and (found.status is :done) == is_done(state, number, found.machine)
  }

  claim result.all_distinct(found => found.machine.serial)

  affected = coverage.in_force(state, number, fleet)

  // Going through all that a bulletin replaces can take long, and only matters to a remedy.
  has_remedies =
    affected.any(found => found.machine.remedies.any(remedy => remedy.bulletin == number))
  suspect_parts = if has_remedies { suspects.parts_for(state, number, fleet) } else { [] }

  var judged = List<Standing>()
  for found in take affected {
    InForce { at, machine, reason } = take found
    status = if has_remedies { status_of(machine, number, suspect_parts[at]) } else { :open }
    judged.push(Standing { machine, reason, status })
  }

  judged
}

fn status_of(machine: FittedMachine, number: Int, suspect_parts: [read Part]) -> Status {
  is_remedied = machine.remedies.any(remedy => {
    remedy.bulletin == number
      and remedy.model == machine.model
      and suspect_parts.all(part => remedy.parts.has(part.id))
  })

  if is_remedied { :done } else { :open }
}
