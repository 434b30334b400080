// Whether a bulletin that's in force for a machine is still open there, or is done. Owners' lists,
// campaigns and shops all ask here, so they agree.
import ./coverage { covers, InForce, is_in_force, replaces, targets_of }
import ./fleet { Fleet }
import ./hardware { FittedMachine, Part }
import ./reasons { explains, is_suspect, Reason }
import ./state { are_its_remedies, stands_for, State }
import ./suspects { are_suspects, descends, is_suspect_for }

pub type Status = open | done

// One remedy has to answer for all the suspect parts.
pub spec fn is_done(state: State, number: Int, machine: FittedMachine) -> Bool {
  any remedy in machine.remedies {
    remedy.bulletin == number and remedy.model == machine.model and every part in machine.parts {
      if is_suspect_for(state, number, machine, part) { remedy.parts.has(part.id) }
    }
  }
}

pub spec fn is_open(state: State, number: Int, machine: FittedMachine) -> Bool {
  is_in_force(state, number, machine) and not is_done(state, number, machine)
}

pub data Standing { machine: read FittedMachine, reason: Reason, status: Status }

// Returns those of the fleet's machines that the bulletin is in force for.
pub fn standings(state: State, number: Int, fleet: Fleet) -> List<Standing> {
  claim every machine in fleet.machines {
    if is_in_force(state, number, machine) {
      any found in result { found.machine == machine }
    }
  }

  claim every found in result {
    fleet.machines.has(found.machine)
      and is_in_force(state, number, found.machine)
      and explains(found.reason, found.machine, targets_of(state, number))
      and (found.status is :done) == is_done(state, number, found.machine)
  }

  claim result.all_distinct(found => found.machine.serial)

  affected = coverage.in_force(state, number, fleet)

  // Going through all that a bulletin replaces can take long, and only matters to a remedy.
  has_remedies =
    affected.any(found => found.machine.remedies.any(remedy => remedy.bulletin == number))
  suspect_parts = if has_remedies { suspects.parts_for(state, number, fleet) } else { [] }

  spec all_found = affected
  var judged = List<Standing>()
  for done, found in take affected {
    invariant judged.size == done
    invariant every i in 0..done {
      judged[i].machine == all_found[i].machine
        and judged[i].reason == all_found[i].reason
        and (judged[i].status is :done) == is_done(state, number, judged[i].machine)
    }

    InForce { at, machine, reason } = take found
    status = if has_remedies { status_of(state, number, machine, suspect_parts[at]) } else { :open }
    judged.push(Standing { machine, reason, status })
  }

  judged
}

fn status_of(state: State, number: Int, machine: FittedMachine, suspect_parts: [Part]) -> Status {
  proved require are_suspects(suspect_parts, state, number, machine)
  claim (result is :done) == is_done(state, number, machine)

  is_remedied = machine.remedies.any(remedy => {
    remedy.bulletin == number
      and remedy.model == machine.model
      and suspect_parts.all(part => remedy.parts.has(part.id))
  })

  if is_remedied { :done } else { :open }
}

// A part that a bulletin suspects puts a warning on its machine's list, by that bulletin or one
// that descends from it, if each of the machine's remedies was without the part or came before it.
pub proof fn an_unremedied_part_is_warned_of(
  state: State,
  number: Int,
  machine: FittedMachine,
  part: Part,
) {
  require machine.parts.has(part), is_suspect(part, machine, targets_of(state, number))
  require are_its_remedies(state, machine.serial, machine.remedies)
  require every recorded: Int {
    if state.remedies.row((machine.serial, recorded)) is some(remedy)
        and remedy.parts.has(part.id) {
      state.parts.row(part.id) is some(row) and recorded <= row.fitted_after
    }
  }

  claim any newer: Int {
    descends(state, newer, number) and is_open(state, newer, machine)
  }

  prove every remedy in machine.remedies {
    every recorded: Int {
      if stands_for(remedy, state, machine.serial, recorded) { not remedy.parts.has(part.id) }
    }
  }

  a_descendant_is_in_force(state, number, machine)
}

proof fn a_descendant_is_in_force(state: State, number: Int, machine: FittedMachine) {
  require covers(state, number, machine)
  decreases Int.max_value() - number
  claim any newer: Int {
    newer >= number and descends(state, newer, number) and is_in_force(state, newer, machine)
  }

  prove every between: Int {
    if replaces(state, between, number) and covers(state, between, machine) {
      any newer: Int {
        newer >= between and descends(state, newer, between) and is_in_force(state, newer, machine)
      }
    }
  } by {
    a_descendant_is_in_force(state, between, machine)
  }
}
