// Whether a bulletin that's in force for a machine is still open there, or is done. Owners' lists,
// campaigns and shops all ask here, so they agree.
import ./coverage { InForce, is_in_force, targets_of }
import ./fleet { Fleet }
import ./hardware { FittedMachine, FittedPart, has_part, Part }
import ./labels { Code }
import ./lookups { is_fitted_as }
import ./reasons { is_suspect }
import ./replacements { descends }
import ./state { Machine, State }
import ./suspects { are_suspects, is_suspect_for }

pub type Status = open | done

// One remedy has to answer for all the suspect parts.
pub spec fn is_done(state: State, number: Int, machine: FittedMachine) -> Bool {
  any recorded: Int { is_done_by(state, number, machine, recorded) }
}

// `recorded` is the number of one of the machine's remedies.
pub spec fn is_done_by(state: State, number: Int, machine: FittedMachine, recorded: Int) -> Bool {
  is_remedy_for(state, number, machine, recorded) and every at, fitted in machine.parts {
    if is_suspect_for(state, number, machine, fitted.part) {
      counts_for(state, machine, recorded, at)
    }
  }
}

pub spec fn is_remedy_for(
  state: State,
  number: Int,
  machine: FittedMachine,
  recorded: Int,
) -> Bool {
  state.remedies.row((machine.serial, recorded)) is some(remedy)
    and remedy.bulletin == number
    and remedy.undone_at is none
    and remedy.model == machine.model
}

// The remedy had the machine's part at this position, which has been there ever since.
pub spec fn counts_for(state: State, machine: FittedMachine, recorded: Int, at: Int) -> Bool {
  state.remedies.row((machine.serial, recorded)) is some(remedy)
    and remedy.undone_at is none
    and machine.parts.get(at) is some(fitted)
    and remedy.parts.has(fitted.part.id)
    and fitted.fitted_after < recorded
}

pub spec fn is_open(state: State, number: Int, machine: FittedMachine) -> Bool {
  is_in_force(state, number, machine) and not is_done(state, number, machine)
}

// `at` is the machine's position in the fleet.
pub data Standing { at: Int, machine: read FittedMachine, status: Status }

// Returns those of the fleet's machines that the bulletin is in force for.
pub fn standings(state: State, number: Int, fleet: Fleet) -> List<Standing> {
  claim every machine in fleet.machines {
    if is_in_force(state, number, machine) {
      any found in result { found.machine == machine }
    }
  }

  claim every found in result {
    0 <= found.at < fleet.machines.size
      and fleet.machines[found.at] == found.machine
      and is_in_force(state, number, found.machine)
      and (found.status is :done) == is_done(state, number, found.machine)
  }

  claim result.all_distinct(found => found.machine.serial)

  affected = coverage.in_force(state, number, fleet)

  // Going through all that a bulletin replaces can take long, and only matters to a remedy.
  has_remedies = affected.any(found => not remedies_for(state, number, found.machine).is_empty())
  marks = if has_remedies { suspects.marks_for(state, number, fleet) } else { [] }
  var judged = List<Standing>()
  for done, found in affected {
    invariant judged.size == done
    invariant every i in 0..done {
      judged[i].at == affected[i].at
        and judged[i].machine == affected[i].machine
        and (judged[i].status is :done) == is_done(state, number, judged[i].machine)
    }

    InForce { at, machine } = found
    status = if has_remedies { status_of(state, number, machine, marks[at]) } else { :open }
    judged.push(Standing { at, machine, status })
  }

  judged
}

// The numbers of the machine's remedies for this bulletin, apart from those that have been undone.
fn remedies_for(state: State, number: Int, machine: FittedMachine) -> List<Int> {
  claim every recorded: Int {
    result.has(recorded)
      == (state.remedies.row((machine.serial, recorded)) is some(remedy)
        and remedy.bulletin == number
        and remedy.undone_at is none)
  }

  keys = state.remedies.all_with_key(it => it.standing, (machine.serial, number)).keys()
  keys.map(key => key.1)
}

fn status_of(state: State, number: Int, machine: FittedMachine, marks: [Bool]) -> Status {
  proved require are_suspects(marks, state, number, machine)
  claim (result is :done) == is_done(state, number, machine)

  // There's no limit on remedies, so they're read where they are, and not copied.
  for recorded in remedies_for(state, number, machine) {
    is_enough = state.remedies.read((machine.serial, recorded), remedy => {
      remedy.model == machine.model and answers_for(remedy.parts, recorded, machine.parts, marks)
    })

    prove (is_enough == some(true)) == is_done_by(state, number, machine, recorded)
    if is_enough == some(true) { return :done }
  }

  :open
}

// Whether a remedy, which has the parts `ids`, still counts for each of the marked parts.
fn answers_for(ids: [Code], recorded: Int, parts: [FittedPart], marks: [Bool]) -> Bool {
  proved require marks.size == parts.size
  claim result == every at, fitted in parts {
    if marks[at] { ids.has(fitted.part.id) and fitted.fitted_after < recorded }
  }

  // A remedy has its parts in the machine's order, so each search goes on from the last.
  var next = 0
  for at, fitted in parts {
    invariant 0 <= next <= ids.size

    if not marks[at] { continue }
    if not fitted.has_stayed_since(recorded) { return false }
    while next < ids.size and ids[next] != fitted.part.id { next += 1 }
    if next == ids.size and not ids.has(fitted.part.id) { return false }
  }

  true
}

// A part that a bulletin suspects puts a warning on its machine's list, by that bulletin or one
// that descends from it, if each of the machine's remedies was without the part or came before it.
pub proof fn an_unremedied_part_is_warned_of(
  state: State,
  number: Int,
  machine: FittedMachine,
  part: Part,
  registered: Machine,
) {
  require has_part(machine, part), is_suspect(part, machine, targets_of(state, number))
  require is_fitted_as(state, machine.serial, registered, machine)
  require every recorded: Int {
    if state.remedies.row((machine.serial, recorded)) is some(remedy)
        and remedy.parts.has(part.id) {
      state.parts.row(part.id) is some(row) and recorded <= row.fitted_after
    }
  }

  claim any newer: Int {
    descends(state, newer, number) and is_open(state, newer, machine)
  }

  coverage.no_fault_goes_unwarned(state, number, machine)
}
