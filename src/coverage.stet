// Which machines a bulletin is in force for, once newer ones have replaced it for some.
import ./fleet { Fleet }
import ./hardware { FittedMachine }
import ./replacements { descends, replaces }
import ./state { State }
import ./targets { is_hit, Target }

// A withdrawn bulletin is aimed at nothing, so those that it replaced come back.
pub spec fn targets_of(state: State, number: Int) -> [Target] {
  if state.bulletins.row(number) is some(bulletin) and bulletin.withdrawn_at is none {
    bulletin.targets
  } else {
    []
  }
}

pub spec fn covers(state: State, number: Int, machine: FittedMachine) -> Bool {
  any target in targets_of(state, number) { is_hit(machine, target) }
}

// A replacement counts even where it has been replaced in its turn, or the oldest advice would
// come back.
pub spec fn is_in_force(state: State, number: Int, machine: FittedMachine) -> Bool {
  covers(state, number, machine) and every newer: Int {
    not (replaces(state, newer, number) and covers(state, newer, machine))
  }
}

// `at` is the machine's position in the fleet.
pub data InForce { at: Int, machine: read FittedMachine }

// Returns those of the fleet's machines that the bulletin is in force for.
pub fn in_force(state: State, number: Int, fleet: Fleet) -> List<InForce> {
  claim every machine in fleet.machines {
    if is_in_force(state, number, machine) {
      any found in result { found.machine == machine }
    }
  }

  claim every found in result {
    0 <= found.at < fleet.machines.size
      and fleet.machines[found.at] == found.machine
      and is_in_force(state, number, found.machine)
  }

  claim result.all_distinct(found => found.machine.serial)

  bulletin = state.bulletins.get(number) else return []
  if bulletin.withdrawn_at is not none { return [] }
  if not fleet.is_hit_by(bulletin.targets) { return [] }

  var is_covered = List.filled(fleet.machines.size, false)
  fleet.mark_hits(bulletin.targets, edit is_covered)
  is_replaced = are_replaced(state, number, fleet)
  var affected = List<InForce>()
  for at, machine in fleet.machines {
    invariant every found in affected {
      0 <= found.at < at and fleet.machines[found.at] == found.machine
    }

    if is_covered[at] and not is_replaced[at] { affected.push(InForce { at, machine }) }
  }

  affected
}

// Those of the bulletin's targets that hit one of the fleet's machines. The others aren't copied,
// since a campaign may go past 100,000 of them for each page.
pub fn targets_in(state: State, number: Int, fleet: Fleet) -> List<Target> {
  claim every target in result { targets_of(state, number).has(target) }
  claim every target in targets_of(state, number) {
    if any machine in fleet.machines { is_hit(machine, target) } { result.has(target) }
  }

  found = state.bulletins.read(number, bulletin => {
    if bulletin.withdrawn_at is not none { return List<Target>() }
    bulletin.targets.filter(target => not fleet.hit_by(target).is_empty())
  })

  found else []
}

// For each of the fleet's machines, whether a bulletin that replaces this one covers it.
fn are_replaced(state: State, number: Int, fleet: Fleet) -> List<Bool> {
  claim result.size == fleet.machines.size
  claim every at, machine in fleet.machines {
    result[at] == any newer: Int {
      replaces(state, newer, number) and covers(state, newer, machine)
    }
  }

  numbers = state.bulletins.all_with_key(it => it.replaces, number).keys()
  newer_ones = numbers.filter(newer => newer > number)
  prove every newer: Int { newer_ones.has(newer) == replaces(state, newer, number) }

  // There's no limit on replacements, so only one's targets are held at a time.
  var marks = List.filled(fleet.machines.size, false)
  for done, newer in newer_ones {
    invariant every at, machine in fleet.machines {
      marks[at] == any earlier in newer_ones[..done] { covers(state, earlier, machine) }
    }

    fleet.mark_hits(targets_in(state, newer, fleet), edit marks)
  }

  marks
}

// However bulletins replace one another, a machine with a known fault is never left with no
// warning.
pub proof fn no_fault_goes_unwarned(state: State, number: Int, machine: FittedMachine) {
  require covers(state, number, machine)
  decreases Int.max_value() - number
  claim any newer: Int {
    newer >= number and descends(state, newer, number) and is_in_force(state, newer, machine)
  }

  prove every between: Int {
    if replaces(state, between, number) and covers(state, between, machine) {
      any newer: Int {
        newer >= between and descends(state, newer, between) and is_in_force(state, newer, machine)
      }
    }
  } by {
    no_fault_goes_unwarned(state, between, machine)
  }
}
