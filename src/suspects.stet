// Which parts a bulletin's remedy has to answer for. A replacement ends the older bulletin for the
// whole machine, so it takes on that one's suspect parts too.
import ./coverage { replaces, targets_of }
import ./fleet { Fleet }
import ./hardware { FittedMachine, Part }
import ./reasons { is_suspect }
import ./state { State }
import ./targets { is_hit, Target }

// `newer` is `older`, or replaces it, directly or through others.
pub spec fn descends(state: State, newer: Int, older: Int) -> Bool {
  decreases newer - older

  newer == older or any between: Int {
    between <= newer and replaces(state, between, older) and descends(state, newer, between)
  }
}

pub spec fn is_suspect_for(state: State, number: Int, machine: FittedMachine, part: Part) -> Bool {
  any older: Int {
    descends(state, number, older) and is_suspect(part, machine, targets_of(state, older))
  }
}

pub spec fn are_suspects(parts: [Part], state: State, number: Int, machine: FittedMachine) -> Bool {
  (every part in parts {
    machine.parts.has(part) and is_suspect_for(state, number, machine, part)
  })
    and (every part in machine.parts {
      if is_suspect_for(state, number, machine, part) { parts.has(part) }
    })
}

// For each of the fleet's machines, its suspect parts.
pub fn parts_for(state: State, number: Int, fleet: Fleet) -> List<List<Part>> {
  claim result.size == fleet.machines.size
  claim every at, machine in fleet.machines { are_suspects(result[at], state, number, machine) }

  batches = batch_targets(state, number, fleet)
  hits = fleet.hits(batches)
  var found = List<List<Part>>()
  for at, machine in fleet.machines {
    invariant found.size == at
    invariant every i in 0..at { are_suspects(found[i], state, number, fleet.machines[i]) }

    found.push(reasons.suspects_in(machine, hits[at]))
  }

  found
}

// The targets that make a part of one of the fleet's machines suspect.
fn batch_targets(state: State, number: Int, fleet: Fleet) -> List<Target> {
  claim every machine in fleet.machines {
    every part: Part {
      is_suspect(part, machine, result) == is_suspect_for(state, number, machine, part)
    }
  }

  numbers = lineage(state, number)
  inherited = coverage.targets_in(state, numbers, fleet)
  prove every older: Int {
    if descends(state, number, older) {
      every machine in fleet.machines {
        every target in targets_of(state, older) {
          if is_hit(machine, target) { inherited.has(target) }
        }
      }
    }
  }

  inherited.filter(target => target.part is not none)
}

// The bulletin and all that it descends from. Each is visited once, however many ways lead to it.
fn lineage(state: State, number: Int) -> List<Int> {
  claim every older: Int { result.has(older) == descends(state, number, older) }

  var found = Set.of([number]), waiting: List<Int> = [number]
  while waiting.pop() is some(newer) {
    invariant found.has(number) and every one in waiting { found.has(one) }
    invariant every one: Int {
      if found.has(one) { one <= number and descends(state, number, one) }
    }

    invariant every one: Int {
      if found.has(one) and not waiting.has(one) { has_replaced_by(found, state, one) }
    }

    replaced = state.bulletins.read(newer, bulletin => copy bulletin.replaces) else continue
    for done, older in replaced {
      invariant found.has(number) and found.has(newer) and every one in waiting { found.has(one) }
      invariant every one: Int {
        if found.has(one) { one <= number and descends(state, number, one) }
      }

      invariant every one: Int {
        if found.has(one) and not waiting.has(one) and one != newer {
          has_replaced_by(found, state, one)
        }
      }

      invariant every one in replaced[..done] { one >= newer or found.has(one) }

      if older < newer and found.add(older) {
        prove replaces(state, newer, older)
        waiting.push(older)
      }
    }
  }

  prove every older: Int {
    if descends(state, number, older) { found.has(older) }
  } by {
    none_is_missed(found, state, number, older)
  }

  found.keys()
}

spec fn has_replaced_by(found: Set<Int>, state: State, newer: Int) -> Bool {
  every older: Int {
    if replaces(state, newer, older) { found.has(older) }
  }
}

proof fn none_is_missed(found: Set<Int>, state: State, number: Int, older: Int) {
  require found.has(number)
  require every one: Int {
    if found.has(one) { has_replaced_by(found, state, one) }
  }

  decreases number - older
  claim if descends(state, number, older) { found.has(older) }

  prove every between: Int {
    if older < between <= number and descends(state, number, between) { found.has(between) }
  } by {
    none_is_missed(found, state, number, between)
  }
}

// Whatever a bulletin replaces exists. `State.rules` proves that each change keeps this true.
pub spec fn has_all_replaced(state: State) -> Bool {
  every newer: Int {
    every older: Int {
      if replaces(state, newer, older) { state.bulletins.row(older) is not none }
    }
  }
}

pub proof fn a_new_server_has_all_replaced() { claim has_all_replaced(State {}) }
