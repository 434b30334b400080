// Which parts a bulletin's remedy has to answer for. A replacement ends the older bulletin for the
// whole machine, so it takes on that one's suspect parts too.
import ./coverage { replaces, targets_of }
import ./fleet { Fleet }
import ./hardware { FittedMachine, Part }
import ./reasons { is_suspect }
import ./state { State }
import ./targets { Batch, is_hit, Target }

// `newer` is `older`, or replaces it, directly or through others.
pub spec fn descends(state: State, newer: Int, older: Int) -> Bool {
  decreases newer - older

  newer == older or any between: Int {
    between <= newer and replaces(state, between, older) and descends(state, newer, between)
  }
}

pub spec fn is_suspect_for(state: State, number: Int, machine: FittedMachine, part: Part) -> Bool {
  any older: Int {
    descends(state, number, older) and is_suspect(part, machine, targets_of(state, older))
  }
}

// `marks` says of each of the machine's parts whether it's suspect.
pub spec fn are_suspects(marks: [Bool], state: State, number: Int, machine: FittedMachine) -> Bool {
  marks.size == machine.parts.size and every at, fitted in machine.parts {
    marks[at] == is_suspect_for(state, number, machine, fitted.part)
  }
}

// For each of the fleet's machines, which of its parts are suspect.
pub fn marks_for(state: State, number: Int, fleet: Fleet) -> List<List<Bool>> {
  claim result.size == fleet.machines.size
  claim every at, machine in fleet.machines { are_suspects(result[at], state, number, machine) }

  reach = reach_of(state, lineage(state, number), fleet)
  var marks = List<List<Bool>>()
  for at, machine in fleet.machines {
    invariant marks.size == at

    prove every part: Part {
      reaches(reach, batch_of(part), at) == is_suspect_for(state, number, machine, part)
    }

    marks.push(machine.parts.map(fitted => reaches(reach, batch_of(fitted.part), at)))
  }

  marks
}

fn batch_of(part: Part) -> Batch { Batch { kind: part.kind, batch: part.batch } }

// For each batch, the positions of the machines that a target which names it hits. However many
// targets there are, it has no more positions than the fleet has parts.
type Reach = Map<Batch, Set<Int>>

fn reaches(reach: Reach, batch: Batch, at: Int) -> Bool {
  reach.get(batch) is some(positions) and positions.has(at)
}

spec fn names(targets: [Target], batch: Batch, machine: FittedMachine) -> Bool {
  any target in targets { target.part == some(batch) and is_hit(machine, target) }
}

// There's no limit on these bulletins, so only one's targets are held at a time.
fn reach_of(state: State, numbers: [Int], fleet: Fleet) -> Reach {
  claim every at, machine in fleet.machines {
    every batch: Batch {
      reaches(result, batch, at)
        == any number in numbers { names(targets_of(state, number), batch, machine) }
    }
  }

  var reach = Reach()
  for done, number in numbers {
    invariant every at, machine in fleet.machines {
      every batch: Batch {
        reaches(reach, batch, at)
          == any earlier in numbers[..done] { names(targets_of(state, earlier), batch, machine) }
      }
    }

    add_reach(edit reach, coverage.targets_in(state, number, fleet), fleet)
  }

  reach
}

fn add_reach(edit reach: Reach, targets: [Target], fleet: Fleet) {
  claim every at, machine in fleet.machines {
    every batch: Batch {
      reaches(reach, batch, at) == (reaches(old reach, batch, at) or names(targets, batch, machine))
    }
  }

  for done, target in targets {
    invariant every at, machine in fleet.machines {
      every batch: Batch {
        reaches(reach, batch, at)
          == (reaches(old reach, batch, at) or names(targets[..done], batch, machine))
      }
    }

    named = target.part else continue
    reach.get_or_insert(named, Set()).extend(fleet.hit_by(target))
  }
}

// The bulletin and all that it descends from. Each is visited once, however many ways lead to it.
fn lineage(state: State, number: Int) -> List<Int> {
  claim every older: Int { result.has(older) == descends(state, number, older) }

  var found = Set.of([number]), waiting: List<Int> = [number]
  while waiting.pop() is some(newer) {
    invariant found.has(number) and every one in waiting { found.has(one) }
    invariant every one: Int {
      if found.has(one) { one <= number and descends(state, number, one) }
    }

    invariant every one: Int {
      if found.has(one) and not waiting.has(one) { has_replaced_by(found, state, one) }
    }

    replaced = state.bulletins.read(newer, bulletin => copy bulletin.replaces) else continue
    for done, older in replaced {
      invariant found.has(number) and found.has(newer) and every one in waiting { found.has(one) }
      invariant every one: Int {
        if found.has(one) { one <= number and descends(state, number, one) }
      }

      invariant every one: Int {
        if found.has(one) and not waiting.has(one) and one != newer {
          has_replaced_by(found, state, one)
        }
      }

      invariant every one in replaced[..done] { one >= newer or found.has(one) }

      if older < newer and found.add(older) {
        prove replaces(state, newer, older)
        waiting.push(older)
      }
    }
  }

  prove every older: Int {
    if descends(state, number, older) { found.has(older) }
  } by {
    none_is_missed(found, state, number, older)
  }

  found.keys()
}

spec fn has_replaced_by(found: Set<Int>, state: State, newer: Int) -> Bool {
  every older: Int {
    if replaces(state, newer, older) { found.has(older) }
  }
}

proof fn none_is_missed(found: Set<Int>, state: State, number: Int, older: Int) {
  require found.has(number)
  require every one: Int {
    if found.has(one) { has_replaced_by(found, state, one) }
  }

  decreases number - older
  claim if descends(state, number, older) { found.has(older) }

  prove every between: Int {
    if older < between <= number and descends(state, number, between) { found.has(between) }
  } by {
    none_is_missed(found, state, number, between)
  }
}

// Whatever a bulletin replaces exists. `State.rules` proves that each change keeps this true.
pub spec fn has_all_replaced(state: State) -> Bool {
  every newer: Int {
    every older: Int {
      if replaces(state, newer, older) { state.bulletins.row(older) is not none }
    }
  }
}

pub proof fn a_new_server_has_all_replaced() { claim has_all_replaced(State {}) }
