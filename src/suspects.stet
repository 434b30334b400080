// Which parts a bulletin's remedy has to answer for. A replacement ends the older bulletin for the
// whole machine, so it takes on that one's suspect parts too.
import ./coverage { targets_of }
import ./fleet { Fleet }
import ./hardware { FittedMachine, Part }
import ./reasons { is_suspect }
import ./replacements { descends, lineage }
import ./state { State }
import ./targets { Batch, is_hit, Target }

pub spec fn is_suspect_for(state: State, number: Int, machine: FittedMachine, part: Part) -> Bool {
  any older: Int {
    descends(state, number, older) and is_suspect(part, machine, targets_of(state, older))
  }
}

// `marks` says of each of the machine's parts whether it's suspect.
pub spec fn are_suspects(marks: [Bool], state: State, number: Int, machine: FittedMachine) -> Bool {
  marks.size == machine.parts.size and every at, fitted in machine.parts {
    marks[at] == is_suspect_for(state, number, machine, fitted.part)
  }
}

// For each of the fleet's machines, which of its parts are suspect.
pub fn marks_for(state: State, number: Int, fleet: Fleet) -> List<List<Bool>> {
  claim result.size == fleet.machines.size
  claim every at, machine in fleet.machines { are_suspects(result[at], state, number, machine) }

  reach = reach_of(state, lineage(state, number), fleet)
  var marks = List<List<Bool>>()
  for at, machine in fleet.machines {
    invariant marks.size == at

    prove every part: Part {
      reaches(reach, batch_of(part), at) == is_suspect_for(state, number, machine, part)
    }

    marks.push(machine.parts.map(fitted => reaches(reach, batch_of(fitted.part), at)))
  }

  marks
}

fn batch_of(part: Part) -> Batch { Batch { kind: part.kind, batch: part.batch } }

// For each batch, the positions of the machines that a target which names it hits. However many
// targets there are, it has no more positions than the fleet has parts.
type Reach = Map<Batch, Set<Int>>

fn reaches(reach: Reach, batch: Batch, at: Int) -> Bool {
  reach.get(batch) is some(positions) and positions.has(at)
}

spec fn names(targets: [Target], batch: Batch, machine: FittedMachine) -> Bool {
  any target in targets { target.part == some(batch) and is_hit(machine, target) }
}

// There's no limit on these bulletins, so only one's targets are held at a time.
fn reach_of(state: State, numbers: [Int], fleet: Fleet) -> Reach {
  claim every at, machine in fleet.machines {
    every batch: Batch {
      reaches(result, batch, at)
        == any number in numbers { names(targets_of(state, number), batch, machine) }
    }
  }

  var reach = Reach()
  for done, number in numbers {
    invariant every at, machine in fleet.machines {
      every batch: Batch {
        reaches(reach, batch, at)
          == any earlier in numbers[..done] { names(targets_of(state, earlier), batch, machine) }
      }
    }

    add_reach(edit reach, coverage.targets_in(state, number, fleet), fleet)
  }

  reach
}

fn add_reach(edit reach: Reach, targets: [Target], fleet: Fleet) {
  claim every at, machine in fleet.machines {
    every batch: Batch {
      reaches(reach, batch, at) == (reaches(old reach, batch, at) or names(targets, batch, machine))
    }
  }

  for done, target in targets {
    invariant every at, machine in fleet.machines {
      every batch: Batch {
        reaches(reach, batch, at)
          == (reaches(old reach, batch, at) or names(targets[..done], batch, machine))
      }
    }

    named = target.part else continue
    reach.get_or_insert(named, Set()).extend(fleet.hit_by(target))
  }
}
