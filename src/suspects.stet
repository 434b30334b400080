// Which parts a bulletin's remedy has to answer for. A replacement ends the older bulletin for the
// whole machine, so it takes on that one's suspect parts too.
import ./coverage { replaces, targets_of }
import ./fleet { Fleet }
import ./hardware { FittedMachine, Part }
import ./reasons { is_suspect, names_batch_of }
import ./state { State }

// `newer` is `older`, or replaces it, directly or through others.
pub spec fn descends(state: State, newer: Int, older: Int) -> Bool {
  decreases newer - older

  newer == older or any between: Int {
    between <= newer and replaces(state, between, older) and descends(state, newer, between)
  }
}

pub spec fn is_suspect_for(state: State, number: Int, machine: FittedMachine, part: Part) -> Bool {
  any older: Int {
    descends(state, number, older) and is_suspect(part, machine, targets_of(state, older))
  }
}

// For each of the fleet's machines, its suspect parts.
pub fn parts_for(state: State, number: Int, fleet: Fleet) -> List<List<read Part>> {
  claim result.size == fleet.machines.size
  claim every at, machine in fleet.machines {
    every part: Part {
      result[at].has(part)
        == (machine.parts.has(part) and is_suspect_for(state, number, machine, part))
    }
  }

  inherited = lineage(state, number).keys().flat_map(older => {
    coverage.targets_in(state, older, fleet).filter(target => target.part is not none)
  })

  hits = fleet.hits(inherited)
  var found = List<List<read Part>>()
  for at, machine in fleet.machines {
    var suspects = List<read Part>()
    for part in machine.parts {
      if names_batch_of(part, hits[at]) { suspects.push(part) }
    }

    found.push(suspects)
  }

  found
}

// The bulletin and all that it descends from. Each is visited once, however many ways lead to it.
fn lineage(state: State, number: Int) -> Set<Int> {
  claim every older: Int { result.has(older) == descends(state, number, older) }

  var found = Set.of([number]), waiting: List<Int> = [number]
  while waiting.pop() is some(newer) {
    replaced = state.bulletins.read(newer, bulletin => copy bulletin.replaces) else continue
    for older in replaced {
      if older < newer and found.add(older) { waiting.push(older) }
    }
  }

  found
}
