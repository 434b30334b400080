// The machines that a list of bulletins is for. A Fleet finds those that a target hits without
// looking at the others, since a large owner's list may have to get past many thousands of targets.
import ./hardware { FittedMachine }
import ./labels { Code, numeric_part }
import ./targets { hitting, is_hit, SerialRange, Target }

// The machines that meet all that a target names, apart from its range.
data Group { model: read Code?, kind: read Code?, batch: read Code? }

// `groups` has the positions in `machines` of each group's members.
pub type Fleet { pub readonly machines: [FittedMachine], groups: Map<Group, List<Int>> }
  claim @machines.all_distinct(machine => machine.serial)
  claim are_in_order(@machines)
  claim every group: Group { lists_members(members_of(@groups, group), group, @machines) }

pub spec fn are_in_order(machines: [FittedMachine]) -> Bool {
  every i in 0..machines.size {
    every j in 0..i {
      numeric_part(machines[j].serial) <= numeric_part(machines[i].serial)
    }
  }
}

spec fn is_member(machine: FittedMachine, group: Group) -> Bool {
  (group.model is none or group.model == some(machine.model))
    and ((group.kind is none and group.batch is none) or any fitted in machine.parts {
      group.kind == some(fitted.part.kind) and group.batch == some(fitted.part.batch)
    })
}

spec fn members_of(groups: Map<Group, List<Int>>, group: Group) -> [Int] {
  if groups.get(group) is some(members) { members } else { [] }
}

spec fn are_rising(positions: [Int]) -> Bool {
  every i in 0..positions.size {
    every j in 0..i { positions[j] < positions[i] }
  }
}

spec fn lists_members(positions: [Int], group: Group, machines: [FittedMachine]) -> Bool {
  are_rising(positions) and every at: Int {
    positions.has(at) == (0 <= at < machines.size and is_member(machines[at], group))
  }
}

pub fn Fleet.new(machines: [FittedMachine]) -> Fleet {
  proved require machines.all_distinct(machine => machine.serial)
  proved require are_in_order(machines)
  claim result.machines == machines

  var groups = Map<Group, List<Int>>()
  for at, machine in machines {
    invariant every group: Group {
      lists_members(members_of(groups, group), group, machines[..at])
    }

    spec before = groups
    joined = groups_of(machine)
    for done, group in joined {
      invariant every other: Group {
        members_of(groups, other)
          == if joined[..done].has(other) {
            members_of(before, other) + [at]
          } else {
            members_of(before, other)
          }
      }

      edit members = groups.get_or_insert(group, [])
      if members.last() != some(at) { members.push(at) }
    }
  }

  Fleet { machines, groups }
}

// These repeat if the machine has several parts from one batch.
fn groups_of(machine: FittedMachine) -> List<Group> {
  claim every group: Group { result.has(group) == is_member(machine, group) }

  var groups: List<Group> = [
    Group { model: none, kind: none, batch: none },
    Group { model: machine.model, kind: none, batch: none },
  ]

  for fitted in machine.parts {
    part = fitted.part
    groups.push(Group { model: none, kind: part.kind, batch: part.batch })
    groups.push(Group { model: machine.model, kind: part.kind, batch: part.batch })
  }

  groups
}

// The positions of the machines that the target hits.
pub fn Fleet.hit_by(self, target: Target) -> [Int] {
  claim are_rising(result)
  claim every at: Int {
    result.has(at) == (0 <= at < @machines.size and is_hit(@machines[at], target))
  }

  if target.serials is some(range) and @lies_outside(range) { return [] }

  group = Group { model: target.model, kind: target.part?.kind, batch: target.part?.batch }
  members = @groups.get(group) else return []
  range = target.serials else return members
  start = members.partition_point(at => @machines[at].serial.number() < range.from.number())
  end = members.partition_point(at => @machines[at].serial.number() <= range.to.number())
  members[start..end]
}

// A campaign's chunk of machines spans few serial numbers, so this rules out most ranges without a
// search.
fn Fleet.lies_outside(self, range: SerialRange) -> Bool {
  first = @machines.first() else return true
  last = @machines[@machines.size - 1]
  range.to.number() < first.serial.number() or range.from.number() > last.serial.number()
}

// Whether any of the targets hits any of the machines.
pub fn Fleet.is_hit_by(self, targets: [Target]) -> Bool {
  claim result == any machine in @machines {
    any target in targets { is_hit(machine, target) }
  }

  targets.any(target => not @hit_by(target).is_empty())
}

// Marks each machine that one of the targets hits.
pub fn Fleet.mark_hits(self, targets: [Target], edit marks: List<Bool>) {
  require marks.size == @machines.size
  claim marks.size == @machines.size
  claim every at, machine in @machines {
    marks[at] == ((old marks)[at] or any target in targets { is_hit(machine, target) })
  }

  for done, target in targets {
    invariant every at, machine in @machines {
      marks[at] == ((old marks)[at] or any earlier in targets[..done] { is_hit(machine, earlier) })
    }

    spec before = marks
    found = @hit_by(target)
    for marked, at in found {
      invariant every i in 0..marks.size { marks[i] == (before[i] or found[..marked].has(i)) }

      marks[at] = true
    }
  }
}

// For each machine, the targets that hit it.
pub fn Fleet.hits(self, targets: [Target]) -> List<List<read Target>> {
  claim result.size == @machines.size
  claim every at, machine in @machines { result[at] == hitting(machine, targets) }

  var hits = List.filled(@machines.size, List<read Target>())
  for done, target in targets {
    invariant hits.size == @machines.size
    invariant every at, machine in @machines { hits[at] == hitting(machine, targets[..done]) }

    spec before = hits
    found = @hit_by(target)
    for added, at in found {
      invariant hits.size == before.size
      invariant every i in 0..hits.size {
        hits[i] == if found[..added].has(i) { before[i] + [target] } else { before[i] }
      }

      hits[at].push(target)
    }
  }

  hits
}
