// The machines that a list of bulletins is for. Most targets name a model or a batch that none of
// them has, and a Fleet can tell that without looking at each one.
import ./hardware { FittedMachine }
import ./labels { Code }
import ./targets { is_hit, Target }

pub type Fleet { pub readonly machines: List<FittedMachine>, models: Set<Code>, batches: Set<Code> }
  claim @machines.all_distinct(machine => machine.serial)
  claim every machine in @machines { @models.has(machine.model) }
  claim every machine in @machines {
    every part in machine.parts { @batches.has(part.batch) }
  }

pub fn Fleet.new(take machines: List<FittedMachine>) -> Fleet {
  proved require machines.all_distinct(machine => machine.serial)
  claim result.machines == old machines

  var models = Set<Code>(), batches = Set<Code>()
  for machine in machines {
    models.add(machine.model)
    for part in machine.parts { batches.add(part.batch) }
  }

  Fleet { machines, models, batches }
}

pub fn Fleet.is_hit_by(self, target: Target) -> Bool {
  claim result == any machine in @machines { is_hit(machine, target) }

  if target.model is some(model) and not @models.has(model) { return false }
  if target.part is some(part) and not @batches.has(part.batch) { return false }
  @machines.any(machine => target.hits(machine))
}
