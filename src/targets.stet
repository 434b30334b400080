// What a bulletin is aimed at, and which machines that takes in.
import json { Json }
import ./hardware { FittedMachine, Part }
import ./labels { Code, numeric_part, Serial }

pub data SerialRange { from: Serial, to: Serial }
  where from.number() <= to.number(), "must not end before it starts"

pub SerialRange is Json

pub spec fn is_in_range(serial: Serial, range: SerialRange) -> Bool {
  not (numeric_part(serial) < numeric_part(range.from)
    or numeric_part(serial) > numeric_part(range.to))
}

pub data Batch { kind: Code, batch: Code }
pub Batch is Json

pub fn Batch.has(self, part: Part) -> Bool { part.batch == @batch and part.kind == @kind }

pub spec fn is_from(part: Part, batch: Batch) -> Bool {
  part.kind == batch.kind and part.batch == batch.batch
}

// A target hits the machines that meet all that it names.
pub data Target { model: Code?, serials: SerialRange?, part: Batch? }
  where model is not none or serials is not none or part is not none,
    "must name a model, serials or a part"

pub Target is Json

pub spec fn is_hit(machine: FittedMachine, target: Target) -> Bool {
  (if target.model is some(model) { machine.model == model } else { true })
    and (if target.serials is some(range) { is_in_range(machine.serial, range) } else { true })
    and (if target.part is some(batch) {
      any fitted in machine.parts { is_from(fitted.part, batch) }
    } else {
      true
    })
}

pub spec fn hitting(machine: FittedMachine, targets: [Target]) -> [Target] {
  targets.filter(target => is_hit(machine, target))
}

// Whatever machine a part goes into, a target that names only its batch is there too.
pub proof fn a_batch_is_hit_anywhere(target: Target, machine: FittedMachine) {
  require target.model is none and target.serials is none
  claim is_hit(machine, target) == any fitted in machine.parts {
    target.part?.kind == some(fitted.part.kind) and target.part?.batch == some(fitted.part.batch)
  }
}

pub proof fn both_ends_are_in_range(range: SerialRange) {
  claim is_in_range(range.from, range) and is_in_range(range.to, range)
}
