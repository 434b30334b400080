// Why a bulletin is aimed at a machine.
import json { Json }
import ./hardware { FittedMachine, has_part, Part }
import ./labels { Code }
import ./targets { hitting, is_from, is_hit, is_in_range, SerialRange, Target }

// What the targets that hit a machine name of it: its model, the first such range, and its suspect
// parts.
pub data Reason { model: Code?, serials: SerialRange?, parts: List<Part> }
pub Reason is Json

// `hits` is those of a bulletin's targets that hit the machine.
pub fn reason_for(machine: FittedMachine, hits: [read Target]) -> Reason {
  proved require not hits.is_empty()
  claim every targets: List<Target> {
    if hits == hitting(machine, targets) { explains(result, machine, targets) }
  }

  Reason {
    model: hits.first_where(target => target.model is not none)?.model,
    serials: hits.first_where(target => target.serials is not none)?.serials,
    parts: suspects_in(machine, hits),
  }
}

fn suspects_in(machine: FittedMachine, hits: [read Target]) -> List<Part> {
  claim every targets: List<Target> {
    if hits == hitting(machine, targets) {
      every part: Part {
        result.has(part) == (has_part(machine, part) and is_suspect(part, machine, targets))
      }
    }
  }

  machine.parts.filter_map(fitted => {
    is_named = hits.any(target => target.part is some(batch) and batch.has(fitted.part))
    if is_named { fitted.part } else { none }
  })
}

// The reason isn't empty, is true of the machine, comes from targets that hit it, and leaves out
// no model, range or suspect part that they name. Of several ranges, it has the first.
pub spec fn explains(reason: Reason, machine: FittedMachine, targets: [Target]) -> Bool {
  (reason.model is not none or reason.serials is not none or reason.parts.size > 0)
    and (if reason.model is some(model) {
      model == machine.model
        and any target in targets { is_hit(machine, target) and target.model == some(model) }
    } else {
      every target in targets {
        if is_hit(machine, target) { target.model is none }
      }
    })
    and (if reason.serials is some(range) {
      is_in_range(machine.serial, range) and any i in 0..targets.size {
        is_hit(machine, targets[i])
          and targets[i].serials == some(range)
          and every j in 0..i { not is_hit_by_range(machine, targets[j]) }
      }
    } else {
      every target in targets { not is_hit_by_range(machine, target) }
    })
    and (every part in reason.parts {
      has_part(machine, part) and is_suspect(part, machine, targets)
    })
    and (every fitted in machine.parts {
      if is_suspect(fitted.part, machine, targets) { reason.parts.has(fitted.part) }
    })
}

spec fn is_hit_by_range(machine: FittedMachine, target: Target) -> Bool {
  is_hit(machine, target) and target.serials is not none
}

pub spec fn is_suspect(part: Part, machine: FittedMachine, targets: [Target]) -> Bool {
  any target in targets {
    is_hit(machine, target) and target.part is some(batch) and is_from(part, batch)
  }
}

pub fn Reason.in_words(self) -> Text {
  var sentences = List<Text>()
  if @model is some(model) { sentences.push("Its model is {model}.") }
  if @serials is some(range) {
    sentences.push("Its serial number is in the range {range.from} to {range.to}.")
  }

  for part in @parts {
    sentences.push("It has {part.kind} {part.id}, from batch {part.batch}.")
  }

  sentences.join(" ")
}
