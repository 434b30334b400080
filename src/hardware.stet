// A machine as it's now fitted, which is all that a bulletin is judged against.
import bytes { Bytes }
import json { Json }
import ./labels { Code, Serial }

// A batch's code only has a meaning with the kind of part, since two suppliers may use the same
// one.
pub data Part { id: Code, kind: Code, batch: Code }
pub Part is Json

// A part is looked up by its id in a path, where these two have another meaning. It isn't a rule of
// Code, so that saved parts stay readable and a swap can still take them out.
pub type NewPart = Part
  where Text(it.id) != "." and Text(it.id) != "..", "can't have . or .. as its id"

// A remedy that hasn't been undone. `model` is the one that the machine had then, and `parts` is
// those of the remedy's that have been in the machine ever since.
pub data Remedy { bulletin: Int, model: Code, parts: List<Code> }
pub Remedy is Bytes

// `remedies_recorded` also counts those that have been undone.
pub data FittedMachine {
  serial: Serial,
  model: Code,
  parts: List<Part>,
  remedies: List<Remedy> = [],
  remedies_recorded: Int = 0,
}

pub FittedMachine is Bytes {
  skip remedies
  skip remedies_recorded
}
