// A machine as it's now fitted, which is all that a bulletin is judged against.
import bytes { Bytes }
import json { Json }
import ./labels { Code, Serial }

// A batch's code only has a meaning with the kind of part, since two suppliers may use the same
// one.
pub data Part { id: Code, kind: Code, batch: Code }
pub Part is Json

// A part is looked up by its id in a path, where these two have another meaning. It isn't a rule of
// Code, so that saved parts stay readable and a swap can still take them out.
pub type NewPart = Part
  where Text(it.id) != "." and Text(it.id) != "..", "can't have . or .. as its id"

// `fitted_after` has, for each of `parts`, the number of the last remedy that the machine had
// before that part went in.
pub data FittedMachine {
  serial: Serial,
  model: Code,
  parts: List<Part>,
  fitted_after: List<Int> = [],
}

pub FittedMachine is Bytes { skip fitted_after }
