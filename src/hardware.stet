// A machine as it's now fitted, which is all that a bulletin is judged against.
import bytes { Bytes }
import json { Json }
import ./labels { Code, Serial }

// A batch's code only has a meaning with the kind of part, since two suppliers may use the same
// one.
pub data Part { id: Code, kind: Code, batch: Code }
pub Part is Json

// A part is looked up by its id in a path, where these two have another meaning. It isn't a rule of
// Code, so that saved parts stay readable and a swap can still take them out.
pub type NewPart = Part
  where Text(it.id) != "." and Text(it.id) != "..", "can't have . or .. as its id"

pub data FittedMachine { serial: Serial, model: Code, parts: List<Part> }
pub FittedMachine is Json, Bytes
