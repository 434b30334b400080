// A machine as it's now fitted, which is all that a bulletin is judged against.
import json { Json }
import ./labels { Code, Serial }

// A batch's code only has a meaning with the kind of part, since two suppliers may use the same
// one.
pub data Part { id: Code, kind: Code, batch: Code }
pub Part is Json

pub data FittedMachine { serial: Serial, model: Code, parts: List<Part> }
pub FittedMachine is Json
