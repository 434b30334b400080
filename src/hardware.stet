// A machine as it's now fitted, which is all that a bulletin is judged against.
import json { Json }
import ./labels { Code, Serial }

// A batch's code only has a meaning with the kind of part, since two suppliers may use the same
// one.
pub data Part { id: Code, kind: Code, batch: Code }
pub Part is Json

// A part is looked up by its id in a path, where these two have another meaning. It isn't a rule of
// Code, so that saved parts stay readable and a swap can still take them out.
pub type NewPart = Part
  where Text(it.id) != "." and Text(it.id) != "..", "can't have . or .. as its id"

// `fitted_after` is the number of the last remedy that the machine had before the part went in.
pub data FittedPart { part: Part, fitted_after: Int }

// Whether the part has stayed in its machine since the remedy with this number. A remedy that had
// the part counts for it only as long as that's so.
pub fn FittedPart.has_stayed_since(self, remedy: Int) -> Bool { @fitted_after < remedy }

pub data FittedMachine { serial: Serial, model: Code, parts: List<FittedPart> }

pub spec fn has_part(machine: FittedMachine, part: Part) -> Bool {
  any fitted in machine.parts { fitted.part == part }
}
