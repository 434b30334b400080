// Short ways for a test to write values.
import json
import ./hardware { FittedMachine, FittedPart, Part }
import ./labels { Code, Serial }
import ./state { Bulletin, Targets }

// A bulletin's targets, for one model.
pub const aria = `[{"model":"ARIA"}]`
pub const brio = `[{"model":"BRIO"}]`

pub fn code(text: Str) -> Code { Code.read(text) else panic("that isn't a code") }
pub fn serial(text: Str) -> Serial { Serial.read(text) else panic("that isn't a serial number") }

// Each part is its id, its kind and its batch.
pub fn machine(number: Str, model: Str, parts: [(Str, Str, Str)] = []) -> FittedMachine {
  FittedMachine {
    serial: serial(number),
    model: code(model),
    parts: parts.map(((id, kind, batch)) => FittedPart {
      part: Part { id: code(id), kind: code(kind), batch: code(batch) },
      fitted_after: 0,
    }),
  }
}

pub fn bulletin(targets: Str, replaces: [Int] = []) -> Bulletin {
  Bulletin {
    title: "Noise",
    fault: "It rattles.",
    remedy: "Tighten it.",
    targets: json.decode<Targets>(targets),
    replaces: copy replaces,
    published_by: "eve",
    published_at: Moment.epoch(),
  }
}
