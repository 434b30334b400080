// Short ways for a test to write values.
import ./labels { Code, Serial }

pub fn code(text: Str) -> Code { Code.read(text) else panic("that isn't a code") }
pub fn serial(text: Str) -> Serial { Serial.read(text) else panic("that isn't a serial number") }
