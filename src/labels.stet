// What's printed on machines and parts. Each label has one spelling, so that a slip of the shift
// key or a stray space can't hide a bulletin.

// A model, a kind of part, a batch or a part's id.
pub type Code = distinct Text where is_code(it)

fn is_code(text: Str) -> Bool { 1 <= text.size <= 64 and text.bytes.all(is_code_byte) }

fn is_code_byte(byte: u8) -> Bool { byte is 'A'..='Z' | '0'..='9' | '-' | '_' | '.' }

pub Code is Shown, FromText {
  misfit = "must be 1 to 64 letters, digits, hyphens, underscores or dots"
  fn text(self) -> Text { Text(self) }
  fn read(text: Str) -> Code? { Code.of(text.upper_ascii()) }
}

// A machine's serial number, such as SN-00420.
pub type Serial = distinct Text where is_serial(it)

fn is_serial(text: Str) -> Bool { is_code(text) and text.size <= 32 and digit_runs(text) == 1 }

fn digit_runs(text: [u8]) -> Int {
  var runs = 0
  for at, byte in text {
    if byte.is_digit() and (at == 0 or not text[at - 1].is_digit()) { runs += 1 }
  }

  runs
}

pub Serial is Shown, FromText {
  misfit = "must be up to 32 letters, digits, hyphens, underscores or dots, with one run of digits"
  fn text(self) -> Text { Text(self) }
  fn read(text: Str) -> Serial? { Serial.of(text.upper_ascii()) }
}

// The numeric part, by which serial numbers compare. Any 32 digits fit in an i128.
pub fn Serial.number(self) -> i128 {
  claim result == numeric_part(self)

  var number: i128 = 0
  for at, byte in Text(self).bytes {
    invariant number == digits_value(Text(self).bytes[..at])

    if byte.is_digit() { number = number * 10 + i128(byte - '0') }
  }

  number
}

pub spec fn numeric_part(serial: Serial) -> Int { digits_value(Text(serial).bytes) }

// The text's digits, read as a decimal number.
spec fn digits_value(text: [u8]) -> Int {
  last = text.last() else return 0
  before = digits_value(text[..text.size - 1])
  if '0' <= last <= '9' { 10 * before + (last - '0') } else { before }
}
