// What's printed on machines and parts. Each label has one spelling, so that a slip of the shift
// key or a stray space can't hide a bulletin.

// A model, a kind of part, a batch or a part's id.
pub type Code = distinct Text where is_code(it)

fn is_code(text: Str) -> Bool { 1 <= text.size <= 64 and text.bytes.all(is_code_byte) }

fn is_code_byte(byte: u8) -> Bool { byte is 'A'..='Z' | '0'..='9' | '-' | '_' | '.' }

pub Code is Shown, FromText {
  misfit = "must be 1 to 64 letters, digits, hyphens, underscores or dots"
  fn text(self) -> Text { Text(self) }
  fn read(text: Str) -> Code? { Code.of(text.upper_ascii()) }
}

// A machine's serial number, such as SN-00420. Serial numbers compare by their numeric part, which
// is kept beside the text so that testing a range doesn't parse anything. It's in two halves
// because a table's key can't hold an i128.
pub data Serial { high: Half, low: Half, label: Text }
  where is_serial(label) and i128(high) * half_base + low == number_in(label)

pub Serial is Ordered

const half_base = 10_000_000_000_000_000
pub type Half = Int where 0 <= it < half_base

pub fn Serial.number(self) -> i128 {
  claim result == numeric_part(self)

  i128(@high) * half_base + @low
}

fn is_serial(text: Str) -> Bool { is_code(text) and text.size <= 32 and digit_runs(text) == 1 }

fn digit_runs(text: [u8]) -> Int {
  var runs = 0
  for at, byte in text {
    if byte.is_digit() and (at == 0 or not text[at - 1].is_digit()) { runs += 1 }
  }

  runs
}

pub Serial is Shown, FromText {
  misfit = "must be up to 32 letters, digits, hyphens, underscores or dots, with one run of digits"
  fn text(self) -> Text { @label }

  fn read(text: Str) -> Serial? {
    label = text.upper_ascii()
    if not is_serial(label) { return none }
    number = number_in(label)
    Serial { high: Int(number / half_base), low: Int(number % half_base), label }
  }
}

// A serial number has at most 32 digits, and those fit in an i128.
fn number_in(label: [u8]) -> i128 {
  claim result == digits_value(label)

  var number: i128 = 0
  for at, byte in label {
    invariant number == digits_value(label[..at])

    if byte.is_digit() { number = number * 10 + i128(byte - '0') }
  }

  number
}

pub spec fn numeric_part(serial: Serial) -> Int { digits_value(serial.label.bytes) }

// The text's digits, read as a decimal number.
spec fn digits_value(text: [u8]) -> Int {
  last = text.last() else return 0
  before = digits_value(text[..text.size - 1])
  if '0' <= last <= '9' { 10 * before + (last - '0') } else { before }
}
