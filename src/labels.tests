test "a code has one spelling" {
  expect Code.read("aria-14") is some(code) and "{code}" == "ARIA-14"
  expect Code.read(each("", "aria 14", "aria-14 ", "a/b", "é", "a".repeat(65))) is none
}

test "a serial number has exactly one run of digits" {
  expect Serial.read("sn-0042b") is some(serial) and "{serial}" == "SN-0042B"
  expect Serial.read(each("7", "7A", "A7", "9".repeat(32))) is not none
  expect Serial.read(each("", "SN", "X1-0042", "1.5", "SN 1", "9".repeat(33))) is none
}

test "a serial number's numeric part ignores its letters and leading zeros" (number: u64) {
  text = each("{number}", "SN-{number}", "A000{number}-Z")
  expect Serial.read(text) is some(serial) and serial.number() == i128(number)
}

test "the longest serial number keeps every digit" {
  expect Serial.read("9".repeat(32)) is some(serial) and "{serial.number()}" == "9".repeat(32)
}

test "serial numbers sort by their numeric part" {
  labels = ["Z9", "A10", "B10", "9".repeat(16), "1" + "0".repeat(16)]
  expect labels.filter_map(label => Serial.read(label)).is_sorted()
}
