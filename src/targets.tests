import ./fleet { Fleet }
import ./samples { machine }

fn hits(target: Str, fitted: FittedMachine) -> Bool {
  Fleet([fitted]).hit_by(json.decode<Target>(target)) == [0]
}

test "a range compares numbers and not text, and includes both ends" {
  range = `{"serials":{"from":"SN-9","to":"SN-100"}}`
  expect hits(range, machine(each("SN-9", "SN-10", "SN-95", "SN-100", "SN-0100", "ZZ50A"), "ARIA"))
  expect not hits(range, machine(each("SN-8", "SN-101", "SN-900", "SN-1000", "SN-0"), "ARIA"))
}

test "a range's ends take in every machine that has their number" {
  machines =
    ["6", "A7", "SN-007", "SN-7", "8", "A9", "B09", "10"].map(label => machine(label, "ARIA"))
  range = json.decode<Target>(`{"serials":{"from":"Z7","to":"9"}}`)
  expect Fleet(machines).hit_by(range) == [1, 2, 3, 4, 5, 6]
}

test "a batch is matched by its kind and its code, on the same part" {
  batch = `{"part":{"kind":"fan","batch":"b1"}}`
  expect hits(batch, machine("SN-1", "ARIA", [("P1", "DISK", "B2"), ("P2", "FAN", "B1")]))
  expect not hits(batch, machine("SN-1", "ARIA", [("P1", "DISK", "B1"), ("P2", "FAN", "B2")]))
  expect not hits(batch, machine("SN-1", "ARIA"))
}

test "a machine has to meet all that a target names" {
  target = `{"model":"ARIA","serials":{"from":"5","to":"5"},"part":{"kind":"FAN","batch":"B1"}}`
  (serial, model, batch) = (each("SN-5", "SN-6"), each("ARIA", "BRIO"), each("B1", "B2"))
  is_all = serial == "SN-5" and model == "ARIA" and batch == "B1"
  expect hits(target, machine(serial, model, [("P1", "FAN", batch)])) == is_all
}

test "an empty target and a backward range are refused" {
  target = each(`{}`, `{"serials":{"from":"SN-10","to":"SN-9"}}`)
  expect json.try_decode<Target>(target) is none
}
