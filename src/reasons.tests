import ./fleet { Fleet }
import ./samples { machine }

fn words(targets: Str) -> Text {
  fitted =
    machine("SN-10", "ARIA", [("P1", "FAN", "B1"), ("P2", "FAN", "B1"), ("P3", "DISK", "B2")])
  decoded = json.decode<List<Target>>(targets)
  hits = Fleet([fitted]).hits(decoded)[0]
  if hits.is_empty() { "none" } else { reason_for(fitted, hits).in_words() }
}

expect words(`[{"model":"BRIO"}]`) == "none"

expect words(`[{"model":"ARIA","serials":{"from":"SN-9","to":"SN-10"}}]`)
  == "Its model is ARIA. Its serial number is in the range SN-9 to SN-10."

test "a reason names every suspect part, once" {
  (fan, disk) = (`{"part":{"kind":"FAN","batch":"B1"}}`, `{"part":{"kind":"DISK","batch":"B2"}}`)
  expect words("[{disk},{fan},{fan}]")
    == "It has FAN P1, from batch B1. It has FAN P2, from batch B1. It has DISK P3, from batch B2."
}

test "a target that misses adds nothing to the reason" {
  expect words(`[{"model":"BRIO","part":{"kind":"FAN","batch":"B1"}},{"model":"ARIA"}]`)
    == "Its model is ARIA."
}

test "of several ranges that hit, a reason gives the first" {
  (wide, narrow) = (`{"serials":{"from":"1","to":"99"}}`, `{"serials":{"from":"10","to":"10"}}`)
  misses = `{"serials":{"from":"1","to":"9"}},{"model":"BRIO","serials":{"from":"5","to":"15"}}`
  expect words("[{misses},{wide},{narrow}]") == "Its serial number is in the range 1 to 99."
  expect words("[{misses},{narrow},{wide}]") == "Its serial number is in the range 10 to 10."
}

test "a reason joins a model and a range from different targets, in either order" {
  (model, range) = (`{"model":"ARIA"}`, `{"serials":{"from":"1","to":"99"}}`)
  expect words(each("[{model},{range}]", "[{range},{model}]"))
    == "Its model is ARIA. Its serial number is in the range 1 to 99."
}
