import json
import ./samples { bulletin, machine }

fn range(from: Int, to: Int) -> Text {
  `[{"serials":{"from":"<","to":">"}}]`.replace("<", "{from}").replace(">", "{to}")
}

// For each bulletin, the machines from 1 to 6 that it's in force for.
fn coverage_of(bulletins: [state.Bulletin]) -> List<Text> {
  var state = State {}
  for at, published in bulletins { state.bulletins.insert(at + 1, published) }
  six = Fleet(List.filled_by(6, at => machine("{at + 1}", "ARIA")))
  List.filled_by(bulletins.size, at => {
    in_force(state, at + 1, six).map(found => "{found.machine.serial}").join("")
  })
}

test "a newer bulletin ends an older one only if it says so" {
  expect coverage_of([bulletin(range(1, 4)), bulletin(range(3, 6))]) == ["1234", "3456"]
  expect coverage_of([bulletin(range(1, 4)), bulletin(range(3, 6), [1])]) == ["12", "3456"]
}

test "several replacements each take their own share" {
  bulletins = [bulletin(range(1, 6)), bulletin(range(2, 2), [1]), bulletin(range(5, 6), [1, 1])]
  expect coverage_of(bulletins) == ["134", "2", "56"]
}

test "one bulletin can replace several" {
  bulletins = [bulletin(range(1, 3)), bulletin(range(4, 6)), bulletin(range(3, 4), [2, 1])]
  expect coverage_of(bulletins) == ["12", "56", "34"]
}

test "replacing a replacement neither brings back the first bulletin nor ends any more of it" {
  bulletins = [bulletin(range(1, 6)), bulletin(range(3, 5), [1]), bulletin(range(2, 4), [2])]
  expect coverage_of(bulletins) == ["126", "5", "234"]
}

// The serial numbers are even. The first machine is the only BRIO, and the only one without a fan
// from B1. The first two have a disk from B2.
fn largest_fleet() -> List<FittedMachine> {
  List.filled_by(10_000, at => match at {
    0 => machine("0", "BRIO", [("D0", "DISK", "B2")])
    1 => machine("2", "ARIA", [("D1", "DISK", "B2"), ("F1", "FAN", "B1")])
    else => machine("{2 * at}", "ARIA", [("F{at}", "FAN", "B1")])
  })
}

// Each term is left out, or takes in most of that fleet, a little of it, or none.
fn each_shape_of_target() -> Text {
  model = each(`null`, `"ARIA"`, `"BRIO"`, `"CORO"`)
  serials = each(
    `null`,
    `{"from":"0","to":"99999"}`,
    `{"from":"19996","to":"19998"}`,
    `{"from":"10001","to":"10001"}`,
  )

  part = each(
    `null`,
    `{"kind":"FAN","batch":"B1"}`,
    `{"kind":"DISK","batch":"B2"}`,
    `{"kind":"DISK","batch":"B1"}`,
  )

  "\{\"model\":{model},\"serials\":{serials},\"part\":{part}}"
}

// This fails by running into a test's limit, if each target is tried on each machine.
test "a target that hits few machines costs little, in a bulletin or in its replacement" {
  shape = each_shape_of_target()
  target = json.try_decode<Target>(shape) else return
  machines = largest_fleet()
  fleet = Fleet(machines)
  hit = fleet.hit_by(target).size
  if hit > 2 { return }

  // Bulletin 2 replaces bulletin 1, which is also aimed at one machine that those targets miss.
  many = List.filled(999, shape).join(",")
  var state = State {}
  state.bulletins.insert(1, bulletin("[{many},{range(500, 500)[1..]}"))
  state.bulletins.insert(2, bulletin("[{many}]", [1]))

  for _ in 0..50 {
    expect in_force(state, 1, fleet).size == 1
    expect in_force(state, 2, fleet).size == hit
  }
}
