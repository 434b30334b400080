import ./samples { bulletin, machine }

fn range(from: Int, to: Int) -> Text {
  `[{"serials":{"from":"<","to":">"}}]`.replace("<", "{from}").replace(">", "{to}")
}

// For each bulletin, the machines from 1 to 6 that it's in force for.
fn coverage_of(bulletins: [state.Bulletin]) -> List<Text> {
  var state = State {}
  for at, published in bulletins { state.bulletins.insert(at + 1, published) }
  six = Fleet(List.filled_by(6, at => machine("{at + 1}", "ARIA")))
  List.filled_by(bulletins.size, at => {
    in_force(state, at + 1, six).map(found => "{found.machine.serial}").join("")
  })
}

test "a newer bulletin ends an older one only if it says so" {
  expect coverage_of([bulletin(range(1, 4)), bulletin(range(3, 6))]) == ["1234", "3456"]
  expect coverage_of([bulletin(range(1, 4)), bulletin(range(3, 6), [1])]) == ["12", "3456"]
}

test "several replacements each take their own share" {
  bulletins = [bulletin(range(1, 6)), bulletin(range(2, 2), [1]), bulletin(range(5, 6), [1, 1])]
  expect coverage_of(bulletins) == ["134", "2", "56"]
}

test "one bulletin can replace several" {
  bulletins = [bulletin(range(1, 3)), bulletin(range(4, 6)), bulletin(range(3, 4), [2, 1])]
  expect coverage_of(bulletins) == ["12", "56", "34"]
}

test "replacing a replacement neither brings back the first bulletin nor ends any more of it" {
  bulletins = [bulletin(range(1, 6)), bulletin(range(3, 5), [1]), bulletin(range(2, 4), [2])]
  expect coverage_of(bulletins) == ["126", "5", "234"]
}
