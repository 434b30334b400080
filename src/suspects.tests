import ./samples { aria, bulletin, machine }
import ./state { Bulletin }

fn disks(batch: Str) -> Text { `[{"part":{"kind":"DISK","batch":"@"}}]`.replace("@", batch) }

fn withdrawn(take published: Bulletin) -> Bulletin {
  Bulletin { ..published, withdrawn_at: Moment.epoch() }
}

// The suspect parts for the last of the bulletins, in an ARIA and in a BRIO.
fn suspects_of(bulletins: [Bulletin]) -> List<Text> {
  var state = State {}
  for at, published in bulletins { state.bulletins.insert(at + 1, published) }
  machines = [
    machine("SN-1", "ARIA", [("D1", "DISK", "B1"), ("D2", "DISK", "B2"), ("F1", "FAN", "B1")]),
    machine("SN-2", "BRIO", [("D3", "DISK", "B1"), ("D4", "DISK", "B1")]),
  ]

  marks = marks_for(state, bulletins.size, Fleet(machines))
  List.filled_by(machines.size, at => {
    var ids = List<Text>()
    for i, fitted in machines[at].parts {
      if marks[at][i] { ids.push("{fitted.part.id}") }
    }

    ids.join(" ")
  })
}

test "a part is suspect if a target that hits its machine names its batch" {
  expect suspects_of([bulletin(aria)]) == ["", ""]
  expect suspects_of([bulletin(disks("B1"))]) == ["D1", "D3 D4"]
  expect suspects_of([bulletin(`[{"model":"ARIA","part":{"kind":"DISK","batch":"B1"}}]`)])
    == ["D1", ""]
}

test "a bulletin takes on the suspect parts of those that it replaces, and of no others" {
  (first, second) = (bulletin(disks("B1")), bulletin(disks("B2")))
  expect suspects_of([first, second, bulletin(aria, [2])]) == ["D2", ""]
  expect suspects_of([first, second, bulletin(aria, [2, 1])]) == ["D1 D2", "D3 D4"]
}

test "they come through a replacement that misses the machine, or that's withdrawn" {
  between = each(bulletin(`[{"model":"CORO"}]`, [1]), withdrawn(bulletin(disks("B2"), [1])))
  expect suspects_of([bulletin(disks("B1")), between, bulletin(aria, [2])]) == ["D1", "D3 D4"]
}

// This fails by running into a test's limit, if a bulletin is visited once for each way to it.
test "a long line of bulletins, each of which replaces two, costs little" {
  later = List.filled_by(5_000, at => bulletin(aria, [at + 1, at + 2]))
  expect suspects_of([bulletin(disks("B2")), bulletin(aria)] + later) == ["D2", ""]
}
