// These tests break each rule in `State.rules` on purpose. The routes never do, so nothing else
// would notice if a rule were weakened or removed.
import ./access { Role }
import ./editions
import ./samples { bulletin, code, serial }

fn is_allowed(role: Role, make_edit: fn(edit State)) -> Bool {
  broken_rule(role, make_edit) is none
}

// Returns the first rule that Ann breaks by making this edit in this role. She owns SN-1, which has
// the part P1, and Bo owns SN-2. P0 is a spare. SN-0 has two remedies, and the second is undone.
fn broken_rule(role: Role, make_edit: fn(edit State)) -> Text? {
  var before = State {}
  editions.stamp_edition(edit before)
  own(edit before, 0, none)
  own(edit before, 1, "ann")
  own(edit before, 2, "bo")
  fit(edit before, 0, none)
  fit(edit before, 1, "SN-1")
  record_removal(edit before, "earlier", "P0")
  before.bulletins.put(1, bulletin(`[{"model":"ARIA"}]`))
  before.bulletins.put(2, withdrawn())
  put_remedy(edit before, 1, standing())
  put_remedy(edit before, 2, undone())
  var after = copy before, tx = saved_state.fake_tx("ann", Moment.epoch(), role.rank)
  make_edit(edit after)
  saved_state.run_rules(before, after, edit tx)
  tx.broken_rule.map(rule => "{rule}")
}

fn withdrawn() -> Bulletin {
  Bulletin { ..bulletin(`[{"model":"ARIA"}]`), withdrawn_at: Moment.epoch() }
}

fn own(edit state: State, number: Int, take owner: Text?) {
  state.machines.put(serial("SN-{number}"), Machine { model: code("ARIA"), owner })
}

fn fit(edit state: State, number: Int, machine: Str?) {
  record = PartRecord {
    kind: code("FAN"),
    batch: code("B1"),
    machine: machine.map(text => serial(text)),
  }

  state.parts.put(code("P{number}"), record)
}

fn swap_in(machine: Str, removed: Str? = none, installed: Str? = none, donor: Str? = none) -> Swap {
  Swap {
    machine: serial(machine),
    removed: removed.map(text => code(text)),
    installed: installed.map(text => code(text)),
    donor: donor.map(text => serial(text)),
    recorded_by: "ann",
    at: Moment.epoch(),
  }
}

fn record_removal(edit state: State, id: Str, part: Str) {
  state.swaps.put(id, swap_in("SN-1", removed: part))
}

test "only a registrar changes a machine, though its owner may give it up" {
  role = each(Role.all)
  expect is_allowed(role, state => own(edit state, 3, "ann")) == (role is :registrar)
  expect is_allowed(role, state => own(edit state, 2, "ann")) == (role is :registrar)
  expect is_allowed(role, state => own(edit state, 2, none)) == (role is :registrar)
  expect is_allowed(role, state => own(edit state, 1, none))
}

test "a machine is never removed" {
  expect not is_allowed(:registrar, state => state.machines.remove(serial("SN-1")))
}

test "a member owns at most 10,000 machines" {
  expect is_allowed(:registrar, state => for n in 2..=10_000 { own(edit state, n, "ann") })
  expect not is_allowed(:registrar, state => for n in 2..=10_001 { own(edit state, n, "ann") })
}

test "a part is never removed" {
  expect not is_allowed(:registrar, state => state.parts.remove(code("P1")))
}

test "only a registrar describes a part, though a shop may add a spare" {
  role = each(Role.all)
  expect is_allowed(role, state => fit(edit state, 2, none)) == (role is :registrar | :shop)
  expect is_allowed(role, state => fit(edit state, 2, "SN-1")) == (role is :registrar)

  corrected = PartRecord { kind: code("FAN"), batch: code("B2"), machine: serial("SN-1") }
  expect is_allowed(role, state => state.parts.put(code("P1"), corrected)) == (role is :registrar)
}

test "a part is fitted only in a registered machine" {
  expect not is_allowed(:registrar, state => fit(edit state, 2, "SN-3"))
}

test "a machine has at most 100 parts" {
  expect is_allowed(:registrar, state => for n in 2..=100 { fit(edit state, n, "SN-1") })
  expect not is_allowed(:registrar, state => for n in 2..=101 { fit(edit state, n, "SN-1") })
}

test "a part moves only by a swap" {
  expect not is_allowed(each(Role.all), state => fit(edit state, 1, none))

  part = each("P1", "P2")
  expect (part == "P1") == is_allowed(:shop, state => {
    fit(edit state, 1, none)
    record_removal(edit state, "new", part)
  })
}

test "a swap is saved only with its parts where it says, and the others where they were" {
  (swap, spare_goes, fitted_goes) = each(
    (swap_in("SN-1", removed: "P1"), "", ""),
    (swap_in("SN-2", installed: "P0"), "SN-2", "SN-1"),
    (swap_in("SN-1", removed: "P1", installed: "P0"), "SN-1", ""),
    (swap_in("SN-2", installed: "P1", donor: "SN-1"), "", "SN-2"),
  )

  places = [each("", "SN-1", "SN-2"), each("", "SN-1", "SN-2")]
  expect (places == [spare_goes, fitted_goes]) == is_allowed(:shop, state => {
    for number, place in places {
      fit(edit state, number, if place == "" { none } else { place })
    }

    state.swaps.put("new", swap)
  })
}

test "a move isn't excused by a swap that has the part coming from or going to another place" {
  swap = each(
    swap_in("SN-2", installed: "P1"),
    swap_in("SN-1", removed: "P1"),
    swap_in("SN-2", removed: "P1"),
    swap_in("SN-3", installed: "P1", donor: "SN-1"),
  )

  broken = broken_rule(:shop, state => {
    fit(edit state, 1, "SN-2")
    state.swaps.put("new", swap)
  })

  expect broken == some("a part moves only as a new swap says")
}

test "a swap that moves nothing isn't saved" {
  swap = each(
    swap_in("SN-1"),
    swap_in("SN-1", removed: "P1"),
    swap_in("SN-1", removed: "P0"),
    swap_in("SN-1", removed: "P9"),
    swap_in("SN-1", installed: "P1"),
    swap_in("SN-1", installed: "P1", donor: "SN-1"),
  )

  expect not is_allowed(:shop, state => state.swaps.put("new", swap))
}

test "a swap names a donor only if it installs a part" {
  expect not is_allowed(:shop, state => {
    fit(edit state, 1, none)
    state.swaps.put("new", swap_in("SN-1", removed: "P1", donor: "SN-2"))
  })
}

test "only a shop records a swap, and it's never changed" {
  role = each(Role.all)
  expect (role is :shop) == is_allowed(role, state => {
    fit(edit state, 1, none)
    record_removal(edit state, "new", "P1")
  })

  expect not is_allowed(role, state => record_removal(edit state, "earlier", "P1"))
  expect not is_allowed(role, state => state.swaps.remove("earlier"))
}

fn issue(edit state: State, number: Int, take issued: Bulletin) {
  edition = editions.new_edition(edit state)
  state.bulletins.put(number, Bulletin { ..issued, edition })
}

test "only an engineer publishes" {
  (role, new) = (each(Role.all), bulletin(`[{"model":"BRIO"}]`))
  expect is_allowed(role, state => issue(edit state, 3, new)) == (role is :engineer)
}

test "a published bulletin is never changed, except to withdraw it for good" {
  expect is_allowed(:engineer, state => issue(edit state, 1, withdrawn()))
  expect not is_allowed(:engineer, state => issue(edit state, 2, bulletin(`[{"model":"ARIA"}]`)))
  expect not is_allowed(:engineer, state => issue(edit state, 1, bulletin(`[{"model":"BRIO"}]`)))
  expect not is_allowed(:engineer, state => state.bulletins.remove(1))
}

test "a bulletin replaces only older ones" {
  older = each(0..=4)
  new = bulletin(`[{"model":"BRIO"}]`, replaces: [older])
  expect is_allowed(:engineer, state => issue(edit state, 3, new)) == (older is 1 | 2)
}

test "a bulletin is published or withdrawn only in a new edition" {
  (number, changed) = each((3, bulletin(`[{"model":"BRIO"}]`)), (1, withdrawn()))
  (edition, latest) = (each(0..=2), each(0..=1))
  expect (edition == 1 and latest == 1) == is_allowed(:engineer, state => {
    state.edition = latest
    editions.stamp_edition(edit state)
    state.bulletins.put(number, Bulletin { ..changed, edition })
  })

  expect not is_allowed(:engineer, state => { state.edition = -1 })
}

test "a new edition has a stamp, and no stamp is ever changed" {
  expect is_allowed(:engineer, state => { _ = editions.new_edition(edit state) })
  expect not is_allowed(:engineer, state => { state.edition = 1 })
  expect not is_allowed(:engineer, state => state.stamps.put(0, [7]))
  expect not is_allowed(:engineer, state => state.stamps.remove(0))
}

fn put_remedy(edit state: State, number: Int, take remedy: RemedyRecord) {
  state.remedies.put((serial("SN-0"), number), remedy)
}

fn standing() -> RemedyRecord {
  RemedyRecord {
    bulletin: 1,
    model: code("ARIA"),
    parts: [code("P1")],
    recorded_by: "ann",
    at: Moment.epoch(),
  }
}

fn undone() -> RemedyRecord { RemedyRecord { ..standing(), undone_at: Moment.epoch() } }

test "only a shop records or undoes a remedy" {
  role = each(Role.all)
  expect is_allowed(role, state => put_remedy(edit state, 3, standing())) == (role is :shop)
  expect is_allowed(role, state => put_remedy(edit state, 1, undone())) == (role is :shop)
}

test "a remedy is never removed or changed, except to undo it for good" {
  expect not is_allowed(:shop, state => state.remedies.remove((serial("SN-0"), each(1, 2))))

  (number, changed) = each(
    (1, RemedyRecord { ..standing(), bulletin: 2 }),
    (1, RemedyRecord { ..undone(), parts: [] }),
    (2, standing()),
    (2, RemedyRecord { ..standing(), undone_at: Moment.epoch() + 1s }),
  )

  expect not is_allowed(:shop, state => put_remedy(edit state, number, changed))
}

test "a part that's fitted comes after its machine's remedies, and stays there" {
  fitted_after = each(0..=3)
  part = PartRecord { kind: code("FAN"), batch: code("B1"), machine: serial("SN-0"), fitted_after }
  expect (fitted_after == 2) == is_allowed(:shop, state => {
    state.parts.put(code("P0"), part)
    state.swaps.put("new", swap_in("SN-0", installed: "P0"))
  })

  expect (fitted_after == 0) == is_allowed(:shop, state => {
    state.parts.put(code("P1"), PartRecord { ..part, machine: serial("SN-1") })
  })
}
