// Each scene is played with and without a secret. Bo, and a caller who isn't signed in, have to get
// the same replies from every route in both.
import server/scenarios { anonymous, Reply, TestClient }
import server/two_worlds { Worlds }
import ./people { People }
import ./scenes { sign_up, with_server }

fn People.outsiders(self) -> List<TestClient> { [@bo, anonymous()] }

// Takes this step in one world only. Ann may know of it.
fn People.secretly(self, edit worlds: Worlds, step: fn() -> Reply) {
  _ = worlds.secretly(@ann, @outsiders(), step)
}

// Takes one of these steps in each world. Ann may know which.
fn People.secretly_either(self, edit worlds: Worlds, one: fn() -> Reply, other: fn() -> Reply) {
  _ = worlds.secretly_either(@ann, @outsiders(), one, other)
}

// Ann owns SN-1, Bo SN-2 and Cy SN-3. Each has a fan of the same number, such as P1 from B1. Ann's
// list and Bo's have two pages, and the others' bulletins lie between and after his. Both have read
// a first page before the secret, and the outsiders try each `next` after it.
fn set_up(edit worlds: Worlds) -> People {
  (people, _) = (People(), sign_up("cy"))
  for (number, owner) in [("1", "ann"), ("2", "bo"), ("3", "cy")] {
    people.register("SN-{number}", "ARIA", owner, [("P{number}", "FAN", "B{number}")])
    worlds.also_get([
      "/machines/SN-{number}",
      "/machines/SN-{number}/bulletins",
      "/machines/SN-{number}/remedies",
      "/machines/SN-{number}/swaps",
    ])
  }

  for batch in ["B1", "B3", "B2", "B1", "B2"] {
    people.publish(`[{"part":{"kind":"FAN","batch":"@"}}]`.replace("@", batch))
  }

  worlds.also_get(["/my/bulletins?limit=1", "/my/bulletins?limit=2", "/my/machines?limit=1"])
  for reader in [people.ann, people.bo] {
    from = reader.get("/my/bulletins?limit=1").text_at("next")
    lists = ["/my/bulletins", "/machines/SN-1/bulletins", "/machines/SN-2/bulletins"]
    worlds.also_get(lists.map(path => "{path}?from={from}"))
  }

  people
}

test "no other customer can tell that Ann's machine was sold, given up or corrected"
    with scenarios {
  set_time_limit(120s)
  change = each(`{"owner":"cy"}`, `{"owner":null}`, `{"model":"BRIO"}`)
  two_worlds.run(with_server, worlds => {
    people = set_up(edit worlds)
    people.secretly(edit worlds, () => people.registrar.patch("/machines/SN-1", change))
  })
}

test "a seller can't tell who bought their machine" with scenarios {
  set_time_limit(120s)
  two_worlds.run(with_server, worlds => {
    people = set_up(edit worlds)
    people.secretly_either(
      edit worlds,
      () => people.registrar.patch("/machines/SN-2", `{"owner":"ann"}`),
      () => people.registrar.patch("/machines/SN-2", `{"owner":"cy"}`),
    )
  })
}

test "a seller can't tell that their old machine was repaired" with scenarios {
  set_time_limit(120s)
  two_worlds.run(with_server, worlds => {
    people = set_up(edit worlds)
    people.sell("SN-2", "ann")
    people.secretly(edit worlds, () => people.swap("SN-2", `{"removed":"P2"}`))
  })
}

test "no other customer can tell that a part went from Cy's machine to Ann's" with scenarios {
  set_time_limit(120s)
  two_worlds.run(with_server, worlds => {
    people = set_up(edit worlds)
    swap = `{"removed":"P1","installed":"P3","donor":"SN-3"}`
    people.secretly(edit worlds, () => people.swap("SN-1", swap))
  })
}

test "a donor's owner can't tell whose machine their part went to" with scenarios {
  set_time_limit(120s)
  two_worlds.run(with_server, worlds => {
    people = set_up(edit worlds)
    swap = `{"installed":"P2","donor":"SN-2"}`
    people.secretly_either(
      edit worlds,
      () => people.swap("SN-1", swap),
      () => people.swap("SN-3", swap),
    )
  })
}

test "a donor's owner can't tell that their part went into a machine at all" with scenarios {
  set_time_limit(120s)
  two_worlds.run(with_server, worlds => {
    people = set_up(edit worlds)
    people.secretly_either(
      edit worlds,
      () => people.swap("SN-1", `{"removed":"P1","installed":"P2","donor":"SN-2"}`),
      () => people.swap("SN-2", `{"removed":"P2"}`),
    )
  })
}

// Ids count up by one within a millisecond, and for as long as the clock is behind the last of
// them.
test "the `next` of a history doesn't count other machines' swaps" with scenarios {
  set_time_limit(120s)
  two_worlds.run(with_server, worlds => {
    people = set_up(edit worlds)
    scenarios.move_clock(-1m)
    people.secretly(edit worlds, () => people.swap("SN-1", `{"removed":"P1"}`))
    for swap in [`{"removed":"P2"}`, `{"installed":"P2"}`] { people.swap("SN-2", swap) }

    worlds.also_get(["/machines/SN-2/swaps?limit=1"])
  })
}

// Fits the spare P4 in the donor, and then moves it to Bo's machine.
fn pass_through(people: People, donor: Str) -> Reply {
  people.swap(donor, `{"installed":"P4"}`)
  swap = `{"installed":"P4","donor":"@"}`.replace("@", donor)
  people.swap("SN-2", swap)
  people.shop.get("/machines/SN-2/swaps")
}

test "whoever gets a part can't tell whose machine it came from" with scenarios {
  set_time_limit(120s)
  two_worlds.run(with_server, worlds => {
    people = set_up(edit worlds)
    people.add_spare("P4", "FAN", "B1")
    _ = worlds.secretly_either(
      people.shop,
      people.outsiders(),
      () => pass_through(people, "SN-1"),
      () => pass_through(people, "SN-3"),
    )
  })
}

test "no other customer can tell that a remedy was recorded or undone on Ann's machine"
    with scenarios {
  set_time_limit(120s)
  (path, body) = each(("remedies", `{"bulletin":4}`), ("remedies/1/undo", ""))
  two_worlds.run(with_server, worlds => {
    people = set_up(edit worlds)
    people.record(1, "SN-1")
    people.secretly(edit worlds, () => people.shop.post("/machines/SN-1/{path}", body))

    // A remedy's number would give the secret away, if all machines shared one count.
    people.record(3, "SN-2")
  })
}

test "neither a seller nor whoever gets a part can tell that its machine had a remedy"
    with scenarios {
  set_time_limit(120s)
  two_worlds.run(with_server, worlds => {
    people = set_up(edit worlds)
    people.sell("SN-2", "ann")
    people.sell("SN-3", "bo")
    people.secretly(edit worlds, () => people.record(3, "SN-2"))
    people.swap("SN-3", `{"installed":"P2","donor":"SN-2"}`)
  })
}
