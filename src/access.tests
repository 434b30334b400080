// Each scene is played with and without a secret. Bo, and a caller who isn't signed in, have to get
// the same replies from every route in both.
import server/scenarios { anonymous, TestClient }
import server/two_worlds
import ./scenes { draft, hire, sign_up, with_server }

data People {
  ann: TestClient,
  outsiders: List<TestClient>,
  registrar: TestClient,
  shop: TestClient,
}

// Ann owns SN-1, Bo SN-2 and Cy SN-3. Each has a fan of the same number, such as P1 from B1. Ann's
// list and Bo's have two pages, and the others' bulletins lie between and after his. Both have read
// a first page before the secret, and the outsiders try each `next` after it.
fn set_up(edit worlds: two_worlds.Worlds) -> People {
  (ann, bo, _) = (sign_up("ann"), sign_up("bo"), sign_up("cy"))
  (registrar, engineer) = (hire("rita", "registrar"), hire("eve", "engineer"))
  new =
    `{"serial":"SN-#","model":"ARIA","owner":"@","parts":[{"id":"P#","kind":"FAN","batch":"B#"}]}`
  for (number, owner) in [("1", "ann"), ("2", "bo"), ("3", "cy")] {
    expect registrar.post("/machines", new.replace("#", number).replace("@", owner)).status() == 201
    worlds.also_get([
      "/machines/SN-{number}",
      "/machines/SN-{number}/bulletins",
      "/machines/SN-{number}/remedies",
      "/machines/SN-{number}/swaps",
    ])
  }

  for batch in ["B1", "B3", "B2", "B1", "B2"] {
    targets = `[{"part":{"kind":"FAN","batch":"@"}}]`.replace("@", batch)
    expect engineer.post("/bulletins", draft(targets)).status() == 201
  }

  worlds.also_get(["/my/bulletins?limit=1", "/my/bulletins?limit=2", "/my/machines?limit=1"])
  for reader in [ann, bo] {
    from = reader.get("/my/bulletins?limit=1").text_at("next")
    lists = ["/my/bulletins", "/machines/SN-1/bulletins", "/machines/SN-2/bulletins"]
    worlds.also_get(lists.map(path => "{path}?from={from}"))
  }

  People { ann, outsiders: [bo, anonymous()], registrar, shop: hire("sam", "shop") }
}

test "no other customer can tell that Ann's machine was sold, given up or corrected"
    with scenarios {
  set_time_limit(120s)
  change = each(`{"owner":"cy"}`, `{"owner":null}`, `{"model":"BRIO"}`)
  two_worlds.run(with_server, worlds => {
    People { ann, outsiders, registrar, .. } = set_up(edit worlds)
    _ = worlds.secretly(ann, outsiders, () => registrar.patch("/machines/SN-1", change))
  })
}

test "a seller can't tell who bought their machine" with scenarios {
  set_time_limit(120s)
  two_worlds.run(with_server, worlds => {
    People { ann, outsiders, registrar, .. } = set_up(edit worlds)
    _ = worlds.secretly_either(
      ann,
      outsiders,
      () => registrar.patch("/machines/SN-2", `{"owner":"ann"}`),
      () => registrar.patch("/machines/SN-2", `{"owner":"cy"}`),
    )
  })
}

test "a seller can't tell that their old machine was repaired" with scenarios {
  set_time_limit(120s)
  two_worlds.run(with_server, worlds => {
    People { ann, outsiders, registrar, shop } = set_up(edit worlds)
    expect registrar.patch("/machines/SN-2", `{"owner":"ann"}`).status() == 200
    _ = worlds.secretly(ann, outsiders, () => shop.post("/machines/SN-2/swaps", `{"removed":"P2"}`))
  })
}

test "no other customer can tell that a part went from Cy's machine to Ann's" with scenarios {
  set_time_limit(120s)
  two_worlds.run(with_server, worlds => {
    People { ann, outsiders, shop, .. } = set_up(edit worlds)
    swap = `{"removed":"P1","installed":"P3","donor":"SN-3"}`
    _ = worlds.secretly(ann, outsiders, () => shop.post("/machines/SN-1/swaps", swap))
  })
}

test "a donor's owner can't tell whose machine their part went to" with scenarios {
  set_time_limit(120s)
  two_worlds.run(with_server, worlds => {
    People { ann, outsiders, shop, .. } = set_up(edit worlds)
    swap = `{"installed":"P2","donor":"SN-2"}`
    _ = worlds.secretly_either(
      ann,
      outsiders,
      () => shop.post("/machines/SN-1/swaps", swap),
      () => shop.post("/machines/SN-3/swaps", swap),
    )
  })
}

test "a donor's owner can't tell that their part went into a machine at all" with scenarios {
  set_time_limit(120s)
  two_worlds.run(with_server, worlds => {
    People { ann, outsiders, shop, .. } = set_up(edit worlds)
    _ = worlds.secretly_either(
      ann,
      outsiders,
      () => shop.post("/machines/SN-1/swaps", `{"removed":"P1","installed":"P2","donor":"SN-2"}`),
      () => shop.post("/machines/SN-2/swaps", `{"removed":"P2"}`),
    )
  })
}

// Ids count up by one within a millisecond, and for as long as the clock is behind the last of
// them.
test "the `next` of a history doesn't count other machines' swaps" with scenarios {
  set_time_limit(120s)
  two_worlds.run(with_server, worlds => {
    People { ann, outsiders, shop, .. } = set_up(edit worlds)
    scenarios.move_clock(-1m)
    _ = worlds.secretly(ann, outsiders, () => shop.post("/machines/SN-1/swaps", `{"removed":"P1"}`))
    for swap in [`{"removed":"P2"}`, `{"installed":"P2"}`] {
      expect shop.post("/machines/SN-2/swaps", swap).status() == 201
    }

    worlds.also_get(["/machines/SN-2/swaps?limit=1"])
  })
}

// Fits the spare P4 in the donor, and then moves it to Bo's machine.
fn pass_through(shop: TestClient, donor: Str) -> scenarios.Reply {
  expect shop.post("/machines/{donor}/swaps", `{"installed":"P4"}`).status() == 201
  swap = `{"installed":"P4","donor":"@"}`.replace("@", donor)
  expect shop.post("/machines/SN-2/swaps", swap).status() == 201
  shop.get("/machines/SN-2/swaps")
}

test "whoever gets a part can't tell whose machine it came from" with scenarios {
  set_time_limit(120s)
  two_worlds.run(with_server, worlds => {
    People { outsiders, shop, .. } = set_up(edit worlds)
    expect shop.post("/parts", `{"id":"P4","kind":"FAN","batch":"B1"}`).status() == 201
    _ = worlds.secretly_either(
      shop,
      outsiders,
      () => pass_through(shop, "SN-1"),
      () => pass_through(shop, "SN-3"),
    )
  })
}

test "no other customer can tell that a remedy was recorded or undone on Ann's machine"
    with scenarios {
  set_time_limit(120s)
  (path, body) = each(("remedies", `{"bulletin":4}`), ("remedies/1/undo", ""))
  two_worlds.run(with_server, worlds => {
    People { ann, outsiders, shop, .. } = set_up(edit worlds)
    expect shop.post("/machines/SN-1/remedies", `{"bulletin":1}`).status() == 201
    _ = worlds.secretly(ann, outsiders, () => shop.post("/machines/SN-1/{path}", body))

    // A remedy's number would give the secret away, if all machines shared one count.
    expect shop.post("/machines/SN-2/remedies", `{"bulletin":3}`).status() == 201
  })
}

test "neither a seller nor whoever gets a part can tell that its machine had a remedy"
    with scenarios {
  set_time_limit(120s)
  two_worlds.run(with_server, worlds => {
    People { ann, outsiders, registrar, shop } = set_up(edit worlds)
    expect registrar.patch("/machines/SN-2", `{"owner":"ann"}`).status() == 200
    expect registrar.patch("/machines/SN-3", `{"owner":"bo"}`).status() == 200
    _ = worlds.secretly(
      ann,
      outsiders,
      () => shop.post("/machines/SN-2/remedies", `{"bulletin":3}`),
    )
    expect shop.post("/machines/SN-3/swaps", `{"installed":"P2","donor":"SN-2"}`).status() == 201
  })
}
