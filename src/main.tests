// Tests of the whole server, which find each route by themselves.
import server/access_test { Customer }
import server/request_search
import server/scenarios { anonymous }
import server/two_worlds
import ./scenes { draft, hire, logged_in, sign_up, with_server }

fn set_up_customer(name: Str) -> Customer {
  (owner, spare, registrar) = (sign_up(name), logged_in(name), hire("{name}-clerk", "registrar"))
  machine =
    `{"serial":"@-1","model":"@","owner":"@","parts":[{"id":"@-fan","kind":"FAN","batch":"@"}]}`
  expect registrar.post("/machines", machine.replace("@", name)).status() == 201

  shop = hire("{name}-shop", "shop")
  expect registrar.post("/machines", `{"serial":"@-2","model":"@"}`.replace("@", name)).status()
    == 201
  for (number, swap) in [
    (2, `{"installed":"@-fan","donor":"@-1"}`),
    (2, `{"removed":"@-fan"}`),
    (1, `{"installed":"@-fan"}`),
  ] {
    expect shop.post("/machines/{name}-{number}/swaps", swap.replace("@", name)).status() == 201
  }

  engineer = hire("{name}-engineer", "engineer")
  targets = `[{"model":"@","serials":{"from":"1","to":"2"},"part":{"kind":"FAN","batch":"@"}}]`
  var published = List<Int>()
  for _ in 0..3 {
    bulletin = draft(targets.replace("@", name), replaces: published)
    published.push(engineer.post("/bulletins", bulletin).int_at("number"))
  }

  // One more stays in force beside the last of those, so that each list has a second page.
  expect engineer.post("/bulletins", draft(targets.replace("@", name))).status() == 201
  for path in ["/my/bulletins", "/machines/{name}-1/bulletins"] {
    from = owner.get("{path}?limit=1").text_at("next")
    expect owner.get("{path}?from={from}").status() == 200
  }

  remedies = "/machines/{name}-1/remedies"
  remedy = `{"bulletin":#}`.replace("#", "{published[2]}")
  expect shop.post(remedies, remedy).status() == 201
  expect shop.post("{remedies}/1/undo", "").status() == 200

  expect engineer.get("/bulletins/{published[2]}/machines?status=open").int_at("machines.size") == 1

  Customer {
    people: [owner],
    staff: [logged_in("boss"), registrar, shop, engineer],
    staff_only: [
      "/members/*",
      "/parts/*",
      "/bulletins/*",
      "POST PATCH /machines/*",
      "/machines/:serial/owner",
    ],
    leavers: [(spare, spare.new_request("POST", "/logout", ""))],
  }
}

test "each route keeps customers apart" with scenarios {
  set_time_limit(5m)
  access_test.run(with_server, set_up_customer)
}

test "no sequence of requests breaks a rule" (seed: request_search.Seed) with scenarios {
  request_search.run(with_server, seed, set_up_customer)
}

test "no other customer can tell that Ann has a machine" with scenarios {
  two_worlds.run(with_server, worlds => {
    (ann, bo, rita) = (sign_up("ann"), set_up_customer("bo").people[0], hire("rita", "registrar"))
    _ = worlds.secretly(
      owner: ann,
      outsiders: [bo, anonymous()],
      () => rita.post("/machines", `{"serial":"SN-7","model":"ARIA","owner":"ann"}`),
    )
  })
}
