import tasks
import server/scenarios { kill, start }
import ./lists { shown }
import ./people { People, try_record }
import ./samples { aria }
import ./scenes { hire, logged_in, with_server }
import ./workshop { set_up }

test "a remedy is numbered for its machine, has its suspect parts, and outlasts a restart"
    with scenarios {
  with_server(() => {
    people = set_up()
    first = people.record(1, "sn-9")
    expect ["number", "machine", "bulletin", "parts", "undone_at"].map(name => first.json_at(name))
      == ["1", `"SN-9"`, "1", "[]", "null"]

    swap = people.swap("SN-12", `{"installed":"D2"}`)
    expect first.text_at("recorded_by") == swap.text_at("recorded_by")
    expect first.text_at("at") <= swap.text_at("at")

    kill()
    start([])
    expect people.record(1, "SN-10").int_at("number") == 1
    second = people.record(2, "SN-9")
    expect second.int_at("number") == 2 and second.json_at("parts") == `["D1"]`

    for reader in [people.ann, people.engineer] {
      page = reader.get("/machines/SN-9/remedies?limit=1")
      expect page.json_at("remedies") == "[{second.body}]"
      last = reader.get("/machines/SN-9/remedies?limit=1&from={page.text_at("next")}")
      expect last.json_at("remedies") == "[{first.body}]" and last.json_at("next") == "null"
    }
  })
}

test "a remedy is refused unless its bulletin is in force for the machine" with scenarios {
  with_server(() => {
    people = set_up()
    people.publish(`[{"serials":{"from":"10","to":"10"}}]`, replaces: [1])
    people.publish(aria)
    people.withdraw(4)
    for bulletin in [1, 2, 4, 99, 0, Int.min_value(), Int.max_value()] {
      reply = try_record(people.shop, bulletin, "SN-10")
      expect reply.status() == 409 and reply.text_at("error") == "not_in_force"
    }

    expect try_record(people.shop, 1, "SN-99").status() == 404
    expect people.shop.post("/machines/SN-10/remedies", `{}`).status() == 400
    expect people.ann.get("/machines/SN-10/remedies").int_at("remedies.size") == 0
  })
}

test "once the last suspect part is out, its remedy is refused and the older bulletin is back"
    with scenarios {
  with_server(() => {
    people = People()
    people.register("SN-9", "ARIA", "ann", [("P1", "BATTERY", "B7")])
    people.add_spare("P2", "BATTERY", "B8")
    people.publish(aria)
    people.publish(`[{"part":{"kind":"BATTERY","batch":"B7"}}]`, replaces: [1])
    expect shown(people.ann) == ["2: SN-9"]

    people.swap("SN-9", `{"removed":"P1","installed":"P2"}`)
    reply = try_record(people.shop, 2, "SN-9")
    expect reply.status() == 409 and reply.text_at("error") == "not_in_force"
    expect people.engineer.get("/bulletins/2/progress").body == `{"open":0,"done":0}`
    expect shown(people.ann) == ["1: SN-9"]
  })
}

test "only shops record and undo remedies, and only the owner and staff read them" with scenarios {
  with_server(() => {
    people = set_up()
    people.record(1, "SN-9")
    for client in [people.ann, people.engineer, people.registrar, logged_in("boss")] {
      expect try_record(client, 2, "SN-9").status() == 403
      expect client.post("/machines/SN-9/remedies/1/undo", "").status() == 403
    }

    expect people.bo.get("/machines/SN-9/remedies").status() == 404
    expect people.shop.get("/machines/SN-99/remedies").status() == 404
    for path in ["SN-9/remedies/2", "SN-9/remedies/-1", "SN-10/remedies/1", "SN-99/remedies/1"] {
      expect people.shop.post("/machines/{path}/undo", "").status() == 404
    }
  })
}

test "a remedy stays with a machine that's sold, and is kept when another shop undoes it"
    with scenarios {
  with_server(() => {
    people = set_up()
    recorded = people.record(1, "SN-9")
    people.sell("SN-9", "bo")
    expect people.bo.get("/machines/SN-9/remedies").json_at("remedies") == "[{recorded.body}]"
    expect people.ann.get("/machines/SN-9/remedies").status() == 404

    scenarios.wait(1m)
    sue = hire("sue", "shop")
    undone = sue.post("/machines/SN-9/remedies/1/undo", "")
    expect undone.status() == 200 and undone.text_at("undone_at") > recorded.text_at("at")
    expect undone.body == recorded.body.replace("null", undone.json_at("undone_at"))
    expect people.bo.get("/machines/SN-9/remedies").json_at("remedies") == "[{undone.body}]"

    scenarios.wait(1m)
    again = sue.post("/machines/SN-9/remedies/1/undo", "")
    expect again.status() == 200 and again.body == undone.body
    expect people.record(1, "SN-9").int_at("number") == 2
  })
}

test "whatever fails, a remedy that got 201 is kept, and a retry saves it once" with scenarios {
  with_server(() => {
    people = set_up()
    keyed = people.shop.with_header("idempotency-key", "k")
    reply = simulate(() => try_record(keyed, 2, "SN-9"))
    is_saved = people.ann.get("/machines/SN-9/remedies").int_at("remedies.size") == 1
    expect is_saved or reply.end is not :status(201)

    expect try_record(keyed, 2, "SN-9").status() == 201
    expect people.ann.get("/machines/SN-9/remedies").int_at("remedies.size") == 1
  })
}

fn People.expect_done(self, bulletin: Int, serial: Str) {
  reply = try_record(@shop, bulletin, serial)
  expect reply.status() == 409 and reply.text_at("error") == "already_done"
}

test "a remedy that's done can't be recorded again, until its part has been out" with scenarios {
  with_server(() => {
    people = set_up()
    people.record(1, "SN-9")
    people.record(2, "SN-9")
    people.expect_done(2, "SN-9")

    people.swap("SN-12", `{"installed":"D1","donor":"SN-9"}`)
    people.swap("SN-9", `{"installed":"D1","donor":"SN-12"}`)
    people.expect_done(1, "SN-9")
    expect people.record(2, "SN-9").int_at("number") == 3
    people.expect_done(2, "SN-9")
  })
}

test "when two shops record the same remedy at once, only one succeeds" with scenarios {
  with_server(() => {
    shops = [set_up().shop, hire("sue", "shop")]
    statuses = simulate(only: [], () => tasks.map_index(3, i => {
      try_record(shops[i % 2], 1 + i / 2, "SN-9").status()
    }))

    expect statuses[..2].sorted() == [201, 409] and statuses[2] == 201
    expect shops[0].get("/machines/SN-9/remedies").int_at("remedies.size") == 2
  })
}
