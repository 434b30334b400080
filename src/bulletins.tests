import tasks
import server/scenarios
import ./scenes { draft, hire, sign_up, with_server }

test "an engineer publishes bulletins, which staff list newest first" with scenarios {
  with_server(() => {
    (eve, sam, ann) = (hire("eve", "engineer"), hire("sam", "shop"), sign_up("ann"))
    bulletin = draft(`[{"model":"aria"}]`)
    expect [sam, ann].all(other => other.post("/bulletins", bulletin).status() == 403)
    for number in 1..=3 {
      expect eve.post("/bulletins", bulletin).int_at("number") == number
    }

    first = sam.get("/bulletins?limit=2")
    expect first.int_at("bulletins.size") == 2 and first.int_at("bulletins.0.number") == 3
    expect sam.get("/bulletins?from={first.text_at("next")}").int_at("bulletins.0.number") == 1
    expect sam.get("/bulletins/2").text_at("targets.0.model") == "ARIA"
    expect sam.get("/bulletins/4").status() == 404
    expect ann.get("/bulletins/2").status() == 403
  })
}

test "a bulletin has to say what it's about, and be aimed at something" with scenarios {
  with_server(() => {
    eve = hire("eve", "engineer")
    for targets in [
      `[]`,
      `[{}]`,
      `[{"model":"ARIA","serial":{"from":"1","to":"2"}}]`,
      `[{"serials":{"from":"SN-10","to":"SN-9"}}]`,
      `[{"part":{"batch":"B1"}}]`,
    ] {
      expect eve.post("/bulletins", draft(targets)).status() == 400
    }

    expect eve.post("/bulletins", draft(`[{"model":"ARIA"}]`, replaces: [1])).status() == 400
    untitled = `{"title":" ","fault":"f","remedy":"r","targets":[{"model":"ARIA"}]}`
    expect eve.post("/bulletins", untitled).status() == 400
  })
}

test "bulletins that are published at once get different numbers" with scenarios {
  with_server(() => {
    eve = hire("eve", "engineer")
    numbers = simulate(only: [], () => tasks.map_index(3, _ => {
      eve.post("/bulletins", draft(`[{"model":"ARIA"}]`)).int_at("number")
    }))

    expect numbers.sorted() == [1, 2, 3]
  })
}
