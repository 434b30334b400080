import tasks
import server/scenarios { kill, start, wait }
import ./people { People }
import ./samples { aria }
import ./scenes { draft, hire, sign_up, with_server }

test "an engineer publishes bulletins, which staff list newest first" with scenarios {
  with_server(() => {
    (eve, sam, ann) = (hire("eve", "engineer"), hire("sam", "shop"), sign_up("ann"))
    bulletin = draft(`[{"model":"aria"}]`)
    expect [sam, ann].all(other => other.post("/bulletins", bulletin).status() == 403)
    for number in 1..=3 {
      expect eve.post("/bulletins", bulletin).int_at("number") == number
    }

    first = sam.get("/bulletins?limit=2")
    expect first.int_at("bulletins.size") == 2 and first.int_at("bulletins.0.number") == 3
    expect sam.get("/bulletins?from={first.text_at("next")}").int_at("bulletins.0.number") == 1
    expect sam.get("/bulletins/2").text_at("targets.0.model") == "ARIA"
    expect sam.get("/bulletins/4").status() == 404
    expect ann.get("/bulletins/2").status() == 403
  })
}

test "a bulletin has to say what it's about, and be aimed at something" with scenarios {
  with_server(() => {
    eve = hire("eve", "engineer")
    for targets in [
      `[]`,
      `[{}]`,
      `[{"model":"ARIA","serial":{"from":"1","to":"2"}}]`,
      `[{"serials":{"from":"SN-10","to":"SN-9"}}]`,
      `[{"part":{"batch":"B1"}}]`,
    ] {
      expect eve.post("/bulletins", draft(targets)).status() == 400
    }

    expect eve.post("/bulletins", draft(aria, replaces: [1])).status() == 400
    untitled = `{"title":" ","fault":"f","remedy":"r","targets":[{"model":"ARIA"}]}`
    expect eve.post("/bulletins", untitled).status() == 400
  })
}

// A bulletin that has this many characters or items in one field.
fn with_size(field: Str, size: Int) -> Text {
  match field {
    "title" => draft(aria).replace("Noise", "é".repeat(size))
    "fault" => draft(aria).replace("It rattles.", "é".repeat(size))
    "remedy" => draft(aria).replace("Tighten it.", "é".repeat(size))
    "targets" => draft("[{List.filled(size, `{"model":"ARIA"}`).join(",")}]")
    else => draft(aria, replaces: List.filled_by(size, at => at + 1))
  }
}

test "a field is accepted at its limit, and named in the refusal past it" with scenarios {
  with_server(() => {
    people = People()
    for _ in 0..101 { people.publish(aria) }
    limits = [
      ("title", 200),
      ("fault", 20_000),
      ("remedy", 20_000),
      ("targets", 1_000),
      ("replaces", 100),
    ]
    for (field, limit) in limits {
      refusal = people.engineer.post("/bulletins", with_size(field, limit + 1))
      expect refusal.status() == 400 and refusal.text_at("message").contains(field)
    }

    for at, (field, limit) in limits {
      reply = people.engineer.post("/bulletins", with_size(field, limit))
      expect reply.status() == 201 and reply.int_at("number") == 102 + at
    }
  })
}

test "an idempotency key outlasts a kill, and is for one request" with scenarios {
  with_server(() => {
    eve = hire("eve", "engineer")
    keyed = eve.with_header("idempotency-key", "k1")
    first = keyed.post("/bulletins", draft(aria))
    expect first.status() == 201 and first.int_at("number") == 1

    kill()
    start([])
    again = keyed.post("/bulletins", draft(aria))
    expect again.status() == 201 and again.body == first.body

    refusal = keyed.post("/bulletins", draft(aria).replace("Noise", "Smoke"))
    expect refusal.status() == 409 and refusal.text_at("error") == "key_reused"
    expect eve.with_header("idempotency-key", "k2").post("/bulletins", draft(aria)).int_at("number")
      == 2
  })
}

test "an idempotency key lasts a day" with scenarios {
  with_server(() => {
    keyed = hire("eve", "engineer").with_header("idempotency-key", "k1")
    for (pause, number) in [(0s, 1), (23h, 1), (3h, 2)] {
      wait(pause)
      expect keyed.post("/bulletins", draft(aria)).int_at("number") == number
    }
  })
}

test "bulletins that are published at once get different numbers" with scenarios {
  with_server(() => {
    eve = hire("eve", "engineer")
    numbers = simulate(only: [], () => tasks.map_index(3, _ => {
      eve.post("/bulletins", draft(aria)).int_at("number")
    }))

    expect numbers.sorted() == [1, 2, 3]
  })
}
