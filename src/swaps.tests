import tasks
import server/scenarios { anonymous, kill, start, TestClient }
import ./lists { items_of }
import ./people { People }
import ./scenes { hire, logged_in, with_server }
import ./workshop

// Registers SN-1 with the part P1, SN-2 with P2, and the spare P3. Returns a shop. This does
// without People, since a simulation tries fewer orders and faults when its scene is longer.
fn set_up() -> TestClient {
  (rita, sam) = (hire("rita", "registrar"), hire("sam", "shop"))
  machine = `{"serial":"SN-#","model":"ARIA","parts":[{"id":"P#","kind":"FAN","batch":"B#"}]}`
  for n in ["1", "2"] {
    expect rita.post("/machines", machine.replace("#", n)).status() == 201
  }

  expect sam.post("/parts", `{"id":"P3","kind":"FAN","batch":"B3"}`).status() == 201
  sam
}

fn places(shop: TestClient) -> List<Text> {
  ["P1", "P2", "P3"].map(id => shop.get("/parts/{id}").json_at("machine").replace(`"`, ""))
}

test "a swap moves a part out of its donor, and is in both machines' history" with scenarios {
  with_server(() => {
    sam = set_up()
    swap = `{"removed":"P2","installed":"P1","donor":"SN-1"}`
    expect hire("eve", "engineer").post("/machines/SN-2/swaps", swap).status() == 403
    expect sam.post("/machines/SN-9/swaps", swap).status() == 404
    expect sam.post("/machines/SN-2/swaps", swap).status() == 201
    expect places(sam) == ["SN-2", "null", "null"]

    expect sam.post("/machines/SN-1/swaps", `{"installed":"P2"}`).status() == 201
    expect places(sam) == ["SN-2", "SN-1", "null"]
    history = sam.get("/machines/SN-1/swaps")
    expect history.text_at("swaps.0.installed") == "P2"
      and history.text_at("swaps.1.donor") == "SN-1"
    expect sam.get("/machines/SN-2/swaps").int_at("swaps.size") == 1
  })
}

test "a swap that doesn't match the records changes nothing" with scenarios {
  with_server(() => {
    sam = set_up()
    for (swap, status) in [
      (`{}`, 400),
      (`{"removed":"P1","installed":"p1"}`, 400),
      (`{"removed":"P1","donor":"SN-2"}`, 400),
      (`{"installed":"P1","donor":"SN-1"}`, 400),
      (`{"removed":"P2"}`, 409),
      (`{"removed":"P1","installed":"P2"}`, 409),
      (`{"removed":"P1","installed":"P3","donor":"SN-2"}`, 409),
      (`{"removed":"P1","installed":"P9"}`, 409),
    ] {
      expect sam.post("/machines/SN-1/swaps", swap).status() == status
    }

    expect places(sam) == ["SN-1", "SN-2", "null"]
    expect sam.get("/machines/SN-1/swaps").int_at("swaps.size") == 0
  })
}

test "a machine that has 100 parts takes another only in exchange" with scenarios {
  with_server(() => {
    people = People()
    ids = List.filled_by(100, at => "P{at + 1}")
    people.register("SN-9", "ARIA", "ann", ids.map(id => (id[..], "FAN"[..], "B1"[..])))
    people.add_spare("P101", "FAN", "B1")

    refusal = people.shop.post("/machines/SN-9/swaps", `{"installed":"P101"}`)
    expect refusal.status() == 409 and refusal.text_at("error") == "conflict"
    expect refusal.text_at("message") == "A machine can't have more than 100 parts."
    expect people.shop.get("/parts/P101").json_at("machine") == "null"
    expect history_of(people.shop, "SN-9") == "[]"

    people.swap("SN-9", `{"removed":"P1","installed":"P101"}`)
    expect people.ann.get("/machines/SN-9").int_at("parts.size") == 100
  })
}

test "when two shops install the same spare at once, only one succeeds" with scenarios {
  with_server(() => {
    shops = [set_up(), hire("sue", "shop")]
    statuses = simulate(only: [], () => tasks.map_index(2, i => {
      shops[i].post("/machines/SN-{i + 1}/swaps", `{"installed":"P3"}`).status()
    }))

    expect statuses.has(201) and statuses.has(409)
    expect places(shops[0])[2] == if statuses[0] == 201 { "SN-1" } else { "SN-2" }
  })
}

test "whatever fails, a swap is saved whole or not at all, and a retry saves it once"
    with scenarios {
  with_server(() => {
    sam = set_up()
    keyed = sam.with_header("idempotency-key", "k")
    swap = `{"removed":"P2","installed":"P1","donor":"SN-1"}`
    reply = simulate(() => keyed.post("/machines/SN-2/swaps", swap))

    is_saved = sam.get("/machines/SN-2/swaps").int_at("swaps.size") == 1
    expect is_saved or reply.end is not :status(201)
    expect places(sam) == if is_saved { ["SN-2", "null", "null"] } else { ["SN-1", "SN-2", "null"] }

    expect keyed.post("/machines/SN-2/swaps", swap).status() == 201
    expect sam.get("/machines/SN-2/swaps").int_at("swaps.size") == 1
  })
}

// A whole history, as its JSON. It has to fit on one page.
fn history_of(reader: TestClient, serial: Str) -> Text {
  reply = reader.get("/machines/{serial}/swaps")
  expect reply.status() == 200 and reply.json_at("next") == "null"
  reply.json_at("swaps")
}

// A swap with these fields, and with the shop and the time of the one that was recorded.
fn entry(recorded: scenarios.Reply, fields: Str) -> Text {
  `{@,"recorded_by":#,"at":%}`
    .replace("@", fields)
    .replace("#", recorded.json_at("recorded_by"))
    .replace("%", recorded.json_at("at"))
}

test "an owner reads her machine's swap as the shop recorded it" with scenarios {
  with_server(() => {
    people = workshop.set_up()
    recorded = people.swap("SN-9", `{"removed":"D1","installed":"D2"}`)
    whole = entry(recorded, `"machine":"SN-9","removed":"D1","installed":"D2","donor":null`)
    expect history_of(people.ann, "SN-9") == "[{whole}]"
    expect history_of(people.ann, "SN-10") == "[]"
  })
}

test "a swap between an owner's two machines is whole in both histories" with scenarios {
  with_server(() => {
    people = workshop.set_up()
    recorded = people.swap("SN-10", `{"installed":"D1","donor":"SN-9"}`)
    whole = entry(recorded, `"machine":"SN-10","removed":null,"installed":"D1","donor":"SN-9"`)
    for serial in ["SN-9", "SN-10"] { expect history_of(people.ann, serial) == "[{whole}]" }
  })
}

test "an owner reads a history in pages, newest first, after a restart" with scenarios {
  with_server(() => {
    people = workshop.set_up()
    swaps = [`{"removed":"D1"}`, `{"installed":"D2"}`, `{"installed":"D1"}`]
    recorded = swaps.map(swap => people.swap("SN-9", swap).body)
    kill()
    start([])

    first = people.ann.get("/machines/SN-9/swaps?limit=2")
    expect first.json_at("swaps") == "[{recorded[2]},{recorded[1]}]"
    last = people.ann.get("/machines/SN-9/swaps?limit=2&from={first.text_at("next")}")
    expect last.json_at("swaps") == "[{recorded[0]}]" and last.json_at("next") == "null"
  })
}

test "only the owner and staff read a history, and an owner can't add to it" with scenarios {
  with_server(() => {
    people = workshop.set_up()
    recorded = people.swap("SN-9", `{"removed":"D1"}`)
    for serial in ["SN-9", "SN-12", "SN-99"] {
      reply = people.bo.get("/machines/{serial}/swaps")
      expect reply.status() == 404
        and reply.body == people.bo.get("/machines/{serial}/remedies").body
    }

    expect anonymous().get("/machines/SN-9/swaps").status() == 401
    expect people.ann.post("/machines/SN-9/swaps", `{"installed":"D1"}`).status() == 403
    expect history_of(people.engineer, "SN-9") == "[{recorded.body}]"
    expect history_of(people.engineer, "SN-12") == "[]"
    expect people.engineer.get("/machines/SN-99/swaps").status() == 404
  })
}

test "a history stays with a machine that's sold" with scenarios {
  with_server(() => {
    people = workshop.set_up()
    recorded = people.swap("SN-9", `{"removed":"D1"}`)
    people.sell("SN-9", "bo")
    expect history_of(people.bo, "SN-9") == "[{recorded.body}]"
    expect people.ann.get("/machines/SN-9/swaps").status() == 404
  })
}

test "a customer reads only their side of a swap, unless they own both machines" with scenarios {
  with_server(() => {
    people = workshop.set_up()
    spare = people.swap("SN-11", `{"installed":"D2"}`).body
    recorded = people.swap("SN-11", `{"removed":"D2","installed":"D1","donor":"SN-9"}`)
    given = entry(recorded, `"machine":"SN-9","removed":"D1","installed":null,"donor":null`)
    received = entry(recorded, `"machine":"SN-11","removed":"D2","installed":"D1","donor":null`)
    expect history_of(people.ann, "SN-9") == "[{given}]"
    expect history_of(people.bo, "SN-11") == "[{received},{spare}]"
    for staff in [people.shop, people.engineer, people.registrar, logged_in("boss")] {
      expect history_of(staff, "SN-9") == "[{recorded.body}]"
      expect history_of(staff, "SN-11") == "[{recorded.body},{spare}]"
    }

    // If a machine with no owner were shown, Ann could tell when it's sold.
    people.change("SN-11", `{"owner":null}`)
    expect history_of(people.ann, "SN-9") == "[{given}]"

    people.sell("SN-11", "ann")
    expect history_of(people.ann, "SN-9") == "[{recorded.body}]"

    people.change("SN-9", `{"owner":null}`)
    expect history_of(people.ann, "SN-11") == "[{received},{spare}]"
  })
}

test "a swap between two pages shifts nothing, and a `from` that isn't a `next` starts again"
    with scenarios {
  with_server(() => {
    people = workshop.set_up()
    for swap in [`{"installed":"D2"}`, `{"removed":"D2"}`] { people.swap("SN-10", swap) }
    oldest = people.swap("SN-9", `{"removed":"D1"}`)
    people.swap("SN-9", `{"removed":"D3"}`)

    for (reader, part) in [(people.ann, "D1"), (people.engineer, "D3")] {
      size = reader.get("/machines/SN-9/swaps").int_at("swaps.size")
      next = reader.get("/machines/SN-9/swaps?limit={size - 1}").text_at("next")
      people.swap("SN-9", `{"installed":"@"}`.replace("@", part))
      last = reader.get("/machines/sn-9/swaps?limit=1&from={next}")
      expect last.json_at("swaps") == "[{oldest.body}]" and last.json_at("next") == "null"

      first = reader.get("/machines/SN-9/swaps?limit=1").body
      of_another = reader.get("/machines/SN-10/swaps?limit=1").text_at("next")
      for from in [
        "",
        "x",
        "1",
        of_another,
        "SN-9.",
        "SN-9.0",
        "SN-9.99",
        "SN-9.{Int.min_value()}",
      ] {
        expect reader.get("/machines/SN-9/swaps?limit=1&from={from}").body == first
      }

      for limit in [0, 201] {
        expect reader.get("/machines/SN-9/swaps?limit={limit}").status() == 400
      }
    }
  })
}

test "an owner's `next` and a shop's each start the other's history again" with scenarios {
  with_server(() => {
    people = People()
    people.register("SN-9", "ARIA", "ann", [
      ("P1", "FAN", "B1"),
      ("P2", "FAN", "B1"),
      ("P3", "FAN", "B1"),
    ])
    for part in ["P1", "P2", "P3"] { people.swap("SN-9", `{"removed":"@"}`.replace("@", part)) }

    path = "/machines/SN-9/swaps?limit=1"
    for (reader, other) in [(people.ann, people.shop), (people.shop, people.ann)] {
      first = reader.get(path)
      expect first.text_at("swaps.0.removed") == "P3"

      second = "{path}&from={first.text_at("next")}"
      expect reader.get(second).text_at("swaps.0.removed") == "P2"
      expect other.get(second).text_at("swaps.0.removed") == "P3"
    }
  })
}

test "an owner who reads while two shops swap parts gets each earlier swap once" with scenarios {
  with_server(() => {
    people = workshop.set_up()
    shops = [people.shop, hire("sue", "shop")]
    for part in ["D1", "D3"] { people.swap("SN-9", `{"removed":"@"}`.replace("@", part)) }
    read_meanwhile = simulate(only: [], () => tasks.map_index(3, i => {
      if i == 2 { return entries(people.ann, "SN-9") }
      expect shops[i].post("/machines/SN-9/swaps", `{"installed":"D#"}`.replace("#", "{i + 1}"))
          .status()
        == 201
      List<Text>()
    }))[2]

    whole = entries(people.engineer, "SN-9")
    expect whole.size == 4 and entries(people.ann, "SN-9") == whole
    expect read_meanwhile.size >= 2 and read_meanwhile == whole.last_items(read_meanwhile.size)
  })
}

// Each swap of a history as its JSON, from pages of one.
fn entries(reader: TestClient, serial: Str) -> List<Text> {
  items_of<json.RawJson>(reader, "/machines/{serial}/swaps?limit=1", "swaps")
    .map(swap => json.encode(swap))
}
