import tasks
import server/scenarios { TestClient }
import ./scenes { hire, with_server }

// Registers SN-1 with the part P1, SN-2 with P2, and the spare P3. Returns a shop.
fn set_up() -> TestClient {
  (rita, sam) = (hire("rita", "registrar"), hire("sam", "shop"))
  machine = `{"serial":"SN-#","model":"ARIA","parts":[{"id":"P#","kind":"FAN","batch":"B#"}]}`
  for n in ["1", "2"] {
    expect rita.post("/machines", machine.replace("#", n)).status() == 201
  }

  expect sam.post("/parts", `{"id":"P3","kind":"FAN","batch":"B3"}`).status() == 201
  sam
}

fn places(shop: TestClient) -> List<Text> {
  ["P1", "P2", "P3"].map(id => shop.get("/parts/{id}").json_at("machine").replace(`"`, ""))
}

test "a swap moves a part out of its donor, and is in both machines' history" with scenarios {
  with_server(() => {
    sam = set_up()
    swap = `{"removed":"P2","installed":"P1","donor":"SN-1"}`
    expect hire("eve", "engineer").post("/machines/SN-2/swaps", swap).status() == 403
    expect sam.post("/machines/SN-9/swaps", swap).status() == 404
    expect sam.post("/machines/SN-2/swaps", swap).status() == 201
    expect places(sam) == ["SN-2", "null", "null"]

    expect sam.post("/machines/SN-1/swaps", `{"installed":"P2"}`).status() == 201
    expect places(sam) == ["SN-2", "SN-1", "null"]
    history = sam.get("/machines/SN-1/swaps")
    expect history.text_at("swaps.0.installed") == "P2"
      and history.text_at("swaps.1.donor") == "SN-1"
    expect sam.get("/machines/SN-2/swaps").int_at("swaps.size") == 1
  })
}

test "a swap that doesn't match the records changes nothing" with scenarios {
  with_server(() => {
    sam = set_up()
    for (swap, status) in [
      (`{}`, 400),
      (`{"removed":"P1","installed":"p1"}`, 400),
      (`{"removed":"P1","donor":"SN-2"}`, 400),
      (`{"installed":"P1","donor":"SN-1"}`, 400),
      (`{"removed":"P2"}`, 409),
      (`{"removed":"P1","installed":"P2"}`, 409),
      (`{"removed":"P1","installed":"P3","donor":"SN-2"}`, 409),
      (`{"removed":"P1","installed":"P9"}`, 409),
    ] {
      expect sam.post("/machines/SN-1/swaps", swap).status() == status
    }

    expect places(sam) == ["SN-1", "SN-2", "null"]
    expect sam.get("/machines/SN-1/swaps").int_at("swaps.size") == 0
  })
}

test "when two shops install the same spare at once, only one succeeds" with scenarios {
  with_server(() => {
    shops = [set_up(), hire("sue", "shop")]
    statuses = simulate(only: [], () => tasks.map_index(2, i => {
      shops[i].post("/machines/SN-{i + 1}/swaps", `{"installed":"P3"}`).status()
    }))

    expect statuses.has(201) and statuses.has(409)
    expect places(shops[0])[2] == if statuses[0] == 201 { "SN-1" } else { "SN-2" }
  })
}

test "whatever fails, a swap is saved whole or not at all, and a retry saves it once"
    with scenarios {
  with_server(() => {
    sam = set_up()
    keyed = sam.with_header("idempotency-key", "k")
    swap = `{"removed":"P2","installed":"P1","donor":"SN-1"}`
    reply = simulate(() => keyed.post("/machines/SN-2/swaps", swap))

    is_saved = sam.get("/machines/SN-2/swaps").int_at("swaps.size") == 1
    expect is_saved or reply.end is not :status(201)
    expect places(sam) == if is_saved { ["SN-2", "null", "null"] } else { ["SN-1", "SN-2", "null"] }

    expect keyed.post("/machines/SN-2/swaps", swap).status() == 201
    expect sam.get("/machines/SN-2/swaps").int_at("swaps.size") == 1
  })
}
