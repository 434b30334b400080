import server/scenarios
import ./scenes { hire, sign_up, with_server }

const machine =
  `{"serial":"SN-1","model":"ARIA","owner":"ann","parts":[{"id":"P1","kind":"FAN","batch":"B1"}]}`

test "a machine is registered with its parts, which a registrar can correct" with scenarios {
  with_server(() => {
    (rita, sam, ann) = (hire("rita", "registrar"), hire("sam", "shop"), sign_up("ann"))
    expect rita.post("/machines", machine).status() == 201
    expect sam.get("/parts/p1").text_at("machine") == "SN-1"
    expect ann.get("/parts/P1").status() == 403

    expect sam.put("/parts/P1", `{"kind":"FAN","batch":"B2"}`).status() == 403
    expect rita.put("/parts/P1", `{"kind":"FAN","batch":"B2"}`).status() == 200
    expect ann.get("/machines/SN-1").json_at("parts") == `[{"id":"P1","kind":"FAN","batch":"B2"}]`
  })
}

test "a part is registered once, and a machine that repeats it isn't saved" with scenarios {
  with_server(() => {
    (rita, sam, _) = (hire("rita", "registrar"), hire("sam", "shop"), sign_up("ann"))
    spare = `{"id":"P1","kind":"FAN","batch":"B1"}`
    expect hire("eve", "engineer").post("/parts", spare).status() == 403
    expect sam.post("/parts", spare).json_at("machine") == "null"
    expect rita.post("/parts", spare).status() == 409
    expect rita.post("/machines", machine).status() == 409
    expect rita.get("/machines/SN-1").status() == 404
  })
}
