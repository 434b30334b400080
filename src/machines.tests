import server/scenarios { kill, start }
import ./scenes { hire, sign_up, with_server }

test "a registrar registers a machine once, and it survives a crash" with scenarios {
  with_server(() => {
    rita = hire("rita", "registrar")
    for other in [sign_up("ann"), hire("sam", "shop")] {
      expect other.post("/machines", `{"serial":"sn-1","model":"aria"}`).status() == 403
    }

    expect rita.post("/machines", `{"serial":"x1-1","model":"aria"}`).status() == 400
    expect rita.post("/machines", `{"serial":"sn-1","model":"aria"}`).text_at("serial") == "SN-1"

    kill()
    start([])
    expect rita.post("/machines", `{"serial":"SN-1","model":"brio"}`).status() == 409
  })
}

test "a machine is seen by its present owner and by staff" with scenarios {
  with_server(() => {
    (rita, sam) = (hire("rita", "registrar"), hire("sam", "shop"))
    (ann, bo) = (sign_up("ann"), sign_up("bo"))
    expect rita.post("/machines", `{"serial":"SN-1","model":"ARIA","owner":"cy"}`).status() == 400
    expect rita.post("/machines", `{"serial":"SN-1","model":"ARIA","owner":"ann"}`).status() == 201
    expect [ann, bo, sam].map(who => who.get("/machines/sn-1").status()) == [200, 404, 200]
    expect sam.get("/machines/SN-1/owner").status() == 403

    expect rita.patch("/machines/SN-1", `{"owner":"bo"}`).text_at("model") == "ARIA"
    expect rita.patch("/machines/SN-1", `{"model":"BRIO"}`).status() == 200
    expect rita.get("/machines/SN-1/owner").text_at("owner") == "bo"
    expect bo.get("/my/machines").text_at("machines.0.model") == "BRIO"
    expect ann.get("/my/machines").int_at("machines.size") == 0
    expect ann.get("/machines/SN-1").status() == 404

    expect rita.patch("/machines/SN-1", `{"owner":null}`).status() == 200
    expect bo.get("/machines/SN-1").status() == 404
  })
}

test "whoever takes a departed member's name doesn't get their machines" with scenarios {
  with_server(() => {
    (rita, ann) = (hire("rita", "registrar"), sign_up("ann"))
    expect rita.post("/machines", `{"serial":"SN-1","model":"ARIA","owner":"ann"}`).status() == 201
    expect ann.delete("/me").status() == 204
    expect sign_up("ann").get("/machines/SN-1").status() == 404
    expect rita.get("/machines/SN-1/owner").json_at("owner") == "null"
  })
}
