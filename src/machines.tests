import server/scenarios { kill, start }
import ./scenes { hire, sign_up, with_server }

test "a registrar registers a machine once, and it survives a crash" with scenarios {
  with_server(() => {
    rita = hire("rita", "registrar")
    for other in [sign_up("ann"), hire("sam", "shop")] {
      expect other.post("/machines", `{"serial":"sn-1","model":"aria"}`).status() == 403
    }

    expect rita.post("/machines", `{"serial":"x1-1","model":"aria"}`).status() == 400
    expect rita.post("/machines", `{"serial":"sn-1","model":"aria"}`).text_at("serial") == "SN-1"

    kill()
    start([])
    expect rita.post("/machines", `{"serial":"SN-1","model":"brio"}`).status() == 409
  })
}
