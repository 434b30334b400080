// These tests run the real server on a simulated network, disk and clock.
import server/scenarios { TestClient, anonymous, as_user, day, kill, start, wait }

fn with_server(scene: fn()) {
  scenarios.run(main, settings: ["ADMIN_NAME=boss", "ADMIN_PASSWORD=boss password"], scene)
}

fn sign_up(name: Str) -> TestClient {
  as_user(name).with_login(anonymous().post("/join", "name={name}&password={name}+password", :form))
}

fn log_in(name: Str) -> TestClient {
  as_user(name)
    .with_login(anonymous().post("/login", "name={name}&password={name}+password", :form))
}

test "staff register a machine once, and it survives a crash" with scenarios {
  with_server(() => {
    (boss, ann) = (log_in("boss"), sign_up("ann"))
    expect ann.post("/machines", `{"serial":"sn-1","model":"aria"}`).status() == 403
    expect boss.post("/machines", `{"serial":"x1-1","model":"aria"}`).status() == 400
    expect boss.post("/machines", `{"serial":"sn-1","model":"aria"}`).text_at("serial") == "SN-1"

    kill()
    start([])
    expect boss.post("/machines", `{"serial":"SN-1","model":"brio"}`).status() == 409
  })
}

test "an old session needs the password to delete the account" with scenarios {
  with_server(() => {
    ann = sign_up("ann")
    wait(day)
    expect ann.delete("/me").status() == 403
    expect ann.call("DELETE", "/me", `{"password":"ann password"}`).status() == 204
  })
}
