import server/scenarios { day, wait }
import ./scenes { hire, logged_in, sign_up, with_server }

test "only an admin gives out roles, and never their own" with scenarios {
  with_server(() => {
    (boss, ann, rita) = (logged_in("boss"), sign_up("ann"), hire("rita", "registrar"))
    expect ann.put("/members/ann/role", `{"role":"shop"}`).status() == 403
    expect rita.put("/members/ann/role", `{"role":"shop"}`).status() == 403
    expect boss.put("/members/ann/role", `{"role":"admin"}`).status() == 400
    expect boss.put("/members/boss/role", `{"role":"shop"}`).status() == 403
    expect boss.put("/members/nobody/role", `{"role":"shop"}`).status() == 404
  })
}

test "a dismissal takes effect at once" with scenarios {
  with_server(() => {
    rita = hire("rita", "registrar")
    expect logged_in("boss").put("/members/rita/role", `{"role":"customer"}`).status() == 204
    expect rita.post("/machines", `{"serial":"sn-1","model":"aria"}`).status() == 403
  })
}

test "an old session needs the password to delete the account" with scenarios {
  with_server(() => {
    ann = sign_up("ann")
    wait(day)
    expect ann.delete("/me").status() == 403
    expect ann.call("DELETE", "/me", `{"password":"ann password"}`).status() == 204
  })
}
