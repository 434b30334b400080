import json
import server/rules
import server/scenarios { anonymous, as_user, day, Reply, start, TestClient, wait }
import ./main
import ./samples
import ./scenes { admin_settings, hire, logged_in, sign_up, with_server }

test "only an admin gives out roles, and never their own" with scenarios {
  with_server(() => {
    (boss, ann, rita) = (logged_in("boss"), sign_up("ann"), hire("rita", "registrar"))
    expect ann.put("/members/ann/role", `{"role":"shop"}`).status() == 403
    expect rita.put("/members/ann/role", `{"role":"shop"}`).status() == 403
    expect boss.put("/members/ann/role", `{"role":"admin"}`).status() == 400
    expect boss.put("/members/boss/role", `{"role":"shop"}`).status() == 403
    expect boss.put("/members/nobody/role", `{"role":"shop"}`).status() == 404
  })
}

test "a dismissal takes effect at once" with scenarios {
  with_server(() => {
    rita = hire("rita", "registrar")
    expect logged_in("boss").put("/members/rita/role", `{"role":"customer"}`).status() == 204
    expect rita.post("/machines", `{"serial":"sn-1","model":"aria"}`).status() == 403
  })
}

test "an old session needs the password to delete the account" with scenarios {
  with_server(() => {
    ann = sign_up("ann")
    wait(day)
    expect ann.delete("/me").status() == 403
    expect ann.call("DELETE", "/me", `{"password":"ann password"}`).status() == 204
  })
}

test "a removed member's machines have no owner, and other members keep theirs" {
  var state = State {}, tx = saved_state.fake_tx("ann", Moment.epoch())
  for (label, owner) in [("SN-1", "ann"), ("SN-2", "bo")] {
    state.machines.put(samples.serial(label), Machine { model: samples.code("ARIA"), owner })
  }

  remove_member(edit state, edit tx, "ann")
  expect state.machines.all().values().map(machine => machine.owner else "") == ["", "bo"]
}

test "the last admin may leave, and only a new name brings another" with scenarios {
  with_server(() => {
    ann = sign_up("ann")
    expect logged_in("boss").delete("/me").status() == 204

    start([])
    expect anonymous().post("/login", "name=boss&password=boss+password", :form).status() == 401

    start(["ADMIN_NAME=chief", "ADMIN_PASSWORD=chief password"])
    expect logged_in("chief").put("/members/ann/role", `{"role":"shop"}`).status() == 204
    expect ann.get("/bulletins").status() == 200
  })
}

// `path` is /join or /login.
fn enter(path: Str, name: Str) -> Reply {
  anonymous()
    .post(path, json.object().put("name", name).put("password", "a long password").finish())
}

// Expects that staff can find the member who has just joined under this name.
fn expect_found(boss: TestClient, registrar: TestClient, name: Str, joined: Reply, serial: Str) {
  member = as_user("member").with_login(joined)
  machine = json.object().put("serial", serial).put("model", "ARIA").put("owner", name)
  expect registrar.post("/machines", machine.finish()).status() == 201
  expect member.get("/my/machines").text_at("machines.0.serial") == serial

  role = "/members/{name.percent_encode()}/role"
  expect boss.put(role, `{"role":"shop"}`).status() == 204
  expect member.get("/bulletins").status() == 200
}

test "nobody can join under a name that has an @" with scenarios {
  with_server(() => {
    for name in ["ann@example.com", "ed@home", "Smith @ Sons", "dee@", "@dee"] {
      refusal = enter("/join", name)
      expect refusal.status() == 400 and refusal.text_at("error") == "bad_name"
      expect refusal.text_at("message").contains("@")
      expect enter("/login", name).status() == 401
    }
  })
}

test "a name may have spaces, accents and other marks" with scenarios {
  with_server(() => {
    (boss, registrar) = (logged_in("boss"), hire("rita", "registrar"))
    for at, name in ["Ann Lee", "o'neil", "a?b", "Zoë"] {
      expect_found(boss, registrar, name, enter("/join", name), "SN-{at}")
    }
  })
}

test "a name that looks like another is a different member's" with scenarios {
  with_server(() => {
    (boss, registrar) = (logged_in("boss"), hire("rita", "registrar"))

    // The second begins with a Cyrillic letter.
    for at, name in ["ann", "\u{430}nn"] {
      expect_found(boss, registrar, name, enter("/join", name), "SN-{at}")
    }
  })
}

// Letters, and what may mean something in an address, a path or JSON, or may be folded or trimmed.
const name_pieces = "a|É|ß|İ|7|e\u{301}|🔥|@|＠|x.com|.| |\u{a0}|\u{200b}|/|\\|%|%2F|+|?|#|;|:|*|\""

test "whoever can join under a name can be given a machine and a role by it" with scenarios {
  pieces = name_pieces.split('|').list()
  first = each(pieces)
  with_server(() => {
    (boss, registrar) = (logged_in("boss"), hire("rita", "registrar"))
    names = ["{first}", "{first}z".repeat(32)]
      + pieces.flat_map(next => ["{first}{next}", "z{first}{next}z"])
    for at, name in names {
      joined = enter("/join", name)
      if joined.status() == 200 {
        expect_found(boss, registrar, name, joined, "SN-{at}")
      } else {
        expect (joined.status(), joined.text_at("error")) is (400, "bad_name") | (409, "taken")
      }
    }
  })
}

// These joined when a name could have an @.
fn add_older_members() {
  with saved_state.Store = database.open() {
    password = members.hash_password("a long password", database)
    database.change(rules.no_caller(), (_, tx) => {
      for name in ["ed@home", "@dee"] { _ = members.add_account(edit tx, name, password, database) }
    })

    database.close()
  }
}

fn main_with_older_members() -> u8 {
  add_older_members() catch _ { return 1 }
  main.main()
}

test "those who already have an @ in their name can still log in, own machines and leave"
    with scenarios {
  scenarios.run(main_with_older_members, settings: admin_settings, () => {
    sale = `{"serial":"SN-9","model":"ARIA","owner":"@dee"}`
    expect hire("rita", "registrar").post("/machines", sale).status() == 201
    dee = as_user("dee").with_login(enter("/login", "@dee"))
    expect dee.get("/my/machines").text_at("machines.0.serial") == "SN-9"
    expect as_user("ed").with_login(enter("/login", "ed@home")).delete("/me").status() == 204
  })
}
