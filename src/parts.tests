import server/scenarios
import ./lists { shown }
import ./scenes { draft, hire, sign_up, with_server }

const machine =
  `{"serial":"SN-1","model":"ARIA","owner":"ann","parts":[{"id":"P1","kind":"FAN","batch":"B1"}]}`

test "a machine is registered with its parts, which a registrar can correct" with scenarios {
  with_server(() => {
    (rita, sam, ann) = (hire("rita", "registrar"), hire("sam", "shop"), sign_up("ann"))
    expect rita.post("/machines", machine).status() == 201
    expect sam.get("/parts/p1").text_at("machine") == "SN-1"
    expect ann.get("/parts/P1").status() == 403

    expect sam.put("/parts/P1", `{"kind":"FAN","batch":"B2"}`).status() == 403
    expect rita.put("/parts/P1", `{"kind":"FAN","batch":"B2"}`).status() == 200
    expect ann.get("/machines/SN-1").json_at("parts") == `[{"id":"P1","kind":"FAN","batch":"B2"}]`
  })
}

test "a part is registered once, and a machine that repeats it isn't saved" with scenarios {
  with_server(() => {
    (rita, sam, _) = (hire("rita", "registrar"), hire("sam", "shop"), sign_up("ann"))
    spare = `{"id":"P1","kind":"FAN","batch":"B1"}`
    expect hire("eve", "engineer").post("/parts", spare).status() == 403
    expect sam.post("/parts", spare).json_at("machine") == "null"
    expect rita.post("/parts", spare).status() == 409
    expect rita.post("/machines", machine).status() == 409
    expect rita.get("/machines/SN-1").status() == 404
  })
}

fn machine_with(parts: [Str]) -> Text {
  `{"serial":"SN-1","model":"ARIA","owner":"ann","parts":[@]}`.replace("@", parts.join(","))
}

test "each part that a machine is registered with brings its bulletin at once" with scenarios {
  with_server(() => {
    (rita, eve, ann) = (hire("rita", "registrar"), hire("eve", "engineer"), sign_up("ann"))
    for (kind, batch) in [("FAN", "B1"), ("FAN", "B2"), ("DISK", "B1"), ("DISK", "B2")] {
      targets = `[{"part":{"kind":"@","batch":"#"}}]`.replace("@", kind).replace("#", batch)
      expect eve.post("/bulletins", draft(targets)).status() == 201
    }

    parts = [
      `{"id":"P1","kind":"FAN","batch":"B1"}`,
      `{"id":"P2","kind":"DISK","batch":"B2"}`,
      `{"id":"P3","kind":"FAN","batch":"B2"}`,
    ]

    expect rita.post("/machines", machine_with(parts)).status() == 201
    expect ann.get("/machines/SN-1").json_at("parts") == "[{parts.join(",")}]"
    expect shown(ann) == ["4: SN-1", "2: SN-1", "1: SN-1"]
  })
}

test "a machine that lists one id twice isn't saved, and nor are its parts" with scenarios {
  with_server(() => {
    (rita, _) = (hire("rita", "registrar"), sign_up("ann"))
    parts = [`{"id":"P1","kind":"FAN","batch":"B1"}`, `{"id":"p1","kind":"DISK","batch":"B2"}`]
    expect rita.post("/machines", machine_with(parts)).status() == 409
    expect rita.get("/machines/SN-1").status() == 404
    expect rita.get("/parts/P1").status() == 404
  })
}

test "a part's id can't be . or .., which no path can name" with scenarios {
  with_server(() => {
    (rita, _) = (hire("rita", "registrar"), sign_up("ann"))
    for id in [".", ".."] {
      part = `{"id":"@","kind":"FAN","batch":"B1"}`.replace("@", id)
      for reply in [rita.post("/parts", part), rita.post("/machines", machine_with([part]))] {
        expect reply.status() == 400 and reply.text_at("message").contains(". or ..")
      }
    }
  })
}

// Every label of one to three characters, with one character from each class that a label may have.
fn short_labels() -> List<Text> {
  one: List<Text> = ["A", "1", "-", "_", "."]
  two = one.flat_map(first => one.map(last => first + last))
  one + two + two.flat_map(start => one.map(last => start + last))
}

test "whatever is registered can be looked up and corrected by its label" with scenarios {
  with_server(() => {
    rita = hire("rita", "registrar")
    for label in short_labels() {
      part = `{"id":"@","kind":"FAN","batch":"B1"}`.replace("@", label)
      is_registered = rita.post("/parts", part).status() == 201
      expect (rita.get("/parts/{label}").status() == 200) == is_registered
      expect (rita.put("/parts/{label}", `{"kind":"FAN","batch":"B2"}`).status() == 200)
        == is_registered
      expect is_registered or label.bytes.all(byte => byte == '.')

      if rita.post("/machines", `{"serial":"@","model":"ARIA"}`.replace("@", label)).status()
          == 201 {
        expect rita.patch("/machines/{label}", `{"model":"BRIO"}`).text_at("serial") == label
      }
    }
  })
}
