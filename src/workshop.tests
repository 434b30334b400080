// The scene that the tests of remedies, campaigns and histories start from.
import json
import server/scenarios { Reply, TestClient }
import ./scenes { draft, hire, sign_up }

pub data People {
  ann: TestClient,
  bo: TestClient,
  engineer: TestClient,
  shop: TestClient,
  registrar: TestClient,
}

pub const aria = `[{"model":"ARIA"}]`

// Ann owns the ARIAs SN-9 and SN-10, Bo the BRIO SN-11, and nobody the ARIA SN-12. SN-9 has the
// disks D1, from batch B7, and D3, from B8. D2 is a spare disk from B7. Bulletin 1 is aimed at the
// model ARIA, and bulletin 2 at the disks from B7.
pub fn set_up() -> People {
  people = People {
    ann: sign_up("ann"),
    bo: sign_up("bo"),
    engineer: hire("eve", "engineer"),
    shop: hire("sam", "shop"),
    registrar: hire("rita", "registrar"),
  }

  disks = `[{"id":"D1","kind":"DISK","batch":"B7"},{"id":"D3","kind":"DISK","batch":"B8"}]`
  people.register(`{"serial":"SN-9","model":"ARIA","owner":"ann","parts":@}`.replace("@", disks))
  people.register(`{"serial":"SN-10","model":"ARIA","owner":"ann"}`)
  people.register(`{"serial":"SN-11","model":"BRIO","owner":"bo"}`)
  people.register(`{"serial":"SN-12","model":"ARIA"}`)
  expect people.shop.post("/parts", `{"id":"D2","kind":"DISK","batch":"B7"}`).status() == 201
  people.publish(aria)
  people.publish(`[{"part":{"kind":"DISK","batch":"B7"}}]`)
  people
}

pub fn People.register(self, machine: Str) {
  expect @registrar.post("/machines", machine).status() == 201
}

pub fn People.change(self, serial: Str, changes: Str) {
  expect @registrar.patch("/machines/{serial}", changes).status() == 200
}

pub fn People.publish(self, targets: Str, replaces: [Int] = []) {
  expect @engineer.post("/bulletins", draft(targets, replaces)).status() == 201
}

pub fn People.withdraw(self, number: Int) {
  expect @engineer.post("/bulletins/{number}/withdraw", "").status() == 200
}

pub fn People.swap(self, serial: Str, swap: Str) -> ignorable Reply {
  reply = @shop.post("/machines/{serial}/swaps", swap)
  expect reply.status() == 201
  reply
}

pub fn try_record(client: TestClient, bulletin: Int, serial: Str) -> Reply {
  client.post("/machines/{serial}/remedies", json.object().put("bulletin", bulletin).finish())
}

pub fn People.record(self, bulletin: Int, serial: Str) -> ignorable Reply {
  reply = try_record(@shop, bulletin, serial)
  expect reply.status() == 201
  reply
}

pub fn People.undo(self, serial: Str, number: Int) {
  expect @shop.post("/machines/{serial}/remedies/{number}/undo", "").status() == 200
}
