// The people in a scene, and what its staff can do. Each of those steps expects to succeed, so a
// test of a refusal makes the call itself.
import json { Json }
import server/scenarios { Reply, TestClient }
import ./scenes { draft, hire, sign_up }

pub data People {
  ann: TestClient,
  bo: TestClient,
  engineer: TestClient,
  shop: TestClient,
  registrar: TestClient,
}

// Ann and Bo are customers. Nothing has been registered or published yet.
pub fn People.new() -> People {
  People {
    ann: sign_up("ann"),
    bo: sign_up("bo"),
    engineer: hire("eve", "engineer"),
    shop: hire("sam", "shop"),
    registrar: hire("rita", "registrar"),
  }
}

data NewPart is Json { id: Str, kind: Str, batch: Str }
data NewMachine is Json { serial: Str, model: Str, owner: Str?, parts: List<NewPart> }

// Each part is its id, its kind and its batch.
pub fn People.register(
  self,
  serial: Str,
  model: Str,
  owner: Str? = none,
  parts: [(Str, Str, Str)] = [],
) {
  listed = parts.map(((id, kind, batch)) => NewPart { id, kind, batch })
  machine = json.encode(NewMachine { serial, model, owner, parts: listed })
  expect @registrar.post("/machines", machine).status() == 201
}

pub fn People.change(self, serial: Str, changes: Str) {
  expect @registrar.patch("/machines/{serial}", changes).status() == 200
}

pub fn People.sell(self, serial: Str, owner: Str) {
  @change(serial, json.object().put("owner", owner).finish())
}

pub fn People.add_spare(self, id: Str, kind: Str, batch: Str) {
  expect @shop.post("/parts", json.encode(NewPart { id, kind, batch })).status() == 201
}

pub fn People.correct_part(self, id: Str, kind: Str, batch: Str) {
  correction = json.object().put("kind", kind).put("batch", batch).finish()
  expect @registrar.put("/parts/{id}", correction).status() == 200
}

pub fn People.publish(self, targets: Str, replaces: [Int] = []) {
  expect @engineer.post("/bulletins", draft(targets, replaces)).status() == 201
}

pub fn People.withdraw(self, number: Int) {
  expect @engineer.post("/bulletins/{number}/withdraw", "").status() == 200
}

pub fn People.swap(self, serial: Str, swap: Str) -> ignorable Reply {
  reply = @shop.post("/machines/{serial}/swaps", swap)
  expect reply.status() == 201
  reply
}

pub fn try_record(client: TestClient, bulletin: Int, serial: Str) -> Reply {
  client.post("/machines/{serial}/remedies", json.object().put("bulletin", bulletin).finish())
}

pub fn People.record(self, bulletin: Int, serial: Str) -> ignorable Reply {
  reply = try_record(@shop, bulletin, serial)
  expect reply.status() == 201
  reply
}

pub fn People.undo(self, serial: Str, number: Int) {
  expect @shop.post("/machines/{serial}/remedies/{number}/undo", "").status() == 200
}
