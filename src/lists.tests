// Reads a list to its end, as a client does.
import json { Json }
import server/scenarios { TestClient }

// The items on each page, which are in its field `field`. `path` has to have a query.
pub fn pages_of<T: Json + Owned>(client: TestClient, path: Str, field: Str) -> List<List<T>> {
  var pages = List<List<T>>(), from = ""
  loop {
    reply = client.get("{path}&from={from}")
    expect reply.status() == 200
    pages.push(json.decode<List<T>>(reply.json_at(field)))
    if reply.json_at("next") == "null" { return pages }
    from = reply.text_at("next")
  }
}

pub fn items_of<T: Json + Copy + Owned>(client: TestClient, path: Str, field: Str) -> List<T> {
  pages_of<T>(client, path, field).join([])
}

data Affected { serial: Text }
pub data Listed is Json { number: Int, machines: List<Affected> }

// Each bulletin that's listed, as its number and its machines. The pages are small, so that every
// test also reads across them.
pub fn shown(client: TestClient, path: Str = "/my/bulletins") -> List<Text> {
  items_of<Listed>(client, "{path}?limit=2", "bulletins")
    .map(listed => "{listed.number}: {listed.machines.map(machine => machine.serial).join(" ")}")
}

// The bulletins' numbers on each page of the client's own list.
pub fn numbers_by_page(client: TestClient, limit: Int) -> List<List<Int>> {
  pages_of<Listed>(client, "/my/bulletins?limit={limit}", "bulletins")
    .map(page => page.map(listed => listed.number))
}
