// What the scripts share, to run the built server and sign in to it.
import exec
import json { Json }
import settings
import web

data Login is Json { name: Text, password: Text = "a long password" }
data Session is Json { token: Text }

// Starts the server, and waits until it says that it's ready.
pub fn start() -> exec.Child {
  program = settings.program("PROGRAM") else panic("PROGRAM isn't set")
  options = exec.Start {
    output: :pipe,
    settings: [
      exec.EnvVar { name: "ADMIN_NAME", value: "boss" },
      exec.EnvVar { name: "ADMIN_PASSWORD", value: "a long password" },
    ],
    overrides: exec.any_environment(),
  }

  :started(server) = exec.start(program, options) else panic("the server didn't start")
  if Exec.stream(server, :output)?.next() is none { panic("the server didn't start") }
  server
}

pub fn enter(path: Url, name: Str) -> web.Client {
  url = settings.url("URL") else panic("URL isn't set")
  var client = web.Client { site: web.site(url), timeout: 60s }
  session = client.post_json<Session>(path, json.encode(Login { name }))
  client.auth = web.bearer_from_secret(copy session.token, url)
  client
}

pub fn hire(role: Str) -> web.Client {
  client = enter("/join", role)
  body = json.object().put("role", role).finish()
  _ = enter("/login", "boss")
    .request("/members/{role}/role", web.Request { method: "PUT", body: :json(body) })
  client
}

pub fn publish(engineer: web.Client, targets: [Text], replaces: [Int] = []) {
  bulletin = `{"title":"Noise","fault":"It rattles.","remedy":"Fix it.","targets":[@],"replaces":#}`
    .replace("#", json.encode(replaces))
    .replace("@", targets.join(","))
  _ = engineer.post("/bulletins", :json(bulletin))
}

pub fn record_remedy(shop: web.Client, serial: Str, bulletin: Int) {
  remedy = json.object().put("bulletin", bulletin).finish()
  _ = shop.post("/machines/{serial}/remedies", :json(remedy))
}

data Listed { status: Text }
data Page is Json { machines: List<Listed>, next: Text? }
data Progress is Json { open: Int, done: Int }

// A campaign's counts of open and done machines, from its progress.
pub fn progress(staff: web.Client, number: Int) -> (Int, Int) {
  counts = json.decode<Progress>(staff.request("/bulletins/{number}/progress", web.Request {}).body)
  (counts.open, counts.done)
}

// The same, from all the pages of its list.
pub fn count_listed(staff: web.Client, number: Int, limit: Int) -> (Int, Int) {
  var open = 0, done = 0, cursor = ""
  loop {
    path: Url = "/bulletins/{number}/machines?limit={limit}&from={cursor}"
    page = json.decode<Page>(staff.request(path, web.Request { max_body: 1 << 30 }).body)
    open += page.machines.count(machine => machine.status == "open")
    done += page.machines.count(machine => machine.status == "done")
    cursor = page.next else return (open, done)
  }
}
