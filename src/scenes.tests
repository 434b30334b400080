// What the scenario tests share. They run the real server on a simulated network, disk and clock.
import json
import server/scenarios { TestClient, anonymous, as_user, kill, main_host, start }
import ./main

pub const admin_settings: [Str] = ["ADMIN_NAME=boss", "ADMIN_PASSWORD=boss password"]

pub fn with_server(scene: fn()) { scenarios.run(main.main, settings: admin_settings, scene) }

pub type Backup = Map<Text, List<u8>>

pub fn back_up() -> Backup {
  kill()
  files = main_host().edit_disk(disk => copy disk.files)
  start([])
  files
}

pub fn restore(backup: Backup) {
  kill()
  main_host().edit_disk(disk => { disk.files = backup })
  start([])
}

pub fn sign_up(name: Str) -> TestClient {
  as_user(name).with_login(anonymous().post("/join", "name={name}&password={name}+password", :form))
}

pub fn logged_in(name: Str) -> TestClient {
  as_user(name)
    .with_login(anonymous().post("/login", "name={name}&password={name}+password", :form))
}

pub fn hire(name: Str, role: Str) -> TestClient {
  client = sign_up(name)
  expect logged_in("boss").put("/members/{name}/role", "\{\"role\":\"{role}\"}").status() == 204
  client
}

// The body that publishes a bulletin with these targets.
pub fn draft(targets: Str, replaces: [Int] = []) -> Text {
  `{"title":"Noise","fault":"It rattles.","remedy":"Tighten it.","targets":@,"replaces":#}`
    .replace("#", json.encode(replaces))
    .replace("@", targets)
}
