// The steps that the scenes share. A scene runs the real server on a simulated network, disk and
// clock, which starts on 2027-03-01.
import json
import server/scenarios { Reply, TestClient, anonymous, as_user }
import ./main

pub fn with_server(scene: fn()) {
  scenarios.run(main.main, settings: ["ADMIN_NAME=boss", "ADMIN_PASSWORD=boss password"], scene)
}

pub fn log_in(name: Str) -> TestClient {
  as_user(name)
    .with_login(anonymous().post("/login", "name={name}&password={name}+password", :form))
}

pub fn add_person(by: TestClient, name: Str, role: Str) -> Reply {
  person = json.object().put("name", name).put("password", "{name} password").put("role", role)
  by.post("/people", person.finish())
}

pub fn hire(boss: TestClient, name: Str, role: Str = "collector") -> TestClient {
  expect add_person(boss, name, role).status() == 201
  log_in(name)
}
