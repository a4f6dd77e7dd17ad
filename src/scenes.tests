// What the scenario tests share. They run the real server on a simulated network, disk and clock.
import json
import server/scenarios { TestClient, anonymous, as_user }
import ./main

pub fn with_server(scene: fn()) {
  scenarios.run(main.main, settings: ["ADMIN_NAME=ada", "ADMIN_PASSWORD=password of ada"], scene)
}

pub fn signed_in(name: Str) -> TestClient {
  login = json.object().put("name", name).put("password", "password of {name}").finish()
  as_user(name).with_login(anonymous().post("/login", login))
}

pub fn hire(admin: TestClient, name: Str, role: Str) -> TestClient {
  person = json.object().put("name", name).put("password", "password of {name}").put("role", role)
  expect admin.post("/people", person.finish()).status() == 201
  signed_in(name)
}
