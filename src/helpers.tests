// Steps for the tests that run the real server on a simulated network, disk and clock.
import json
import server/scenarios { Reply, TestClient, anonymous, as_user }
import ./main

pub fn with_server(scene: fn()) {
  scenarios.run(main.main, settings: ["ADMIN_NAME=admin", "ADMIN_PASSWORD=admin password"], scene)
}

pub fn logged_in(name: Str) -> TestClient {
  as_user(name)
    .with_login(anonymous().post("/login", "name={name}&password={name}+password", :form))
}

pub fn hire(admin: TestClient, name: Str, role: Str) -> TestClient {
  invited = admin.post("/staff", json.object().put("name", name).put("role", role).finish())
  joining = json.object().put("code", invited.text_at("code")).put("password", "{name} password")
  expect anonymous().post("/join", joining.finish()).status() == 204
  logged_in(name)
}
