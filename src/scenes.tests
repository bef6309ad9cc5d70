// Helpers for the tests that run the real server on a simulated network, disk and clock.
import server/scenarios { TestClient, anonymous, as_user }
import ./main

pub fn with_server(scene: fn()) {
  scenarios.run(main.main, settings: ["ADMIN_NAME=lab", "ADMIN_PASSWORD=lab password"], scene)
}

fn enter(path: Str, name: Str) -> TestClient {
  as_user(name).with_login(anonymous().post(path, "name={name}&password={name}+password", :form))
}

pub fn sign_up(name: Str) -> TestClient { enter("/join", name) }

pub fn admin() -> TestClient { enter("/login", "lab") }

pub fn appoint(name: Str) -> TestClient {
  instructor = sign_up(name)
  expect admin().put("/accounts/{name}/role", `{"role":"instructor"}`).status() == 204
  instructor
}
