// Helpers for the tests that run the real server on a simulated network, disk and clock.
import json
import server/scenarios { TestClient, as_user }
import ./main

const admin_token = "the-administrators-token"

pub fn with_server(scene: fn()) {
  scenarios.run(main.main, settings: ["ADMIN_TOKENS=root:{admin_token}"], scene)
}

pub fn admin() -> TestClient {
  as_user("root").with_header("authorization", "Bearer {admin_token}")
}

// Returns a client that calls as the new host.
pub fn enroll(name: Str, labels: List<Text>) -> TestClient {
  reply = admin().post("/hosts", json.object().put("name", name).put("labels", labels).finish())
  expect reply.status() == 201
  as_user(name).with_login(reply)
}

// Returns a client that calls as the new owner.
pub fn add_owner(name: Str) -> TestClient {
  reply = admin().post("/owners", json.object().put("name", name).finish())
  expect reply.status() == 201
  as_user(name).with_login(reply)
}
