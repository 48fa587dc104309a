// Helpers for the tests that run the real server on a simulated network, disk and clock.
import json
import keys { FakeKeys }
import server/scenarios { Reply, TestClient, as_user }
import ./main

const manager_token: Str = "the-manager's-token-in-tests"

pub fn fake_keys() -> FakeKeys { FakeKeys.with_keys([("MANAGER_TOKEN", manager_token.bytes)]) }

pub fn with_server(scene: fn()) { scenarios.run(main.main, scene) }

pub fn signed_in(name: Str, token: Str) -> TestClient {
  as_user(name).with_header("authorization", "Bearer {token}")
}

pub fn manager() -> TestClient { signed_in("manager", manager_token) }

pub fn post_segment(id: Str, upstream: Str?, capacity: Int) -> Reply {
  var body = json.object().put("id", id).put("capacity", capacity)
  if upstream is some(name) { body = body.put("upstream", name) }
  manager().post("/segments", body.finish())
}

pub fn add_farmer(id: Str, gate: Str) -> TestClient {
  body = json.object().put("id", id).put("name", "Farmer {id}").put("gate", gate).finish()
  signed_in(id, manager().post("/farmers", body).text_at("token"))
}

pub fn is_refused(reply: Reply, status: Int, code: Str) -> Bool {
  reply.status() == status and reply.text_at("error") == code
}
