// Helpers for the tests that run the real server on a simulated network, disk and clock.
import json
import keys { FakeKeys }
import server/scenarios { Reply, TestClient, as_user }
import ./main

const manager_token: Str = "the-manager's-token-in-tests"

pub fn fake_keys() -> FakeKeys { FakeKeys.with_keys([("MANAGER_TOKEN", manager_token.bytes)]) }

pub fn with_server(scene: fn()) { scenarios.run(main.main, scene) }

pub fn manager() -> TestClient {
  as_user("manager").with_header("authorization", "Bearer {manager_token}")
}

pub fn post_segment(id: Str, upstream: Str?, capacity: Int) -> Reply {
  var body = json.object().put("id", id).put("capacity", capacity)
  if upstream is some(name) { body = body.put("upstream", name) }
  manager().post("/segments", body.finish())
}

pub fn is_refused(reply: Reply, status: Int, code: Str) -> Bool {
  reply.status() == status and reply.text_at("error") == code
}
