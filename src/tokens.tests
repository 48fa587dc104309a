// Tests of what's left of a token's doings once it has been replaced.
import keys
import sim
import server/scenarios { Reply, TestClient, served_routes, write }
import ./scenes {
  accept_offer, fake_keys, is_refused, manager, part_of, post_offer, replace_token, with_june_turns,
}

with scenarios
with Keys, keys.KeyChecks = fake_keys()

const body_size = 60_000

// Sends a request's headers and the first byte of its body, and leaves it open.
fn begin_request(connection: Str, caller: TestClient, method_and_path: Str) {
  lines = ["{method_and_path} HTTP/1.1", "host: 127.0.0.1", "content-type: application/json"]
    + caller.headers.map(((name, value)) => "{name}: {value}")
  start = "{lines.join("\r\n")}\r\ncontent-length: {body_size}\r\n\r\n "
  expect write(connection, start, 10ms).all(reply => reply.end is :gave_up)
}

fn finish_request(connection: Str, body: Str) -> Reply {
  write(connection, body.pad_end(body_size - 1), 1s)[0]
}

test "a thief's unfinished requests don't lock a farmer out once their token is replaced" {
  with_june_turns((farmers, turns) => {
    (thief, offer) = (farmers.cy, post_offer(farmers.bo, "cy", [turns.b], []))
    for number in 0..16 { begin_request("thief-{number}", thief, "POST /trades") }
    expect is_refused(thief.get("/trades"), 429, "too_many")

    cy = replace_token("cy")
    expect cy.get("/trades").status() == 200
    expect accept_offer(cy, offer).status() == 200

    body = "\{\"partner\":\"ann\",\"receive\":[{part_of(turns.a, flow: 5)}]}"
    expect finish_request("thief-0", body).status() == 401
    expect manager().get("/trades").int_at("items.size") == 1
  })
}

fn is_for_farmers(method: Str, path: Str) -> Bool {
  path.starts_with("/trades") or (method == "GET" and path != "/healthz")
}

// `open` names the connections that have its unfinished requests.
data Token { client: TestClient, open: List<Text> = [], is_replaced: Bool = false }

test "a token gets 429 just when it has 16 requests of its own open" (_seed: u64) {
  set_time_limit(120s)
  with_june_turns((farmers, _) => {
    routes = served_routes().filter(((method, path)) => is_for_farmers(method, path))
    var tokens = [farmers.bo, farmers.cy].map(client => Token { client })
    for step in 0..8 {
      chosen = sim.one_of(["bo", "cy"])
      index = tokens.find_last_where(token => token.client.name == chosen) else panic("no token")
      edit token = tokens[index]
      match Sim.below(4) {
        0 => {
          token.is_replaced = true
          tokens.push(Token { client: replace_token(chosen) })
        }
        1 => if token.open.pop() is some(connection) { _ = finish_request(connection, "") }
        else => for number in token.open.size..sim.one_of([1, 15, 16, 16]) {
          (method, path) = sim.one_of(routes)
          begin_request("{step}-{number}", token.client, "{method} {path}")
          token.open.push("{step}-{number}")
        }
      }

      for Token { client, open, is_replaced } in tokens {
        expected = if is_replaced { 401 } else if open.size == 16 { 429 } else { 200 }
        expect client.get("/trades").status() == expected
      }
    }
  })
}
