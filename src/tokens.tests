// Tests of what's left of a token's doings once it has been replaced.
import sim
import server/scenarios { Reply, TestClient, power_loss, served_routes, start, write }
import ./main
import ./scenes {
  accept_offer, add_offer, holder_of, ids_in, is_refused, manager, part_of, post_offer,
  replace_token, status_of, with_three_segments_2035, withdraw_offer,
}

with scenarios

const body_size = 60_000

// Sends a request's headers and the first byte of its body, and leaves it open.
fn begin_request(connection: Str, caller: TestClient, method_and_path: Str) {
  lines = ["{method_and_path} HTTP/1.1", "host: 127.0.0.1", "content-type: application/json"]
    + caller.headers.map(((name, value)) => "{name}: {value}")
  sent = "{lines.join("\r\n")}\r\ncontent-length: {body_size}\r\n\r\n "
  expect write(connection, sent, 10ms).all(reply => reply.end is :gave_up)
}

fn finish_request(connection: Str, body: Str) -> Reply {
  write(connection, body.pad_end(body_size - 1), 1s)[0]
}

test "a thief's unfinished requests don't lock a farmer out once their token is replaced" {
  with_three_segments_2035((farmers, turns) => {
    (thief, trade) = (farmers.cy, add_offer(farmers.bo, "cy", [turns.b]))
    for number in 0..16 { begin_request("thief-{number}", thief, "POST /trades") }
    expect is_refused(thief.get("/trades"), 429, "too_many")

    cy = replace_token("cy")
    expect cy.get("/trades").status() == 200
    expect accept_offer(cy, trade).status() == 200

    body = "\{\"partner\":\"ann\",\"receive\":[{part_of(turns.a, flow: 5)}]}"
    expect finish_request("thief-0", body).status() == 401
    expect manager().get("/trades").int_at("items.size") == 1
  })
}

test "an acceptance that's finished after its token is replaced gets 401, whatever its body" {
  with_three_segments_2035((farmers, turns) => {
    trade = add_offer(farmers.bo, "cy", [turns.b])
    begin_request("thief", farmers.cy, "POST /trades/{trade}/accept")
    _ = replace_token("cy")
    expect finish_request("thief", each(`{}`, `{"flow": 5}`)).status() == 401
    expect status_of(trade) == "open"
  })
}

fn is_for_farmers(method: Str, path: Str) -> Bool {
  path.starts_with("/trades") or (method == "GET" and path != "/healthz")
}

// `open` names the connections that have its unfinished requests.
data Token { client: TestClient, open: List<Text> = [], is_replaced: Bool = false }

test "a token gets 429 just when it has 16 requests of its own open" (_seed: u64) {
  set_time_limit(120s)
  with_three_segments_2035((farmers, _) => {
    routes = served_routes().filter(((method, path)) => is_for_farmers(method, path))
    var tokens = [farmers.bo, farmers.cy].map(client => Token { client })
    for step in 0..8 {
      chosen = sim.one_of(["bo", "cy"])
      index = tokens.find_last_where(token => token.client.name == chosen) else panic("no token")
      edit token = tokens[index]
      match Sim.below(4) {
        0 => {
          token.is_replaced = true
          tokens.push(Token { client: replace_token(chosen) })
        }
        1 => if token.open.pop() is some(connection) { _ = finish_request(connection, "") }
        else => for number in token.open.size..sim.one_of([1, 15, 16, 16]) {
          (method, path) = sim.one_of(routes)
          begin_request("{step}-{number}", token.client, "{method} {path}")
          token.open.push("{step}-{number}")
        }
      }

      for Token { client, open, is_replaced } in tokens {
        expected = if is_replaced { 401 } else if open.size == 16 { 429 } else { 200 }
        expect client.get("/trades").status() == expected
      }
    }
  })
}

fn listed(caller: TestClient, status: Str) -> List<Text> {
  ids_in(caller.get("/trades?status={status}"))
}

test "a new token outdates its farmer's offers for good, and not those made to them" {
  with_three_segments_2035((farmers, turns) => {
    stolen = add_offer(farmers.cy, "di", [turns.c])
    to_cy = add_offer(farmers.bo, "cy", [turns.b])
    cy = replace_token("cy")
    for has_crashed in [false, true] {
      if has_crashed {
        power_loss()
        start([])
      }

      expect is_refused(accept_offer(farmers.di, stolen), 409, "outdated")
      expect status_of(stolen) == "outdated" and holder_of(turns.c) == "cy"
      expect listed(cy, "outdated") == [stolen] and listed(cy, "open") == [to_cy]
    }

    expect accept_offer(cy, to_cy).status() == 200
    again = add_offer(cy, "di", [turns.c])
    expect status_of(stolen) == "outdated"
    expect accept_offer(farmers.di, again).status() == 200
  })
}

test "a new token outdates a request for a part, and changes no turn or closed trade" {
  with_three_segments_2035((farmers, turns) => {
    accepted = add_offer(farmers.cy, "di", [turns.c])
    expect accept_offer(farmers.di, accepted).status() == 200
    withdrawn = add_offer(farmers.cy, "bo", [], [turns.b])
    expect withdraw_offer(farmers.cy, withdrawn).status() == 200
    asked = add_offer(farmers.cy, "ann", [], [part_of(turns.a, flow: 5)])
    paths: List<Text> = ["/trades/{accepted}", "/trades/{withdrawn}", "/turns"]
    before = paths.map(path => manager().get(path).body)

    _ = replace_token("cy")
    expect is_refused(accept_offer(farmers.ann, asked), 409, "outdated")
    expect paths.map(path => manager().get(path).body) == before
    expect holder_of(turns.c) == "di"
  })
}

test "an offer that a new token has outdated can be withdrawn with that token" {
  with_three_segments_2035((farmers, turns) => {
    trade = add_offer(farmers.cy, "di", [turns.c])
    cy = replace_token("cy")
    withdrawn = withdraw_offer(cy, trade)
    expect withdrawn.status() == 200 and withdrawn.text_at("status") == "withdrawn"
    expect is_refused(accept_offer(farmers.di, trade), 409, "withdrawn")
    expect listed(cy, "outdated").is_empty()
  })
}

test "an idempotency key outlasts a token, so an outdated offer needs a new key to be made again" {
  with_three_segments_2035((farmers, turns) => {
    first = add_offer(farmers.cy.with_header("idempotency-key", "first"), "di", [turns.c])
    cy = replace_token("cy")
    expect add_offer(cy.with_header("idempotency-key", "first"), "di", [turns.c]) == first
    expect ids_in(cy.get("/trades")) == [first] and listed(cy, "outdated") == [first]

    second = add_offer(cy.with_header("idempotency-key", "second"), "di", [turns.c])
    expect second != first and ids_in(cy.get("/trades")) == [second, first]
    expect listed(cy, "open") == [second] and listed(cy, "outdated") == [first]
  })
}

// The last release before tokens were numbered wrote this. It has the canal of
// `with_three_segments_2035`, where Cy has offered Di all of C.
const old_data: [(Str, [u8])] = embed "../test/data_with_open_offer/"

test "an offer in an older release's data is open until its proposer's token is replaced" {
  scenarios.run(
    main.main,
    autostart: false,
    settings: [scenes.manager_setting, "TIME_ZONE=Asia/Kolkata"],
    () => {
      for (name, contents) in old_data { scenarios.write_file("data/{name}", contents) }
      start([])
      [offer] = listed(manager(), "open") else panic("the data has one open offer")
      di = replace_token("di")
      expect status_of(offer) == "open"
      _ = replace_token("cy")
      expect status_of(offer) == "outdated"
      expect is_refused(accept_offer(di, offer), 409, "outdated")
    },
  )
}

test "a thief's offers don't use up the quota of the next token" {
  set_time_limit(120s)
  with_three_segments_2035((farmers, turns) => {
    var cy = farmers.cy
    for _ in 0..2 {
      for _ in 0..200 { expect post_offer(cy, "di", [turns.c]).status() == 201 }
      expect post_offer(cy, "di", [turns.c]).contains("too many offers")
      cy = replace_token("cy")
    }
  })
}
