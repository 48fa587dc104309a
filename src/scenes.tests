// Helpers for the tests that run the real server on a simulated network, disk and clock. Every
// scene begins on 1 March 2027, at 14:30 in Kolkata.
//
// Tests name a turn or a trade by its id. A helper that begins with `add_` has to succeed, and
// returns the new id, or the new farmer. One that begins with `post_` returns whatever the reply
// is.
import json { Json }
import server/scenarios { Reply, TestClient, as_user, checkpoint, move_clock }
import ./main
import ./moments { june, march, moment }

const manager_token: Str = "the-manager's-token-in-tests"
pub const manager_setting: Text = "MANAGER_TOKEN={manager_token}"

// ## The server, and two canals

pub fn with_server(scene: fn()) {
  scenarios.run(main.main, settings: [manager_setting, "TIME_ZONE=Asia/Kolkata"], scene)
}

pub data Farmers { ann: TestClient, bo: TestClient, cy: TestClient, di: TestClient }

// Runs a scene on this canal, whose capacities are in brackets. Its schedule is empty, for tests
// that add their own turns in the days after the scene begins.
//
//     main (100) -+- east (60): Ann
//                 +- west (60): Bo -- tail (30): Cy
//     spring (100): Di
pub fn with_five_segments_2027(scene: fn(Farmers)) {
  with_server(() => {
    expect post_segment("main", none, 100).status() == 201
    expect post_segment("east", "main", 60).status() == 201
    expect post_segment("west", "main", 60).status() == 201
    expect post_segment("tail", "west", 30).status() == 201
    expect post_segment("spring", none, 100).status() == 201
    scene(Farmers {
      ann: add_farmer("ann", "east"),
      bo: add_farmer("bo", "west"),
      cy: add_farmer("cy", "tail"),
      di: add_farmer("di", "spring"),
    })
  })
}

pub data JuneTurns { a: Text, b: Text, c: Text }

// Runs a scene on this canal, with these turns on 1 June 2035. Their midnight is years away, unless
// the test sets the clock.
//
//     main (100) -+- east (60): Ann and Di     A: Ann's, 06:00-12:00 at 40
//                 +- west (30): Bo and Cy      B: Bo's, 14:00-18:00 at 30
//                                              C: Cy's, 09:00-11:00 at 20
pub fn with_three_segments_2035(scene: fn(Farmers, JuneTurns)) {
  with_server(() => {
    expect post_segment("main", none, 100).status() == 201
    expect post_segment("east", "main", 60).status() == 201
    expect post_segment("west", "main", 30).status() == 201
    farmers = Farmers {
      ann: add_farmer("ann", "east"),
      bo: add_farmer("bo", "west"),
      cy: add_farmer("cy", "west"),
      di: add_farmer("di", "east"),
    }

    scene(farmers, JuneTurns {
      a: add_turn("ann", june("06:00"), june("12:00"), 40),
      b: add_turn("bo", june("14:00"), june("18:00"), 30),
      c: add_turn("cy", june("09:00"), june("11:00"), 20),
    })
  })
}

pub fn set_clock(now: Moment) { move_clock(now - Moment.from_ms(checkpoint().at)) }

// ## Callers

pub fn signed_in(name: Str, token: Str) -> TestClient {
  as_user(name).with_header("authorization", "Bearer {token}")
}

pub fn manager() -> TestClient { signed_in("manager", manager_token) }

pub fn add_farmer(id: Str, gate: Str) -> TestClient {
  body = json.object().put("id", id).put("name", "Farmer {id}").put("gate", gate).finish()
  signed_in(id, manager().post("/farmers", body).text_at("token"))
}

// Returns the farmer, signed in with their new token.
pub fn replace_token(farmer: Str) -> TestClient {
  reply = manager().post("/farmers/{farmer}/token", "")
  expect reply.status() == 200
  signed_in(farmer, reply.text_at("token"))
}

// ## Segments and gates

pub fn post_segment(id: Str, upstream: Str?, capacity: Int) -> Reply {
  var body = json.object().put("id", id).put("capacity", capacity)
  if upstream is some(name) { body = body.put("upstream", name) }
  manager().post("/segments", body.finish())
}

pub fn set_capacity(segment: Str, capacity: Int) -> Reply {
  manager().patch("/segments/{segment}", json.object().put("capacity", capacity).finish())
}

pub fn set_gate(farmer: Str, gate: Str) -> Reply {
  manager().patch("/farmers/{farmer}", json.object().put("gate", gate).finish())
}

// ## Turns

pub fn turn_json(holder: Str, starts: Moment, ends: Moment, flow: Int) -> Text {
  json.object()
    .put("holder", holder)
    .put("starts", "{starts}")
    .put("ends", "{ends}")
    .put("flow", flow)
    .finish()
}

pub fn post_turns(turns: [Text]) -> Reply {
  manager().post("/turns", "\{\"turns\":[{turns.join(",")}]}")
}

pub fn add_turn(holder: Str, starts: Moment, ends: Moment, flow: Int) -> Text {
  post_turns([turn_json(holder, starts, ends, flow)]).text_at("turns.0.id")
}

// Adds a turn from 06:00 to 08:00 on a day of March 2027.
pub fn add_morning(holder: Str, flow: Int, day: Int = 5) -> Text {
  add_turn(holder, march("06:00", day), march("08:00", day), flow)
}

pub fn holder_of(turn: Str) -> Text { manager().get("/turns/{turn}").text_at("holder") }
pub fn gate_of(turn: Str) -> Text { manager().get("/turns/{turn}").text_at("gate") }
pub fn periods_of(holder: Str) -> List<Text> { periods(manager().get("/turns?holder={holder}")) }

// ## Trades

// Each item is a turn's id, or a part from `part_of`.
pub fn post_offer(proposer: TestClient, partner: Str, give: [Text], receive: [Text] = []) -> Reply {
  sides = "\"give\":{items_json(give)},\"receive\":{items_json(receive)}"
  proposer.post("/trades", "\{\"partner\":{json.quote(partner)},{sides}}")
}

fn items_json(items: [Text]) -> Text {
  "[{items.map(item => if item.starts_with("\{") { item } else { json.quote(item) }).join(",")}]"
}

// Returns a part as JSON.
pub fn part_of(id: Str, starts: Moment? = none, ends: Moment? = none, flow: Int? = none) -> Text {
  json.encode(PartListed {
    turn: id,
    starts: starts.map(at => "{at}"),
    ends: ends.map(at => "{at}"),
    flow,
  })
}

data PartListed is Json { turn: Text, starts: Text?, ends: Text?, flow: Int? }

pub fn add_offer(proposer: TestClient, partner: Str, give: [Text], receive: [Text] = []) -> Text {
  reply = post_offer(proposer, partner, give, receive)
  expect reply.status() == 201
  reply.text_at("id")
}

pub fn accept_offer(caller: TestClient, trade: Str) -> Reply {
  caller.post("/trades/{trade}/accept", "")
}

pub fn withdraw_offer(caller: TestClient, trade: Str) -> Reply {
  caller.post("/trades/{trade}/withdraw", "")
}

pub fn get_trade(caller: TestClient, trade: Str) -> Reply { caller.get("/trades/{trade}") }

pub fn status_of(trade: Str) -> Text { get_trade(manager(), trade).text_at("status") }

// ## Replies

pub fn is_refused(reply: Reply, status: Int, code: Str) -> Bool {
  reply.status() == status and reply.text_at("error") == code
}

pub fn ids_in(list: Reply) -> List<Text> {
  List.filled_by(list.int_at("items.size"), index => list.text_at("items.{index}.id"))
}

// Describes something that has `starts`, `ends` and `flow`, in local time, as "06:00-12:00 at 40".
pub fn period_at(reply: Reply, path: Str) -> Text {
  times = ["starts", "ends"].map(name => "{moment(reply.text_at("{path}.{name}")) + 330m}")
  "{times[0][11..16]}-{times[1][11..16]} at {reply.int_at("{path}.flow")}"
}

// Describes each of a list's items in that way.
pub fn periods(list: Reply) -> List<Text> {
  List.filled_by(list.int_at("items.size"), index => period_at(list, "items.{index}"))
}
