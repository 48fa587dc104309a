// Helpers for the tests that run the real server on a simulated network, disk and clock.
import json
import keys { FakeKeys }
import time
import server/scenarios { Reply, TestClient, as_user, checkpoint, move_clock }
import ./main

const manager_token: Str = "the-manager's-token-in-tests"

pub fn fake_keys() -> FakeKeys { FakeKeys.with_keys([("MANAGER_TOKEN", manager_token.bytes)]) }

pub fn with_server(scene: fn()) {
  scenarios.run(main.main, settings: ["TIME_ZONE=Asia/Kolkata"], scene)
}

pub fn signed_in(name: Str, token: Str) -> TestClient {
  as_user(name).with_header("authorization", "Bearer {token}")
}

pub fn manager() -> TestClient { signed_in("manager", manager_token) }

pub fn post_segment(id: Str, upstream: Str?, capacity: Int) -> Reply {
  var body = json.object().put("id", id).put("capacity", capacity)
  if upstream is some(name) { body = body.put("upstream", name) }
  manager().post("/segments", body.finish())
}

pub fn set_capacity(segment: Str, capacity: Int) -> Reply {
  manager().patch("/segments/{segment}", json.object().put("capacity", capacity).finish())
}

pub fn add_farmer(id: Str, gate: Str) -> TestClient {
  body = json.object().put("id", id).put("name", "Farmer {id}").put("gate", gate).finish()
  signed_in(id, manager().post("/farmers", body).text_at("token"))
}

pub data Farmers { ann: TestClient, bo: TestClient, cy: TestClient, di: TestClient }

// Runs a scene on this canal, whose capacities are in brackets. It begins on 2027-03-01, at 14:30
// local time.
//
//     main (100) -+- east (60): Ann
//                 +- west (60): Bo -- tail (30): Cy
//     spring (100): Di
pub fn with_canal(scene: fn(Farmers)) {
  with_server(() => {
    expect post_segment("main", none, 100).status() == 201
    expect post_segment("east", "main", 60).status() == 201
    expect post_segment("west", "main", 60).status() == 201
    expect post_segment("tail", "west", 30).status() == 201
    expect post_segment("spring", none, 100).status() == 201
    scene(Farmers {
      ann: add_farmer("ann", "east"),
      bo: add_farmer("bo", "west"),
      cy: add_farmer("cy", "tail"),
      di: add_farmer("di", "spring"),
    })
  })
}

// Returns a turn as JSON. Its times are local ones, such as 2027-03-05T06:00.
pub fn turn(holder: Str, starts: Str, ends: Str, flow: Int) -> Text {
  json.object()
    .put("holder", holder)
    .put("starts", "{starts}:00+05:30")
    .put("ends", "{ends}:00+05:30")
    .put("flow", flow)
    .finish()
}

pub fn turn_between(holder: Str, starts: Moment, ends: Moment, flow: Int) -> Text {
  json.object()
    .put("holder", holder)
    .put("starts", "{starts}")
    .put("ends", "{ends}")
    .put("flow", flow)
    .finish()
}

pub fn post_turns(turns: [Text]) -> Reply {
  manager().post("/turns", "\{\"turns\":[{turns.join(",")}]}")
}

// Returns the new turn's id.
pub fn add_turn(holder: Str, starts: Str, ends: Str, flow: Int) -> Text {
  post_turns([turn(holder, starts, ends, flow)]).text_at("turns.0.id")
}

pub fn post_offer(
  proposer: TestClient,
  partner: Str,
  give: List<Text>,
  receive: List<Text>,
) -> Reply {
  body = json.object().put("partner", partner).put("give", give).put("receive", receive)
  proposer.post("/trades", body.finish())
}

// Returns the new trade's path.
pub fn add_offer(
  proposer: TestClient,
  partner: Str,
  give: List<Text>,
  receive: List<Text>,
) -> Text {
  "/trades/{post_offer(proposer, partner, give, receive).text_at("id")}"
}

pub fn is_refused(reply: Reply, status: Int, code: Str) -> Bool {
  reply.status() == status and reply.text_at("error") == code
}

pub fn moment(text: Str) -> Moment { time.parse(text) else panic("not a time") }

pub fn set_clock(now: Moment) { move_clock(now - Moment.from_ms(checkpoint().at)) }
