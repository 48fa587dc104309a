// Runs the built server at its limits, in the shape that costs the most: the segments form one long
// line, and the fullest schedule is drawn at its far end, with every turn at a different time.
import exec
import json { Json }
import web
import ./built_server {
  NewTurn, Offer, Page, Part, Segment, Trade, Turn, add_farmer, add_turns, client, manager_token,
  start,
}

const segment_count = 1_000
const turn_count = 50_000
const batch_size = 1_000
const turns_each_way = 100

// This is the least that leaves some flow with the holder of a part.
const flow = 2

fn timed<T, E>(name: Str, work: fn() -> T fails E) -> T fails E {
  started = Clock.monotonic()
  result = work()
  Console.print("{name}: {(Clock.monotonic() - started).ms()} ms")
  result
}

// Returns the last batch, which is spread over the whole season.
fn enter_schedule(manager: web.Client) -> List<Turn> {
  season = Clock.now() + 72h
  slots = List.filled_by(turn_count, slot => slot).sorted_by(slot => slot % 50 == 0)
  var last = List<Turn>()
  for batch in slots.chunks(batch_size) {
    turns = batch.map(slot => {
      (holder, starts) = (if slot % 100 < 50 { "ann" } else { "bo" }, season + 10m * slot)
      NewTurn { holder, starts, ends: starts + 15m, flow }
    })

    last = add_turns(manager, turns)
  }

  last
}

// Returns the reply's status.
fn patch(manager: web.Client, path: Url, body: Text) -> Int {
  _ = manager.request(path, web.Request { method: "PATCH", body: :json(body) }) catch e {
    return e.code.to_int() else fail e
  }

  200
}

fn set_capacity(manager: web.Client, capacity: Int) -> Int {
  patch(manager, "/segments/s500", json.object().put("capacity", capacity).finish())
}

fn set_gate(manager: web.Client, farmer: Str, gate: Str) -> Int {
  patch(manager, "/farmers/{farmer}", json.object().put("gate", gate).finish())
}

fn remove(manager: web.Client, turn: Turn) {
  _ = manager.request("/turns/{turn.id}", web.Request { method: "DELETE" })
}

data Room is Json { flow: Int }

// A turn at the head of the canal lasts all season. Its room at the far end changes whenever
// another turn starts or ends.
fn ask_for_room(manager: web.Client, season: [Turn]) {
  cy = add_farmer(manager, "cy", "s0")
  (starts, ends) = (season[0].starts, season[0].starts + 10m * turn_count)
  long = add_turns(manager, [NewTurn { holder: "cy", starts, ends, flow }])[0]
  first = timed("room", () => cy.get_json<Page<Room>>("/turns/{long.id}/room?to=ann&limit=1000"))
  if first.items.size != 1_000 or first.next is none { panic("the room has too few items") }
  remove(manager, long)
}

// Each of these is cut into four pieces.
fn middle_of(turn: Turn) -> Part {
  Part { turn: turn.id, starts: turn.starts + 5m, ends: turn.ends - 5m, flow: 1 }
}

fn main() {
  var server = start()
  manager = client(manager_token)
  for number in 0..segment_count {
    upstream: Text? = if number == 0 { none } else { "s{number - 1}" }
    _ = manager.post_json<Segment>("/segments", json.encode(Segment {
      id: "s{number}",
      upstream,
      capacity: 3 * flow,
    }))
  }

  ann = add_farmer(manager, "ann", "s{segment_count - 1}")
  bo = add_farmer(manager, "bo", "s{segment_count - 2}")
  turns = timed("50 batches of turns", () => enter_schedule(manager))

  give = List.filled_by(turns_each_way, index => turns[index * 10].id)
  receive = List.filled_by(turns_each_way, index => turns[index * 10 + 9].id)
  offer = json.encode(Offer { partner: "bo", give, receive })
  trade = timed("offer", () => ann.post_json<Trade>("/trades", offer))
  _ = timed("accept", () => bo.post_json<Trade>("/trades/{trade.id}/accept", "\{}"))
  if timed("lower capacity", () => set_capacity(manager, 2 * flow)) != 200 {
    panic("two turns fit")
  }

  if set_capacity(manager, 2 * flow - 1) != 409 { panic("two turns don't fit") }

  if timed("correct a gate", () => set_gate(manager, "bo", "s{segment_count - 1}")) != 200 {
    panic("Bo's turns fit the last segment")
  }

  // This leaves the quota just enough for the pieces.
  for index, turn in turns {
    if index % 10 is 3..=8 { remove(manager, turn) }
  }

  ask_for_room(manager, turns)
  parts = json.encode(Offer {
    partner: "bo",
    give: List.filled_by(turns_each_way, index => middle_of(turns[index * 10 + 2])),
    receive: List.filled_by(turns_each_way, index => middle_of(turns[index * 10 + 1])),
  })

  cut = timed("offer parts", () => ann.post_json<Trade>("/trades", parts))
  _ = timed("accept parts", () => bo.post_json<Trade>("/trades/{cut.id}/accept", "\{}"))

  _ = exec.stop(server, :kill, 0s)
  server = timed("restart", () => start())
  if ann.get_json<Turn>("/turns/{give[0]}").holder != "bo" { panic("the trade is lost") }
  if ann.get_json<Trade>("/trades/{cut.id}").status != "accepted" { panic("the cut is lost") }
  if ann.get_json<Page<Turn>>("/turns?limit=1000").items.size != 1_000 { panic("turns are lost") }
  if exec.stop(server, :term, 10s) is not :exited(0) { panic("the server didn't stop cleanly") }
}
