// Runs the built server at its limits, in the shape that costs the most: the segments form one long
// line, and the fullest schedule is drawn at its far end, with every turn at a different time.
import exec
import json { Json }
import web
import ./built_server {
  NewTurn, Offer, Page, Part, Segment, Trade, Turn, add_farmer, add_segment, add_turns, client,
  manager_token, start, stop,
}

const segment_count = 1_000
const turn_count = 50_000
const batch_size = 1_000
const batch_count = turn_count / batch_size
const turns_each_way = 100

// This is the least that leaves some flow with the holder of a part.
const flow = 2

data Farmers { ann: web.Client, bo: web.Client }

fn main() {
  var server = start()
  manager = client(manager_token)
  farmers = enter_canal(manager)
  last_batch = timed("{batch_count} batches of turns", () => enter_schedule(manager))
  (whole, to_cut, spare) = pick_turns(last_batch)

  _ = trade_turns(farmers, "whole turns", whole, turn => turn.id)
  lower_capacity(manager)
  correct_gate(manager)

  // The schedule is at its quota. Each cut adds three turns, so this leaves just enough for them.
  for turn in spare { remove(manager, turn) }
  ask_for_room(manager, last_batch[0].starts)
  cut_id = trade_turns(farmers, "parts", to_cut, middle_of)

  _ = exec.stop(server, :kill, 0s)
  server = timed("restart", () => start())
  check_nothing_is_lost(farmers.ann, whole.anns[0], cut_id)
  stop(server)
}

fn timed<T, E>(name: Str, work: fn() -> T fails E) -> T fails E {
  started = Clock.monotonic()
  result = work()
  Console.print("{name}: {(Clock.monotonic() - started).ms()} ms")
  result
}

// ## The canal and its schedule

// Each segment can carry three turns at once.
fn enter_canal(manager: web.Client) -> Farmers {
  for number in 0..segment_count {
    upstream: Text? = if number == 0 { none } else { "s{number - 1}" }
    add_segment(manager, Segment { id: "s{number}", upstream, capacity: 3 * flow })
  }

  Farmers {
    ann: add_farmer(manager, "ann", "s{segment_count - 1}"),
    bo: add_farmer(manager, "bo", "s{segment_count - 2}"),
  }
}

// Each turn overlaps the next, so two run at once. They're in runs of `batch_count`, which go to
// Ann and Bo in turn. The first of every run is kept for the last batch, which this returns. So
// that batch is spread over the whole season, and its turns are Ann's and Bo's alternately.
fn enter_schedule(manager: web.Client) -> List<Turn> {
  season = Clock.now() + 72h
  slots = List.filled_by(turn_count, slot => slot).sorted_by(slot => slot % batch_count == 0)
  var last = List<Turn>()
  for batch in slots.chunks(batch_size) {
    turns = batch.map(slot => {
      holder = if slot / batch_count % 2 == 0 { "ann" } else { "bo" }
      starts = season + 10m * slot
      NewTurn { holder, starts, ends: starts + 15m, flow }
    })

    last = add_turns(manager, turns)
  }

  last
}

// ## Trades

// The turns that each farmer puts into one trade.
data Sides { anns: List<Turn> = [], bos: List<Turn> = [] }

// Returns the turns to swap whole, those to cut, and the rest. A trade costs the most if it spans
// the whole season, so each takes one of Ann's turns and one of Bo's from every stretch of it.
fn pick_turns(batch: [Turn]) -> (Sides, Sides, List<Turn>) {
  var whole = Sides {}, to_cut = Sides {}, spare = List<Turn>()
  for stretch in batch.chunks(batch_size / turns_each_way) {
    [anns_first, bos_first, anns_second, .., bos_last] = stretch else panic("too few turns")
    whole.anns.push(anns_first)
    whole.bos.push(bos_last)
    to_cut.anns.push(anns_second)
    to_cut.bos.push(bos_first)
    spare.extend(stretch[3..stretch.size - 1])  // those between `anns_second` and `bos_last`
  }

  (whole, to_cut, spare)
}

// Ann offers an item for each of these turns, and Bo accepts. Returns the trade's id.
fn trade_turns<Item: Json + Copy>(
  farmers: Farmers,
  name: Str,
  sides: Sides,
  item_of: fn(Turn) -> Item,
) -> Text {
  offer = json.encode(Offer {
    partner: "bo",
    give: sides.anns.map(item_of),
    receive: sides.bos.map(item_of),
  })

  trade = timed("offer {name}", () => farmers.ann.post_json<Trade>("/trades", offer))
  _ = timed("accept {name}", () => farmers.bo.post_json<Trade>("/trades/{trade.id}/accept", "\{}"))
  trade.id
}

// Trading this part cuts its turn into four pieces.
fn middle_of(turn: Turn) -> Part {
  Part { turn: turn.id, starts: turn.starts + 5m, ends: turn.ends - 5m, flow: 1 }
}

fn check_nothing_is_lost(ann: web.Client, given: Turn, cut_id: Str) {
  if ann.get_json<Turn>("/turns/{given.id}").holder != "bo" { panic("the trade is lost") }
  if ann.get_json<Trade>("/trades/{cut_id}").status != "accepted" { panic("the cut is lost") }
  if ann.get_json<Page<Turn>>("/turns?limit=1000").items.size != 1_000 { panic("turns are lost") }
}

// ## The manager's changes, and the room

fn lower_capacity(manager: web.Client) {
  if timed("lower capacity", () => set_capacity(manager, 2 * flow)) != 200 {
    panic("two turns fit")
  }

  if set_capacity(manager, 2 * flow - 1) != 409 { panic("two turns don't fit") }
}

fn correct_gate(manager: web.Client) {
  body = json.object().put("gate", "s{segment_count - 1}").finish()
  if timed("correct a gate", () => patch(manager, "/farmers/bo", body)) != 200 {
    panic("Bo's turns fit the last segment")
  }
}

fn set_capacity(manager: web.Client, capacity: Int) -> Int {
  patch(manager, "/segments/s500", json.object().put("capacity", capacity).finish())
}

// Returns the reply's status.
fn patch(manager: web.Client, path: Url, body: Text) -> Int {
  _ = manager.request(path, web.Request { method: "PATCH", body: :json(body) }) catch e {
    return e.code.to_int() else fail e
  }

  200
}

fn remove(manager: web.Client, turn: Turn) {
  _ = manager.request("/turns/{turn.id}", web.Request { method: "DELETE" })
}

data Room is Json { flow: Int }

// A turn at the head of the canal lasts all season. Its room at the far end changes whenever
// another turn starts or ends.
fn ask_for_room(manager: web.Client, starts: Moment) {
  cy = add_farmer(manager, "cy", "s0")
  ends = starts + 10m * turn_count
  long = add_turns(manager, [NewTurn { holder: "cy", starts, ends, flow }])[0]
  first = timed("room", () => cy.get_json<Page<Room>>("/turns/{long.id}/room?to=ann&limit=1000"))
  if first.items.size != 1_000 or first.next is none { panic("the room has too few items") }
  remove(manager, long)
}
