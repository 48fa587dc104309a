// Plays random days on the real server beside a slow, plain model of the spec, which shares no code
// with it. The model's times are whole minutes, and each step starts on one.
import json
import sim
import server/scenarios { Reply, TestClient, kill, power_loss, start }
import ./moments { moment }
import ./scenes {
  accept_offer, get_trade, is_refused, manager, part_of, post_offer, post_turns, replace_token,
  set_capacity, set_clock, set_gate, turn_json, with_five_segments_2027, withdraw_offer,
}

with scenarios

// The segments from the source to each gate, on the canal of `with_five_segments_2027`.
table Gate | route: Str {
  main     | "main"
  east     | "main east"
  west     | "main west"
  tail     | "main west tail"
  spring   | "spring"
}

type Who = ann | bo | cy | di

// A zone's offsets from UTC in minutes, and the hours in UTC at which its clocks change on 12 March
// and 5 November 2028. Havana's skip midnight in March, and show it twice in November.
table Place | zone: Str          | winter: Int | summer: Int | march_hour: Int | november_hour: Int {
  kolkata   | "Asia/Kolkata"     | 330         | 330         | 0               | 0
  new_york  | "America/New_York" | -300        | -240        | 7               | 6
  havana    | "America/Havana"   | -300        | -240        | 5               | 5
}

const march_change = moment("2028-03-12T00:00:00Z")
const november_change = moment("2028-11-05T00:00:00Z")

fn Place.local_day(self, at: Moment) -> Int {
  is_summer = march_change + 1h * @march_hour <= at < november_change + 1h * @november_hour
  (at + 1m * if is_summer { @summer } else { @winter }).seconds() / 86_400
}

data ModelTurn {
  id: Text,
  holder: Who,
  starts: Moment,
  ends: Moment,
  flow: Int,
  was_traded: Bool = false,
  cut_from: Text? = none,
}

// What would change hands of a turn, which may be all of it.
data ModelItem { id: Text, starts: Moment, ends: Moment, flow: Int }

fn ModelTurn.all_of_it(self) -> ModelItem {
  ModelItem { id: @id, starts: @starts, ends: @ends, flow: @flow }
}

data ModelTrade {
  id: Text,
  proposer: Who,
  partner: Who,
  items: List<ModelItem>,
  first_start: Moment,
  offered_deadline: Moment,
  outcome: Text? = none,
  is_outdated: Bool = false,
}

data ModelOverload { segment: Text, at: Moment, load: Int, capacity: Int }

data Model {
  now: Moment,
  place: Place = :kolkata,
  capacities: Map<Text, Int>,  // in the order that the segments were entered
  gates: List<Gate> = [:east, :west, :tail, :spring],  // in the order of `Who`
  turns: List<ModelTurn> = [],
  trades: List<ModelTrade> = [],
}

// Goes back a minute at a time, for as long as the local date stays the same.
fn Model.midnight_before(self, at: Moment) -> Moment {
  var midnight = at
  while @place.local_day(midnight - 1m) == @place.local_day(at) { midnight -= 1m }
  midnight
}

fn Model.deadline(self, trade: ModelTrade) -> Moment {
  if trade.outcome is not none { return trade.offered_deadline }
  min(trade.offered_deadline, @midnight_before(trade.first_start))
}

fn Model.status(self, trade: ModelTrade) -> Text {
  if trade.outcome is some(outcome) { return outcome }
  if @now >= @deadline(trade) { "expired" } else if trade.is_outdated { "outdated" } else { "open" }
}

fn Model.gate(self, farmer: Who) -> Gate { @gates[Int(farmer)] }

fn Model.load(self, segment: Str, at: Moment) -> Int {
  @turns
    .filter(turn => turn.starts <= at < turn.ends and @gate(turn.holder).route.words().has(segment))
    .sum(turn => turn.flow)
}

// Lists every overload that's still to come, and picks the first, and then the worst.
fn Model.bottleneck(self) -> ModelOverload? {
  var overloads = List<ModelOverload>()
  for at in @turns.map(turn => max(turn.starts, @now)) {
    for segment, capacity in @capacities {
      load = @load(segment, at)
      if load > capacity {
        overloads.push(ModelOverload { segment, at, load, capacity })
      }
    }
  }

  overloads.sorted_by(each => (each.at, each.capacity - each.load)).first()
}

fn Model.turn(self, id: Str) -> ModelTurn {
  @turns.first_where(turn => turn.id == id) else panic("no such turn")
}

fn Model.traded(self, trade: ModelTrade) -> Model {
  var next = copy self
  for item in trade.items {
    is_given = @turn(item.id).holder == trade.proposer
    next.hand_over(item, if is_given { trade.partner } else { trade.proposer })
    next.outdate_offers_of(item.id)
  }

  next
}

// Pieces have no id until the server has given them one.
fn Model.hand_over(edit self, item: ModelItem, taker: Who) {
  turn = ModelTurn { ..@turn(item.id), was_traded: true }
  @turns.retain(each => each.id != item.id)
  if item == turn.all_of_it() {
    @turns.push(ModelTurn { ..turn, holder: taker })
    return
  }

  for (holder, starts, ends, flow) in [
    (taker, item.starts, item.ends, item.flow),
    (turn.holder, turn.starts, item.starts, turn.flow),
    (turn.holder, item.starts, item.ends, turn.flow - item.flow),
    (turn.holder, item.ends, turn.ends, turn.flow),
  ] {
    if starts == ends or flow == 0 { continue }
    @turns.push(ModelTurn {
      id: "",
      holder,
      starts,
      ends,
      flow,
      was_traded: true,
      cut_from: item.id,
    })
  }
}

fn Model.outdate_offers_of(edit self, turn_id: Str) {
  for edit trade in @trades {
    if trade.items.any(item => item.id == turn_id) { trade.is_outdated = true }
  }
}

// Returns whether the server should have agreed, and expects that it did, or named the bottleneck.
fn Model.agrees(self, reply: Reply) -> Bool {
  ModelOverload { segment, at, load, capacity } = @bottleneck() else {
    expect reply.status() is 200 | 201
    return true
  }

  expect is_refused(reply, 409, "overload")
  expect reply.text_at("bottleneck.segment") == segment
  expect reply.int_at("bottleneck.load") == load
  expect reply.int_at("bottleneck.capacity") == capacity

  // An overload that's under way is dated by the request, which comes just after the step starts.
  named_at = moment(reply.text_at("bottleneck.at"))
  expect if at == @now { at <= named_at < at + 1s } else { named_at == at }
  false
}

// Returns a time after `earliest`. Half the time it's within a minute of a midnight, or of a turn's
// start or end, since that's where a slip would show.
fn Model.pick_time(self, earliest: Moment, span: Duration) -> Moment {
  anywhere = earliest + 1m * (1 + Sim.below(span.seconds() / 60))
  if Sim.below(2) == 0 { return anywhere }
  var edges = [@midnight_before(anywhere)] + @turns.flat_map(turn => [turn.starts, turn.ends])
  edges.retain(edge => earliest + 1m < edge <= earliest + span)
  if edges.is_empty() { anywhere } else { sim.one_of(edges) + 1m * (Sim.below(3) - 1) }
}

fn Model.try_entering(edit self) {
  var next = copy self
  for _ in 0..sim.one_of([1, 1, 2, 3]) {
    starts = next.pick_time(@now, 60h)
    ends = next.pick_time(starts, 18h)
    flow = sim.one_of([1, 10, 20, 30, 40])
    next.turns.push(ModelTurn { id: "", holder: sim.one_of(Who.all), starts, ends, flow })
  }

  reply = post_turns(next.turns[@turns.size..].map(turn => {
    turn_json(turn.holder.name, turn.starts, turn.ends, turn.flow)
  }))

  if not next.agrees(reply) { return }
  for index in @turns.size..next.turns.size {
    next.turns[index].id = reply.text_at("turns.{index - @turns.size}.id")
  }

  self = next
}

fn Model.try_removing(edit self) {
  if @turns.is_empty() { return }
  index = Sim.below(@turns.size)
  turn = @turns[index]
  reply = manager().delete("/turns/{turn.id}")
  if turn.was_traded {
    expect is_refused(reply, 409, "traded")
  } else if turn.starts <= @now {
    expect is_refused(reply, 409, "started")
  } else {
    expect reply.status() == 204
    @outdate_offers_of(turn.id)
    @turns.remove(index)
  }
}

fn Model.try_resizing(edit self) {
  (segment, capacity) = (sim.one_of(@capacities.keys()), 20 + 10 * Sim.below(9))
  var next = copy self
  next.capacities[segment] = capacity
  if next.agrees(set_capacity(segment, capacity)) { self = next }
}

fn Model.try_correcting(edit self) {
  (farmer, gate) = (sim.one_of(Who.all), sim.one_of(Gate.all))
  var next = copy self
  next.gates[Int(farmer)] = gate
  if next.agrees(set_gate(farmer.name, gate.name)) { self = next }
}

fn Model.replace_a_token(edit self, edit clients: [TestClient]) {
  farmer = sim.one_of(Who.all)
  clients[Int(farmer)] = replace_token(farmer.name)
  for edit trade in @trades {
    if trade.proposer == farmer { trade.is_outdated = true }
  }
}

fn Model.try_offering(edit self, clients: [TestClient]) {
  first = Sim.below(4)
  (proposer, partner) = (Who.all[first], Who.all[(first + 1 + Sim.below(3)) % 4])
  var give = List<ModelItem>(), receive = List<ModelItem>(), starts = List<Moment>()
  for turn in @turns {
    if turn.holder != proposer and turn.holder != partner { continue }
    if turn.ends <= @now or Sim.below(3) > 0 { continue }
    item = if Sim.below(2) == 0 { turn.all_of_it() } else { @pick_part(turn) }
    if turn.holder == proposer { give.push(item) } else { receive.push(item) }
    starts.push(turn.starts)
  }

  reply = post_offer(
    clients[first],
    partner.name,
    give.map(item => @listed(item)),
    receive.map(item => @listed(item)),
  )
  first_start = starts.min() else {
    expect reply.status() == 400
    return
  }

  deadline = @midnight_before(first_start)
  trade = ModelTrade {
    id: "",
    proposer,
    partner,
    items: give + receive,
    first_start,
    offered_deadline: deadline,
  }

  if @now >= deadline {
    expect is_refused(reply, 409, "expired")
  } else if @traded(trade).agrees(reply) {
    expect moment(reply.text_at("deadline")) == deadline
    @compare_items(reply, "give", give)
    @compare_items(reply, "receive", receive)
    @trades.push(ModelTrade { ..trade, id: reply.text_at("id") })
  }
}

// Each of the three is often the turn's own, so this is sometimes all of the turn.
fn Model.pick_part(self, turn: ModelTurn) -> ModelItem {
  var item = turn.all_of_it()
  if Sim.below(2) == 0 {
    item.starts = min(@pick_time(turn.starts, turn.ends - turn.starts), turn.ends - 1m)
  }

  if Sim.below(2) == 0 {
    item.ends = min(@pick_time(item.starts, turn.ends - item.starts), turn.ends)
  }

  if Sim.below(2) == 0 { item.flow = 1 + Sim.below(turn.flow) }
  item
}

// Returns the item as an offer lists it. What's the turn's own may be left out.
fn Model.listed(self, item: ModelItem) -> Text {
  turn = @turn(item.id)
  if Sim.below(3) == 0 { return part_of(item.id, item.starts, item.ends, item.flow) }
  if item == turn.all_of_it() { return item.id }
  part_of(
    item.id,
    if item.starts != turn.starts { item.starts } else { none },
    if item.ends != turn.ends { item.ends } else { none },
    if item.flow != turn.flow { item.flow } else { none },
  )
}

fn paths_of(reply: Reply, list: Str) -> List<Text> {
  List.filled_by(reply.int_at("{list}.size"), index => "{list}.{index}")
}

fn item_at(reply: Reply, path: Str, id: Str) -> ModelItem {
  ModelItem {
    id,
    starts: moment(reply.text_at("{path}.starts")),
    ends: moment(reply.text_at("{path}.ends")),
    flow: reply.int_at("{path}.flow"),
  }
}

fn Model.compare_items(self, reply: Reply, side: Str, items: [ModelItem]) {
  paths = paths_of(reply, side)
  expect paths.map(path => item_at(reply, path, reply.text_at("{path}.id"))) == items
  for index, path in paths {
    whole = @turn(items[index].id).all_of_it()
    if items[index] == whole {
      expect reply.json_at("{path}.part_of") == "null"
    } else {
      expect item_at(reply, "{path}.part_of", whole.id) == whole
    }
  }
}

fn Model.try_closing(edit self, clients: [TestClient]) {
  if @trades.is_empty() { return }
  index = @trades.size - 1 - Sim.below(min(@trades.size, 3))
  trade = @trades[index]
  (proposer, partner) = (clients[Int(trade.proposer)], clients[Int(trade.partner)])
  if Sim.below(5) == 0 {
    reply = withdraw_offer(proposer, trade.id)
    if trade.outcome is some(outcome) {
      expect is_refused(reply, 409, outcome)
    } else {
      expect reply.status() == 200
      @trades[index].outcome = "withdrawn"
    }

    return
  }

  reply = accept_offer(partner, trade.id)
  if @status(trade) != "open" {
    expect is_refused(reply, 409, @status(trade))
  } else if @traded(trade).agrees(reply) {
    self = @traded(trade)
    @learn_ids_of_pieces()
    @trades[index].outcome = "accepted"
  }
}

// The server makes up the pieces' ids, so they're found by what they hold.
fn Model.learn_ids_of_pieces(edit self) {
  if @turns.all(turn => turn.id != "") { return }
  schedule = manager().get("/turns?limit=1000")
  for edit piece in @turns {
    if piece.id != "" { continue }
    [path] = paths_of(schedule, "items").filter(each => {
      schedule.json_at("{each}.cut_from") == json.encode(piece.cut_from)
        and schedule.text_at("{each}.holder") == piece.holder.name
        and item_at(schedule, each, "") == piece.all_of_it()
    }) else panic("the schedule should have that piece once")

    piece.id = schedule.text_at("{path}.id")
  }
}

// Tries each flow as a gift, from the most down, at a moment of the turn.
fn Model.room_at(self, turn: ModelTurn, to: Who, at: Moment) -> Int {
  running = Model { ..self, turns: @turns.filter(each => each.starts <= at < each.ends), now: at }
  for flow in reverse 1..turn.flow + 1 {
    var after = copy running
    after.hand_over(ModelItem { id: turn.id, starts: at, ends: at + 1m, flow }, to)
    if after.capacities.all((segment, capacity) => after.load(segment, at) <= capacity) {
      return flow
    }
  }

  0
}

fn Model.try_asking_for_room(self, clients: [TestClient]) {
  if @turns.is_empty() { return }
  (turn, to, limit) = (sim.one_of(@turns), sim.one_of(Who.all), sim.one_of([1, 2, 100]))
  (client, path) = (clients[Sim.below(4)], "/turns/{turn.id}/room?to={to.name}&limit={limit}")
  var page = client.get(path)
  if to == turn.holder {
    expect page.status() == 400
    return
  }

  if @now >= @midnight_before(turn.starts) {
    expect is_refused(page, 409, "expired")
    return
  }

  var shown = List<ModelItem>()
  loop {
    shown += paths_of(page, "items").map(each => item_at(page, each, ""))
    if page.json_at("next") == "null" { break }
    page = client.get("{path}&cursor={page.text_at("next")}")
  }

  var expected = List<ModelItem>()
  for at in @turns.flat_map(each => [each.starts, each.ends]).sorted() {
    if not (turn.starts <= at < turn.ends) { continue }
    flow = @room_at(turn, to, at)
    if expected.last()?.flow == flow { continue }
    if not expected.is_empty() { expected[expected.size - 1].ends = at }
    expected.push(ModelItem { id: "", starts: at, ends: turn.ends, flow })
  }

  expect shown == expected
}

// The server may come back in another time zone.
fn Model.restart(edit self) {
  match Sim.below(3) {
    0 => kill()
    1 => power_loss()
    else => {}  // `start` stops it cleanly.
  }

  @place = sim.one_of(Place.all)
  start(["TIME_ZONE={@place.zone}"])
  @compare_everything()
}

fn Model.compare_everything(self) {
  segments = manager().get("/segments")
  for index, capacity in @capacities.values() {
    expect segments.int_at("items.{index}.capacity") == capacity
  }

  farmers = manager().get("/farmers")
  for index, gate in @gates { expect farmers.text_at("items.{index}.gate") == gate.name }

  expect manager().get("/turns?ends_after=2027-01-01T00:00:00Z&limit=1000").int_at("items.size")
    == @turns.size
  for turn in @turns {
    shown = manager().get("/turns/{turn.id}")
    expect shown.text_at("holder") == turn.holder.name and shown.int_at("flow") == turn.flow
    expect shown.text_at("gate") == @gate(turn.holder).name
    expect moment(shown.text_at("starts")) == turn.starts
    expect moment(shown.text_at("ends")) == turn.ends
    expect shown.json_at("cut_from") == json.encode(turn.cut_from)
  }

  expect manager().get("/trades").int_at("items.size") == @trades.size
  for trade in @trades {
    shown = get_trade(manager(), trade.id)
    expect shown.text_at("status") == @status(trade)
    expect moment(shown.text_at("deadline")) == @deadline(trade)
    for (side, holder) in [("give", trade.proposer), ("receive", trade.partner)] {
      for path in paths_of(shown, side) {
        expect shown.text_at("{path}.gate") == @gate(holder).name
      }
    }
  }
}

test "the server agrees with a plain model of the spec" (_seed: u64) {
  set_time_limit(120s)
  with_five_segments_2027(farmers => {
    var clients = [farmers.ann, farmers.bo, farmers.cy, farmers.di]
    var model = Model {
      now: sim.one_of([march_change, november_change]) - 48h,
      capacities: Map.of_pairs([
        ("main", 100),
        ("east", 60),
        ("west", 60),
        ("tail", 30),
        ("spring", 100),
      ]),
    }

    model.restart()
    for _ in 0..150 {
      model.now = if Sim.below(10) == 0 { model.pick_time(model.now, 10h) } else { model.now + 1m }
      set_clock(model.now)
      match Sim.below(31) {
        0..=5 => model.try_entering()
        6..=13 => model.try_offering(clients)
        14..=19 => model.try_closing(clients)
        20..=21 => model.try_resizing()
        22..=23 => model.try_removing()
        24..=26 => model.try_asking_for_room(clients)
        27..=28 => model.try_correcting()
        29 => model.replace_a_token(edit clients)
        else => model.restart()
      }
    }

    model.compare_everything()
  })
}
