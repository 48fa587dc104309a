// Plays random days on the real server beside a slow, plain model of the spec, which shares no code
// with it. The model's times are whole minutes, and each step starts on one.
import keys
import sim
import server/scenarios { Reply, TestClient, kill, power_loss, start }
import ./scenes {
  fake_keys, is_refused, manager, moment, post_offer, post_turns, set_capacity, set_clock,
  turn_between, with_canal,
}

with scenarios
with Keys, keys.KeyChecks = fake_keys()

// Each farmer's segments, from the source to their gate, on the canal of `with_canal`.
table Who | route: Str {
  ann     | "main east"
  bo      | "main west"
  cy      | "main west tail"
  di      | "spring"
}

// A zone's offsets from UTC in minutes, and the hours in UTC at which its clocks change on 12 March
// and 5 November 2028. Havana's skip midnight in March, and show it twice in November.
table Place | zone: Str          | winter: Int | summer: Int | march_hour: Int | november_hour: Int {
  kolkata   | "Asia/Kolkata"     | 330         | 330         | 0               | 0
  new_york  | "America/New_York" | -300        | -240        | 7               | 6
  havana    | "America/Havana"   | -300        | -240        | 5               | 5
}

const march_change = moment("2028-03-12T00:00:00Z")
const november_change = moment("2028-11-05T00:00:00Z")

fn Place.local_day(self, at: Moment) -> Int {
  is_summer = march_change + 1h * @march_hour <= at < november_change + 1h * @november_hour
  (at + 1m * if is_summer { @summer } else { @winter }).seconds() / 86_400
}

data ModelTurn {
  id: Text,
  holder: Who,
  starts: Moment,
  ends: Moment,
  flow: Int,
  was_traded: Bool = false,
}

data ModelTrade {
  path: Text,
  proposer: Who,
  partner: Who,
  turn_ids: List<Text>,
  first_start: Moment,
  offered_deadline: Moment,
  outcome: Text? = none,
  is_outdated: Bool = false,
}

data ModelOverload { segment: Text, at: Moment, load: Int, capacity: Int }

data Model {
  now: Moment,
  place: Place = :kolkata,
  capacities: Map<Text, Int>,  // in the order that the segments were entered
  turns: List<ModelTurn> = [],
  trades: List<ModelTrade> = [],
}

// Goes back a minute at a time, for as long as the local date stays the same.
fn Model.midnight_before(self, at: Moment) -> Moment {
  var midnight = at
  while @place.local_day(midnight - 1m) == @place.local_day(at) { midnight -= 1m }
  midnight
}

fn Model.deadline(self, trade: ModelTrade) -> Moment {
  if trade.outcome is not none { return trade.offered_deadline }
  min(trade.offered_deadline, @midnight_before(trade.first_start))
}

fn Model.status(self, trade: ModelTrade) -> Text {
  if trade.outcome is some(outcome) { return outcome }
  if @now >= @deadline(trade) { "expired" } else if trade.is_outdated { "outdated" } else { "open" }
}

fn Model.load(self, segment: Str, at: Moment) -> Int {
  @turns
    .filter(turn => turn.starts <= at < turn.ends and turn.holder.route.words().has(segment))
    .sum(turn => turn.flow)
}

// Lists every overload that's still to come, and picks the first, and then the worst.
fn Model.bottleneck(self) -> ModelOverload? {
  var overloads = List<ModelOverload>()
  for at in @turns.map(turn => max(turn.starts, @now)) {
    for segment, capacity in @capacities {
      load = @load(segment, at)
      if load > capacity {
        overloads.push(ModelOverload { segment, at, load, capacity })
      }
    }
  }

  overloads.sorted_by(each => (each.at, each.capacity - each.load)).first()
}

fn Model.traded(self, trade: ModelTrade) -> Model {
  var next = copy self
  for edit turn in next.turns {
    if not trade.turn_ids.has(turn.id) { continue }
    turn.holder = if turn.holder == trade.proposer { trade.partner } else { trade.proposer }
    turn.was_traded = true
  }

  for id in trade.turn_ids { next.outdate_offers_of(id) }
  next
}

fn Model.outdate_offers_of(edit self, turn_id: Str) {
  for edit trade in @trades {
    if trade.turn_ids.has(turn_id) { trade.is_outdated = true }
  }
}

// Returns whether the server should have agreed, and expects that it did, or named the bottleneck.
fn Model.agrees(self, reply: Reply) -> Bool {
  ModelOverload { segment, at, load, capacity } = @bottleneck() else {
    expect reply.status() is 200 | 201
    return true
  }

  expect is_refused(reply, 409, "overload")
  expect reply.text_at("bottleneck.segment") == segment
  expect reply.int_at("bottleneck.load") == load
  expect reply.int_at("bottleneck.capacity") == capacity

  // An overload that's under way is dated by the request, which comes just after the step starts.
  named_at = moment(reply.text_at("bottleneck.at"))
  expect if at == @now { at <= named_at < at + 1s } else { named_at == at }
  false
}

// Returns a time after `earliest`. Half the time it's within a minute of a midnight, or of a turn's
// start or end, since that's where a slip would show.
fn Model.pick_time(self, earliest: Moment, span: Duration) -> Moment {
  anywhere = earliest + 1m * (1 + Sim.below(span.seconds() / 60))
  if Sim.below(2) == 0 { return anywhere }
  var edges = [@midnight_before(anywhere)] + @turns.flat_map(turn => [turn.starts, turn.ends])
  edges.retain(edge => earliest + 1m < edge <= earliest + span)
  if edges.is_empty() { anywhere } else { sim.one_of(edges) + 1m * (Sim.below(3) - 1) }
}

fn Model.try_entering(edit self) {
  var next = copy self
  for _ in 0..sim.one_of([1, 1, 2, 3]) {
    starts = next.pick_time(@now, 60h)
    ends = next.pick_time(starts, 18h)
    flow = sim.one_of([1, 10, 20, 30, 40])
    next.turns.push(ModelTurn { id: "", holder: sim.one_of(Who.all), starts, ends, flow })
  }

  reply = post_turns(next.turns[@turns.size..].map(turn => {
    turn_between(turn.holder.name, turn.starts, turn.ends, turn.flow)
  }))

  if not next.agrees(reply) { return }
  for index in @turns.size..next.turns.size {
    next.turns[index].id = reply.text_at("turns.{index - @turns.size}.id")
  }

  self = next
}

fn Model.try_removing(edit self) {
  if @turns.is_empty() { return }
  index = Sim.below(@turns.size)
  turn = @turns[index]
  reply = manager().delete("/turns/{turn.id}")
  if turn.was_traded {
    expect is_refused(reply, 409, "traded")
  } else if turn.starts <= @now {
    expect is_refused(reply, 409, "started")
  } else {
    expect reply.status() == 204
    @outdate_offers_of(turn.id)
    @turns.remove(index)
  }
}

fn Model.try_resizing(edit self) {
  (segment, capacity) = (sim.one_of(@capacities.keys()), 20 + 10 * Sim.below(9))
  var next = copy self
  next.capacities[segment] = capacity
  if next.agrees(set_capacity(segment, capacity)) { self = next }
}

fn Model.try_offering(edit self, clients: [TestClient]) {
  first = Sim.below(4)
  (proposer, partner) = (Who.all[first], Who.all[(first + 1 + Sim.below(3)) % 4])
  var give = List<Text>(), receive = List<Text>(), starts = List<Moment>()
  for turn in @turns {
    if turn.holder != proposer and turn.holder != partner { continue }
    if turn.ends <= @now or Sim.below(3) > 0 { continue }
    if turn.holder == proposer { give.push(turn.id) } else { receive.push(turn.id) }
    starts.push(turn.starts)
  }

  reply = post_offer(clients[first], partner.name, give, receive)
  first_start = starts.min() else {
    expect reply.status() == 400
    return
  }

  deadline = @midnight_before(first_start)
  trade = ModelTrade {
    path: "",
    proposer,
    partner,
    turn_ids: give + receive,
    first_start,
    offered_deadline: deadline,
  }

  if @now >= deadline {
    expect is_refused(reply, 409, "expired")
  } else if @traded(trade).agrees(reply) {
    expect moment(reply.text_at("deadline")) == deadline
    expect ids_at(reply, "give") == give and ids_at(reply, "receive") == receive
    @trades.push(ModelTrade { ..trade, path: "/trades/{reply.text_at("id")}" })
  }
}

fn ids_at(reply: Reply, list: Str) -> List<Text> {
  List.filled_by(reply.int_at("{list}.size"), index => reply.text_at("{list}.{index}.id"))
}

fn Model.try_closing(edit self, clients: [TestClient]) {
  if @trades.is_empty() { return }
  index = @trades.size - 1 - Sim.below(min(@trades.size, 3))
  trade = @trades[index]
  (proposer, partner) = (clients[Int(trade.proposer)], clients[Int(trade.partner)])
  if Sim.below(5) == 0 {
    reply = proposer.post("{trade.path}/withdraw", "")
    if trade.outcome is some(outcome) {
      expect is_refused(reply, 409, outcome)
    } else {
      expect reply.status() == 200
      @trades[index].outcome = "withdrawn"
    }

    return
  }

  reply = partner.post("{trade.path}/accept", "")
  if @status(trade) != "open" {
    expect is_refused(reply, 409, @status(trade))
  } else if @traded(trade).agrees(reply) {
    self = @traded(trade)
    @trades[index].outcome = "accepted"
  }
}

// The server may come back in another time zone.
fn Model.restart(edit self) {
  match Sim.below(3) {
    0 => kill()
    1 => power_loss()
    else => {}  // `start` stops it cleanly.
  }

  @place = sim.one_of(Place.all)
  start(["TIME_ZONE={@place.zone}"])
  @compare_everything()
}

fn Model.compare_everything(self) {
  segments = manager().get("/segments")
  for index, capacity in @capacities.values() {
    expect segments.int_at("items.{index}.capacity") == capacity
  }

  expect manager().get("/turns?ends_after=2027-01-01T00:00:00Z&limit=1000").int_at("items.size")
    == @turns.size
  for turn in @turns {
    shown = manager().get("/turns/{turn.id}")
    expect shown.text_at("holder") == turn.holder.name and shown.int_at("flow") == turn.flow
    expect shown.text_at("gate") == turn.holder.route.words().last()
    expect moment(shown.text_at("starts")) == turn.starts
    expect moment(shown.text_at("ends")) == turn.ends
  }

  expect manager().get("/trades").int_at("items.size") == @trades.size
  for trade in @trades {
    shown = manager().get(trade.path)
    expect shown.text_at("status") == @status(trade)
    expect moment(shown.text_at("deadline")) == @deadline(trade)
  }
}

test "the server agrees with a plain model of the spec" (_seed: u64) {
  set_time_limit(120s)
  with_canal(farmers => {
    clients = [farmers.ann, farmers.bo, farmers.cy, farmers.di]
    var model = Model {
      now: sim.one_of([march_change, november_change]) - 48h,
      capacities: Map.of_pairs([
        ("main", 100),
        ("east", 60),
        ("west", 60),
        ("tail", 30),
        ("spring", 100),
      ]),
    }

    model.restart()
    for _ in 0..120 {
      model.now = if Sim.below(10) == 0 { model.pick_time(model.now, 10h) } else { model.now + 1m }
      set_clock(model.now)
      match Sim.below(25) {
        0..=5 => model.try_entering()
        6..=13 => model.try_offering(clients)
        14..=19 => model.try_closing(clients)
        20..=21 => model.try_resizing()
        22..=23 => model.try_removing()
        else => model.restart()
      }
    }

    model.compare_everything()
  })
}
