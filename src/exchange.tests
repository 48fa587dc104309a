// Plays random days on the real server beside a slow, plain model of the spec, which shares no code
// with it. The model's times are whole minutes, and each step starts on one.
import keys
import sim
import server/scenarios { Reply, TestClient }
import ./scenes {
  fake_keys, is_refused, manager, moment, post_offer, post_turns, set_capacity, set_clock,
  turn_between, with_canal,
}

with scenarios
with Keys, keys.KeyChecks = fake_keys()

// Each farmer's segments, from the source to their gate, on the canal of `with_canal`.
table Who | route: Str {
  ann     | "main east"
  bo      | "main west"
  cy      | "main west tail"
  di      | "spring"
}

data ModelTurn { id: Text, holder: Who, starts: Moment, ends: Moment, flow: Int }

data ModelTrade {
  path: Text,
  proposer: Who,
  partner: Who,
  turn_ids: List<Text>,
  deadline: Moment,
  is_open: Bool = true,
}

data ModelOverload { segment: Text, at: Moment, load: Int, capacity: Int }

data Model {
  now: Moment,
  capacities: Map<Text, Int>,  // in the order that the segments were entered
  turns: List<ModelTurn> = [],
  trades: List<ModelTrade> = [],
}

fn Model.local_day(self, at: Moment) -> Int { (at + 330m).seconds() / 86_400 }

fn Model.midnight_before(self, at: Moment) -> Moment {
  var midnight = at
  while @local_day(midnight - 1m) == @local_day(at) { midnight -= 1m }
  midnight
}

fn Model.load(self, segment: Str, at: Moment) -> Int {
  @turns
    .filter(turn => turn.starts <= at < turn.ends and turn.holder.route.words().has(segment))
    .sum(turn => turn.flow)
}

// Lists every overload that's still to come, and picks the first, and then the worst.
fn Model.bottleneck(self) -> ModelOverload? {
  var overloads = List<ModelOverload>()
  for at in @turns.map(turn => max(turn.starts, @now)) {
    for segment, capacity in @capacities {
      load = @load(segment, at)
      if load > capacity {
        overloads.push(ModelOverload { segment, at, load, capacity })
      }
    }
  }

  overloads.sorted_by(each => (each.at, each.capacity - each.load)).first()
}

fn Model.traded(self, trade: ModelTrade) -> Model {
  var next = copy self
  for edit turn in next.turns {
    if not trade.turn_ids.has(turn.id) { continue }
    turn.holder = if turn.holder == trade.proposer { trade.partner } else { trade.proposer }
  }

  for edit other in next.trades {
    if other.turn_ids.any(id => trade.turn_ids.has(id)) { other.is_open = false }
  }

  next
}

// Returns whether the server should have agreed, and expects that it did, or named the bottleneck.
fn Model.agrees(self, reply: Reply) -> Bool {
  ModelOverload { segment, at, load, capacity } = @bottleneck() else {
    expect reply.status() is 200 | 201
    return true
  }

  expect is_refused(reply, 409, "overload")
  expect reply.text_at("bottleneck.segment") == segment
  expect reply.int_at("bottleneck.load") == load
  expect reply.int_at("bottleneck.capacity") == capacity

  // An overload that's under way is dated by the request, which comes just after the step starts.
  named_at = moment(reply.text_at("bottleneck.at"))
  expect if at == @now { at <= named_at < at + 1s } else { named_at == at }
  false
}

// Returns a time after `earliest`. Half the time it's within a minute of a midnight, or of a turn's
// start or end, since that's where a slip would show.
fn Model.pick_time(self, earliest: Moment, span: Duration) -> Moment {
  anywhere = earliest + 1m * (1 + Sim.below(span.seconds() / 60))
  if Sim.below(2) == 0 { return anywhere }
  var edges = [@midnight_before(anywhere)] + @turns.flat_map(turn => [turn.starts, turn.ends])
  edges.retain(edge => earliest + 1m < edge <= earliest + span)
  if edges.is_empty() { anywhere } else { sim.one_of(edges) + 1m * (Sim.below(3) - 1) }
}

fn Model.try_entering(edit self) {
  var next = copy self
  for _ in 0..sim.one_of([1, 1, 2, 3]) {
    starts = next.pick_time(@now, 60h)
    ends = next.pick_time(starts, 18h)
    flow = sim.one_of([1, 10, 20, 30, 40])
    next.turns.push(ModelTurn { id: "", holder: sim.one_of(Who.all), starts, ends, flow })
  }

  reply = post_turns(next.turns[@turns.size..].map(turn => {
    turn_between(turn.holder.name, turn.starts, turn.ends, turn.flow)
  }))

  if not next.agrees(reply) { return }
  for index in @turns.size..next.turns.size {
    next.turns[index].id = reply.text_at("turns.{index - @turns.size}.id")
  }

  self = next
}

fn Model.try_resizing(edit self) {
  (segment, capacity) = (sim.one_of(@capacities.keys()), 20 + 10 * Sim.below(9))
  var next = copy self
  next.capacities[segment] = capacity
  if next.agrees(set_capacity(segment, capacity)) { self = next }
}

fn Model.try_offering(edit self, clients: [TestClient]) {
  first = Sim.below(4)
  (proposer, partner) = (Who.all[first], Who.all[(first + 1 + Sim.below(3)) % 4])
  var give = List<Text>(), receive = List<Text>(), midnights = List<Moment>()
  for turn in @turns {
    if turn.holder != proposer and turn.holder != partner { continue }
    if turn.ends <= @now or Sim.below(3) > 0 { continue }
    if turn.holder == proposer { give.push(turn.id) } else { receive.push(turn.id) }
    midnights.push(@midnight_before(turn.starts))
  }

  reply = post_offer(clients[first], partner.name, give, receive)
  deadline = midnights.min() else {
    expect reply.status() == 400
    return
  }

  trade = ModelTrade { path: "", proposer, partner, turn_ids: give + receive, deadline }
  if @now >= deadline {
    expect is_refused(reply, 409, "expired")
  } else if @traded(trade).agrees(reply) {
    expect moment(reply.text_at("deadline")) == deadline
    expect ids_at(reply, "give") == give and ids_at(reply, "receive") == receive
    @trades.push(ModelTrade { ..trade, path: "/trades/{reply.text_at("id")}" })
  }
}

fn ids_at(reply: Reply, list: Str) -> List<Text> {
  List.filled_by(reply.int_at("{list}.size"), index => reply.text_at("{list}.{index}.id"))
}

fn Model.try_closing(edit self, clients: [TestClient]) {
  if @trades.is_empty() { return }
  index = @trades.size - 1 - Sim.below(min(@trades.size, 3))
  trade = @trades[index]
  if trade.is_open and Sim.below(5) == 0 {
    expect clients[Int(trade.proposer)].post("{trade.path}/withdraw", "").status() == 200
    @trades[index].is_open = false
    return
  }

  reply = clients[Int(trade.partner)].post("{trade.path}/accept", "")
  if not (trade.is_open and @now < trade.deadline) {
    expect reply.status() == 409 and reply.text_at("error") != "overload"
  } else if @traded(trade).agrees(reply) {
    self = @traded(trade)
  }
}

test "the server agrees with a plain model of the spec" (_seed: u64) {
  set_time_limit(120s)
  with_canal(farmers => {
    clients = [farmers.ann, farmers.bo, farmers.cy, farmers.di]
    var model = Model {
      now: moment("2027-03-01T10:00:00Z"),
      capacities: Map.of_pairs([
        ("main", 100),
        ("east", 60),
        ("west", 60),
        ("tail", 30),
        ("spring", 100),
      ]),
    }

    for _ in 0..100 {
      model.now = if Sim.below(10) == 0 { model.pick_time(model.now, 10h) } else { model.now + 1m }
      set_clock(model.now)
      match Sim.below(11) {
        0..=2 => model.try_entering()
        3..=6 => model.try_offering(clients)
        7..=9 => model.try_closing(clients)
        else => model.try_resizing()
      }
    }

    for turn in model.turns {
      expect manager().get("/turns/{turn.id}").text_at("holder") == turn.holder.name
    }
  })
}
