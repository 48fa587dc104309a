// Plays random days on the real server beside a slow, plain model of the spec. The model counts
// time in local hours from 2027-03-01 00:00, and shares no code with the server.
import keys
import sim
import server/scenarios { Reply, TestClient, move_clock }
import ./scenes { fake_keys, manager, post_offer, post_turns, set_capacity, with_canal }

with scenarios
with Keys, keys.KeyChecks = fake_keys()

// Each farmer's segments, from the source to their gate, on the canal of `with_canal`.
table Who | route: Str {
  ann     | "main east"
  bo      | "main west"
  cy      | "main west tail"
  di      | "spring"
}

data ModelTurn { id: Text, holder: Who, starts: Int, ends: Int, flow: Int }

data ModelTrade { path: Text, proposer: Who, partner: Who, turns: List<Int>, is_open: Bool = true }

data Model {
  hour: Int = 14,
  capacities: Map<Text, Int>,
  turns: List<ModelTurn> = [],
  trades: List<ModelTrade> = [],
}

fn Model.load(self, segment: Str, hour: Int) -> Int {
  @turns
    .filter(turn => turn.starts <= hour < turn.ends and turn.holder.route.words().has(segment))
    .sum(turn => turn.flow)
}

fn Model.fits(self) -> Bool {
  hours = @turns.map(turn => max(turn.starts, @hour))
  @capacities.all((segment, capacity) => hours.all(hour => @load(segment, hour) <= capacity))
}

fn Model.is_in_time(self, trade: ModelTrade) -> Bool {
  trade.turns.all(index => @hour / 24 < @turns[index].starts / 24)
}

fn Model.traded(self, trade: ModelTrade) -> Model {
  var next = copy self
  for index in trade.turns {
    edit turn = next.turns[index]
    turn.holder = if turn.holder == trade.proposer { trade.partner } else { trade.proposer }
  }

  for edit other in next.trades {
    if other.turns.any(index => trade.turns.has(index)) { other.is_open = false }
  }

  next
}

// Returns whether the server should have agreed, and expects that it did, or named a real overload.
fn Model.agrees(self, reply: Reply) -> Bool {
  if @fits() {
    expect reply.status() is 200 | 201
    return true
  }

  segment = reply.text_at("bottleneck.segment")
  hours = @turns.map(turn => max(turn.starts, @hour))
  expect hours.any(hour => @load(segment, hour) == reply.int_at("bottleneck.load"))
  expect reply.int_at("bottleneck.load") > @capacities[segment]
  false
}

fn local_time(hour: Int) -> Text {
  "2027-03-{(1 + hour / 24).zero_pad(2)}T{(hour % 24).zero_pad(2)}:00"
}

fn Model.try_entering(edit self) {
  (holder, flow) = (Who.all[Sim.below(4)], 10 + 10 * Sim.below(4))
  starts = (@hour / 6 + 1 + Sim.below(10)) * 6
  ends = starts + 6 + 6 * Sim.below(3)
  reply = post_turns([scenes.turn(holder.name, local_time(starts), local_time(ends), flow)])
  var next = copy self
  id = if reply.status() == 201 { reply.text_at("turns.0.id") } else { "" }
  next.turns.push(ModelTurn { id, holder, starts, ends, flow })
  if next.agrees(reply) { self = next }
}

fn Model.try_resizing(edit self) {
  (segment, capacity) = (@capacities.keys()[Sim.below(5)], 30 + 10 * Sim.below(8))
  var next = copy self
  next.capacities[segment] = capacity
  if next.agrees(set_capacity(segment, capacity)) { self = next }
}

fn Model.try_offering(edit self, clients: [TestClient]) {
  first = Sim.below(4)
  (proposer, partner) = (Who.all[first], Who.all[(first + 1 + Sim.below(3)) % 4])
  var trade = ModelTrade { path: "", proposer, partner, turns: [] }
  var give = List<Text>(), receive = List<Text>()
  for index, turn in @turns {
    if turn.ends <= @hour or Sim.below(3) > 0 { continue }
    if turn.holder == proposer { give.push(turn.id) }
    if turn.holder == partner { receive.push(turn.id) }
    if turn.holder == proposer or turn.holder == partner { trade.turns.push(index) }
  }

  reply = post_offer(clients[first], partner.name, give, receive)
  if trade.turns.is_empty() {
    expect reply.status() == 400
  } else if not @is_in_time(trade) {
    expect reply.text_at("error") == "expired"
  } else if @traded(trade).agrees(reply) {
    @trades.push(ModelTrade { ..trade, path: "/trades/{reply.text_at("id")}" })
  }
}

fn Model.try_closing(edit self, clients: [TestClient]) {
  if @trades.is_empty() { return }
  index = @trades.size - 1 - Sim.below(min(@trades.size, 3))
  trade = @trades[index]
  if trade.is_open and Sim.below(5) == 0 {
    expect clients[Int(trade.proposer)].post("{trade.path}/withdraw", "").status() == 200
    @trades[index].is_open = false
    return
  }

  reply = clients[Int(trade.partner)].post("{trade.path}/accept", "")
  if not (trade.is_open and @is_in_time(trade)) {
    expect reply.status() == 409 and reply.text_at("error") != "overload"
  } else if @traded(trade).agrees(reply) {
    self = @traded(trade)
  }
}

test "the server agrees with a plain model of the spec" (_seed: u64) {
  set_time_limit(120s)
  with_canal(farmers => {
    clients = [farmers.ann, farmers.bo, farmers.cy, farmers.di]
    var model = Model {
      capacities: Map.of_pairs([
        ("main", 100),
        ("east", 60),
        ("west", 60),
        ("tail", 30),
        ("spring", 100),
      ]),
    }

    for _ in 0..100 {
      match Sim.below(12) {
        0..=2 => model.try_entering()
        3..=6 => model.try_offering(clients)
        7..=9 => model.try_closing(clients)
        10 => model.try_resizing()
        else => {
          hours = 1 + Sim.below(6)
          move_clock(1h * hours)
          model.hour += hours
        }
      }
    }

    for turn in model.turns {
      expect manager().get("/turns/{turn.id}").text_at("holder") == turn.holder.name
    }
  })
}
