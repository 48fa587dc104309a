// These tests break each rule on purpose. The routes never do, so nothing else would notice if a
// rule were weakened or removed.
import tzdata
import ./moments { hour }

with settings.Given = settings.give(Zone.new_utc())

// The segments "main" and "east", which branches off it. Ann's gate is on the first, and Bo's is on
// the second.
fn small_canal() -> State {
  var state = State {}
  state.segments.put(0, Segment { id: "main", upstream: none, capacity: 100 })
  state.segments.put(1, Segment { id: "east", upstream: 0, capacity: 60 })
  put_farmer(edit state, "ann", 0)
  put_farmer(edit state, "bo", 1)
  state
}

// Returns the rule that `user_id` would break by this edit, or "" if it's allowed.
fn broken_by(
  before: State,
  user_id: Str,
  make_edit: fn(edit State),
  now: Moment = Moment.epoch(),
) -> Text {
  role = if user_id == "manager" { access.manager_role } else { 0 }
  var after = copy before, tx = saved_state.fake_tx(user_id, now, role)
  make_edit(edit after)
  saved_state.run_rules(before, after, edit tx)
  if tx.broken_rule is some(rule) { "{rule.text()}" } else { "" }
}

fn put_segment(edit state: State, number: SegmentNumber, upstream: SegmentNumber?) {
  state.segments.put(number, Segment { id: "s{number}", upstream, capacity: 100 })
}

test "the canal is a tree that only grows" {
  (before, rule) = (small_canal(), "the canal is a tree that only grows")
  expect broken_by(before, "manager", state => put_segment(edit state, 2, 1)) == ""
  expect broken_by(before, "manager", state => put_segment(edit state, 2, 2)) == rule
  expect broken_by(before, "manager", state => put_segment(edit state, 3, 1)) == rule
  expect broken_by(before, "manager", state => put_segment(edit state, 0, 1)) == rule
  expect broken_by(before, "manager", state => state.segments.remove(1)) == rule
}

test "only the manager changes the canal" {
  expect broken_by(small_canal(), "ann", state => put_segment(edit state, 2, 1))
    == "only the manager changes the canal"
}

test "the canal has at most 1,000 segments" {
  for (size, rule) in [(1_000, ""), (1_001, "the canal has too many segments")] {
    expect rule == broken_by(State {}, "manager", state => {
      for number in 0..size { put_segment(edit state, number, none) }
    })
  }
}

fn put_farmer(edit state: State, id: Str, gate: SegmentNumber) {
  state.farmers.put(id, Farmer { name: id, gate, token_hash: "hash of {id}" })
}

test "only the manager changes a farmer" {
  expect broken_by(small_canal(), "manager", state => put_farmer(edit state, "cy", 1)) == ""
  expect broken_by(small_canal(), "ann", state => put_farmer(edit state, "cy", 1))
    == "only the manager changes a farmer"
}

test "only the manager changes a farmer's gate" {
  rule = "only the manager changes a farmer"
  for (user, broken) in [("manager", ""), ("ann", rule), ("bo", rule)] {
    expect broken_by(small_canal(), user, state => put_farmer(edit state, "ann", 1)) == broken
  }
}

test "a farmer keeps one gate on the canal" {
  (before, rule) = (small_canal(), "a farmer keeps one gate on the canal")
  expect broken_by(before, "manager", state => put_farmer(edit state, "cy", 2)) == rule
  expect broken_by(before, "manager", state => put_farmer(edit state, "ann", 2)) == rule
  expect broken_by(before, "manager", state => state.farmers.remove("ann")) == rule
}

test "a request that was under way when its token was replaced saves nothing" {
  state = small_canal()
  state.check_token("ann", "hash of ann")
  expect state.check_token("ann", "hash of her old token") fails error.Error { status: 401, .. }
}

// A turn of one hour.
fn turn_at(starts: Int, holder: Str, flow: Flow) -> Turn {
  Turn { holder, starts: hour(starts), ends: hour(starts + 1), flow }
}

test "a turn's holder is a farmer" {
  expect broken_by(small_canal(), "manager", state => state.turns.put("t", turn_at(30, "cy", 1)))
    == "a turn's holder is a farmer"
}

test "only the manager enters a turn, and before it starts" {
  (before, rule) = (small_canal(), "only the manager enters a turn, and before it starts")
  expect broken_by(before, "manager", state => state.turns.put("t", turn_at(1, "ann", 1))) == ""
  expect broken_by(before, "manager", state => state.turns.put("t", turn_at(0, "ann", 1))) == rule
  expect broken_by(before, "ann", state => state.turns.put("t", turn_at(1, "ann", 1))) == rule
}

test "the schedule has at most 50,000 turns that haven't ended" {
  set_time_limit(120s)
  var before = small_canal()
  for starts in -5..49_999 { before.turns.put("{starts}", turn_at(starts, "ann", 1)) }
  for (more, rule) in [(1, ""), (2, "the schedule has too many turns that haven't ended")] {
    expect rule == broken_by(before, "manager", state => {
      for number in 0..more { state.turns.put("new {number}", turn_at(60_000, "ann", 1)) }
    })
  }
}

test "no segment is overloaded" {
  var before = small_canal()
  before.turns.put("bo's", turn_at(30, "bo", 60))
  rule = "no segment is overloaded"
  expect broken_by(before, "manager", state => state.turns.put("t", turn_at(30, "ann", 40))) == ""
  expect broken_by(before, "manager", state => state.turns.put("t", turn_at(30, "ann", 41))) == rule
  expect rule == broken_by(before, "manager", state => {
    _ = state.segments.update(1, east => east.capacity = 59)
  })
}

test "a corrected gate overloads no segment, from now on" {
  var before = small_canal()
  before.turns.put("bo's", turn_at(30, "bo", 50))
  rule = "no segment is overloaded"
  for (flow, now, broken) in [
    (10, hour(0), ""),
    (11, hour(0), rule),
    (11, hour(31) - 1ms, rule),
    (11, hour(31), ""),
  ] {
    before.turns.put("ann's", turn_at(30, "ann", flow))
    expect broken_by(before, "manager", state => put_farmer(edit state, "ann", 1), now) == broken
  }
}

// Ann offers Bo her turns "t" and "u".
fn anns_offer(deadline: Int = 24) -> Trade {
  turns = Map.of_pairs<Text, Turn>([("t", turn_at(30, "ann", 1)), ("u", turn_at(31, "ann", 1))])
  terms = Terms { proposer: "ann", partner: "bo", turns, deadline: hour(deadline) }
  Trade { terms, offered_at: hour(0), outcome: none }
}

// The small canal, with that offer as the trade "x".
fn with_offer(deadline: Int = 24) -> State {
  var state = small_canal()
  for id, turn in anns_offer().terms.turns { state.turns.put(id, turn) }
  state.trades.put("x", anns_offer(deadline))
  state
}

// Returns the rule that's broken if the correction of Ann's gate also makes this edit.
fn broken_by_correction_with(make_edit: fn(edit State)) -> Text {
  broken_by(with_offer(), "manager", state => {
    put_farmer(edit state, "ann", 1)
    make_edit(edit state)
  })
}

test "correcting a gate changes no turn or trade" {
  rule = "correcting a gate changes no turn or trade"
  expect broken_by_correction_with(_ => {}) == ""
  expect broken_by_correction_with(state => state.turns.remove("t")) == rule
  expect broken_by_correction_with(state => state.turns.put("t", turn_at(30, "bo", 1))) == rule
  expect broken_by_correction_with(state => state.turns.put("v", turn_at(40, "ann", 1))) == rule
  expect broken_by_correction_with(withdraw) == rule
}

test "a trade starts as its proposer's own offer" {
  (before, rule) = (with_offer(), "a trade starts as its proposer's own offer")
  expect broken_by(before, "ann", state => state.trades.put("y", anns_offer())) == ""
  expect broken_by(before, "bo", state => state.trades.put("y", anns_offer())) == rule
  settled = Trade { ..anns_offer(), outcome: :accepted(hour(0)) }
  expect broken_by(before, "ann", state => state.trades.put("y", settled)) == rule
}

test "an offer closes at the local midnight before its earliest turn" {
  rule = "an offer closes at the local midnight before its earliest turn"
  for (deadline, broken) in [(0, rule), (23, rule), (24, ""), (25, rule), (30, rule)] {
    expect broken_by(with_offer(), "ann", state => state.trades.put("y", anns_offer(deadline)))
      == broken
  }

  // In Lima, which is five hours behind, the first turn starts at 01:00.
  with settings.Given = settings.give(tzdata.load("America/Lima") else panic("no such zone")) {
    expect broken_by(with_offer(), "ann", state => state.trades.put("y", anns_offer(24))) == rule
    expect broken_by(with_offer(), "ann", state => state.trades.put("y", anns_offer(29))) == ""
    expect broken_by(with_offer(24), "bo", carry_out) == ""
  }
}

test "a trade's terms never change" {
  (before, rule) = (with_offer(), "a trade's terms never change")
  expect broken_by(before, "ann", state => state.trades.put("x", anns_offer(deadline: 25))) == rule
  expect broken_by(before, "ann", state => state.trades.remove("x")) == rule
}

test "a farmer makes at most 200 offers in 24 hours" {
  var before = with_offer()
  before.trades.put("yesterday's", Trade { ..anns_offer(), offered_at: hour(-24) })
  for (more, rule) in [(199, ""), (200, "you have made too many offers in the last 24 hours")] {
    expect rule == broken_by(before, "ann", state => {
      for number in 0..more { state.trades.put("{number}", anns_offer()) }
    })
  }
}

fn move(edit state: State, ids: [Str], holder: Str) {
  for id in ids {
    _ = state.turns.update(id, turn => turn = Turn { ..turn, holder, last_trade: "x" })
  }
}

fn close(edit state: State, outcome: Outcome) {
  _ = state.trades.update("x", trade => trade.outcome = outcome)
}

fn carry_out(edit state: State) {
  move(edit state, ["t", "u"], "bo")
  close(edit state, :accepted(hour(0)))
}

test "only its partner accepts a trade, and before the deadline" {
  rule = "only its partner accepts a trade, and before the deadline"
  expect broken_by(with_offer(), "bo", carry_out) == ""
  expect broken_by(with_offer(), "ann", carry_out) == rule
  expect broken_by(with_offer(), "manager", carry_out) == rule
  expect broken_by(with_offer(deadline: 0), "bo", carry_out) == rule
}

test "a turn changes hands only before its local midnight" {
  (before, rule) = (with_offer(), "a turn changes hands only before its local midnight")

  // The offer's deadline is hour 24, but in Pago Pago the day of its turns begins at hour 11.
  with settings.Given = settings.give(tzdata.load("Pacific/Pago_Pago") else panic("no such zone")) {
    expect broken_by(before, "bo", carry_out, now: hour(11) - 1ms) == ""
    expect broken_by(before, "bo", carry_out, now: hour(11)) == rule
  }
}

fn withdraw(edit state: State) { close(edit state, :withdrawn(hour(0))) }

test "only its proposer withdraws a trade" {
  expect broken_by(with_offer(), "ann", withdraw) == ""
  expect broken_by(with_offer(), "bo", withdraw) == "only its proposer withdraws a trade"
}

fn set_token(edit state: State, id: Str, token_hash: Str, token_number: Int) {
  _ = state.farmers.update(id, farmer => farmer = Farmer { ..farmer, token_hash, token_number })
}

test "a new token has a number that's never been used" {
  var before = small_canal()
  set_token(edit before, "ann", "second", 1)
  rule = "a new token has a number that's never been used"
  for (hash, number, broken) in [
    ("third", 2, ""),
    ("third", 1, rule),
    ("third", 0, rule),
    ("second", 0, rule),
  ] {
    expect broken
      == broken_by(before, "manager", state => set_token(edit state, "ann", hash, number))
  }
}

test "a trade is offered and accepted under one token of its proposer's" {
  var before = with_offer()
  set_token(edit before, "bo", "Bo's second", 1)
  expect broken_by(before, "bo", carry_out) == ""

  rule = "a trade is offered and accepted under one token of its proposer's"
  early = Trade { ..anns_offer(), terms: Terms { ..anns_offer().terms, token_number: 1 } }
  expect broken_by(before, "ann", state => state.trades.put("y", early)) == rule

  set_token(edit before, "ann", "Ann's second", 1)
  expect broken_by(before, "bo", carry_out) == rule
  expect broken_by(before, "ann", withdraw) == ""
}

test "a trade that's accepted or withdrawn stays so" {
  var withdrawn = with_offer(), accepted = with_offer()
  withdraw(edit withdrawn)
  carry_out(edit accepted)
  rule = "a trade that's accepted or withdrawn stays so"
  expect broken_by(withdrawn, "bo", carry_out) == rule
  expect broken_by(accepted, "ann", withdraw) == rule
}

test "a turn changes only as a newly accepted trade says" {
  var before = with_offer()
  put_farmer(edit before, "cy", 0)
  before.turns.put("v", turn_at(40, "ann", 1))
  rule = "a turn changes only as a newly accepted trade says"
  expect broken_by(before, "manager", state => move(edit state, ["t"], "bo")) == rule
  expect broken_by(before, "bo", state => move(edit state, ["t", "u"], "bo")) == rule
  for (id, holder) in [("v", "bo"), ("t", "cy")] {
    expect rule == broken_by(before, "bo", state => {
      carry_out(edit state)
      move(edit state, [id], holder)
    })
  }

  expect rule == broken_by(before, "bo", state => {
    carry_out(edit state)
    _ = state.turns.update("t", turn => turn.flow = 2)
  })
}

test "an accepted trade moves all of its turns" {
  expect "an accepted trade moves all of its turns" == broken_by(with_offer(), "bo", state => {
    move(edit state, ["t"], "bo")
    close(edit state, :accepted(hour(0)))
  })
}

test "only the manager removes a turn, before it starts or is traded" {
  var before = with_offer()
  carry_out(edit before)
  before.turns.put("mistake", turn_at(1, "ann", 1))
  before.turns.put("running", turn_at(0, "ann", 1))
  expect broken_by(before, "manager", state => state.turns.remove("mistake")) == ""
  for (user, id) in [("ann", "mistake"), ("manager", "running"), ("manager", "t")] {
    expect broken_by(before, user, state => state.turns.remove(id))
      == "only the manager removes a turn, before it starts or is traded"
  }
}

// Ann's offer "x" is for all of "u", and for the middle 20 minutes of "t", at 4 of its flow of 10.
fn with_part_offered() -> State {
  var state = with_offer(), turns = anns_offer().terms.turns
  turns["t"] = turn_at(30, "ann", 10)
  state.turns.put("t", turns["t"])
  part = Part { starts: hour(30) + 20m, ends: hour(30) + 40m, flow: 4 }
  terms = Terms { ..anns_offer().terms, turns, parts: Map.of_pairs<Text, Part>([("t", part)]) }
  state.trades.put("x", Trade { ..anns_offer(), terms })
  state
}

// A piece of "t", between these minutes of its hour.
fn piece(holder: Str, starts: Int, ends: Int, flow: Flow) -> Turn {
  Turn {
    holder,
    starts: hour(30) + 1m * starts,
    ends: hour(30) + 1m * ends,
    flow,
    last_trade: "x",
    cut_from: "t",
  }
}

fn put_pieces(edit state: State) {
  state.turns.put("before", piece("ann", 0, 20, 10))
  state.turns.put("given", piece("bo", 20, 40, 4))
  state.turns.put("left", piece("ann", 20, 40, 6))
  state.turns.put("after", piece("ann", 40, 60, 10))
}

fn carry_out_cut(edit state: State) {
  put_pieces(edit state)
  state.turns.remove("t")
  move(edit state, ["u"], "bo")
  close(edit state, :accepted(hour(0)))
}

// Returns the rule that's broken if Bo's acceptance of the part also makes this edit.
fn broken_by_cut_with(make_edit: fn(edit State)) -> Text {
  var before = with_part_offered()
  put_farmer(edit before, "cy", 0)
  before.turns.put("v", turn_at(40, "ann", 1))
  broken_by(before, "bo", state => {
    carry_out_cut(edit state)
    make_edit(edit state)
  })
}

test "a piece is cut only as a newly accepted trade says" {
  rule = "a piece is cut only as a newly accepted trade says"
  expect broken_by_cut_with(_ => {}) == ""
  expect broken_by(with_part_offered(), "bo", put_pieces) == rule
  expect broken_by(with_part_offered(), "manager", put_pieces) == rule
  for (id, wrong) in [
    ("given", piece("cy", 20, 40, 4)),
    ("given", piece("bo", 20, 40, 5)),
    ("given", piece("bo", 20, 41, 4)),
    ("left", piece("bo", 20, 40, 6)),
    ("left", piece("ann", 20, 40, 5)),
    ("before", piece("ann", 1, 20, 10)),
    ("after", piece("ann", 40, 60, 6)),
    ("after", Turn { ..piece("ann", 40, 60, 10), last_trade: none }),
    ("after", Turn { ..piece("ann", 40, 60, 10), cut_from: "u" }),
  ] {
    expect broken_by_cut_with(state => state.turns.put(id, wrong)) == rule
  }
}

test "a cut moves just the agreed water, and makes or loses none" {
  rule = "a cut moves just the agreed water, and makes or loses none"
  for id in ["before", "given", "left", "after"] {
    expect broken_by_cut_with(state => state.turns.remove(id)) == rule
    expect rule == broken_by_cut_with(state => {
      state.turns.put("twice", state.turns.get(id) else panic("no such piece"))
    })
  }
}

test "a trade of a part removes that turn, and no other" {
  rule = "an accepted trade moves all of its turns"
  expect broken_by_cut_with(state => state.turns.put("t", turn_at(30, "ann", 10))) == rule
  expect broken_by(with_part_offered(), "bo", carry_out) == rule
  for id in ["u", "v"] {
    expect broken_by_cut_with(state => state.turns.remove(id))
      == "only the manager removes a turn, before it starts or is traded"
  }
}

test "a turn is cut only before its local midnight" {
  with settings.Given = settings.give(tzdata.load("Pacific/Pago_Pago") else panic("no such zone")) {
    var before = with_part_offered()
    _ = before.trades.update("x", trade => {
      trade.terms = Terms {
        ..trade.terms,
        turns: Map.of_pairs<Text, Turn>([("t", turn_at(30, "ann", 10))]),
      }
    })

    for (now, rule) in [
      (hour(11) - 1ms, ""),
      (hour(11), "a turn changes hands only before its local midnight"),
    ] {
      expect rule == broken_by(before, "bo", now: now, make_edit: state => {
        carry_out_cut(edit state)
        state.turns.put("u", turn_at(31, "ann", 1))
      })
    }
  }
}
