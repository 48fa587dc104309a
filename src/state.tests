// These tests break each rule on purpose. The routes never do, so nothing else would notice if a
// rule were weakened or removed.

// The segments "main" and "east", which branches off it. Ann's gate is on the first, and Bo's is on
// the second.
fn small_canal() -> State {
  var state = State {}
  state.segments.put(0, Segment { id: "main", upstream: none, capacity: 100 })
  state.segments.put(1, Segment { id: "east", upstream: 0, capacity: 60 })
  put_farmer(edit state, "ann", 0)
  put_farmer(edit state, "bo", 1)
  state
}

// Returns the rule that `user_id` would break by this edit, or "" if it's allowed.
fn broken_by(before: State, user_id: Str, make_edit: fn(edit State)) -> Text {
  role = if user_id == "manager" { access.manager_role } else { 0 }
  var after = copy before, tx = saved_state.fake_tx(user_id, Moment.epoch(), role)
  make_edit(edit after)
  saved_state.run_rules(before, after, edit tx)
  if tx.broken_rule is some(rule) { "{rule.text()}" } else { "" }
}

fn put_segment(edit state: State, number: SegmentNumber, upstream: SegmentNumber?) {
  state.segments.put(number, Segment { id: "s{number}", upstream, capacity: 100 })
}

test "the canal is a tree that only grows" {
  (before, rule) = (small_canal(), "the canal is a tree that only grows")
  expect broken_by(before, "manager", state => put_segment(edit state, 2, 1)) == ""
  expect broken_by(before, "manager", state => put_segment(edit state, 2, 2)) == rule
  expect broken_by(before, "manager", state => put_segment(edit state, 3, 1)) == rule
  expect broken_by(before, "manager", state => put_segment(edit state, 0, 1)) == rule
  expect broken_by(before, "manager", state => state.segments.remove(1)) == rule
}

test "only the manager changes the canal" {
  expect broken_by(small_canal(), "ann", state => put_segment(edit state, 2, 1))
    == "only the manager changes the canal"
}

test "the canal has at most 1,000 segments" {
  for (size, rule) in [(1_000, ""), (1_001, "the canal has too many segments")] {
    expect rule == broken_by(State {}, "manager", state => {
      for number in 0..size { put_segment(edit state, number, none) }
    })
  }
}

fn put_farmer(edit state: State, id: Str, gate: SegmentNumber) {
  state.farmers.put(id, Farmer { name: id, gate, token_hash: "hash of {id}" })
}

test "only the manager changes a farmer" {
  expect broken_by(small_canal(), "manager", state => put_farmer(edit state, "cy", 1)) == ""
  expect broken_by(small_canal(), "ann", state => put_farmer(edit state, "cy", 1))
    == "only the manager changes a farmer"
}

test "a farmer keeps one gate on the canal" {
  (before, rule) = (small_canal(), "a farmer keeps one gate on the canal")
  expect broken_by(before, "manager", state => put_farmer(edit state, "cy", 2)) == rule
  expect broken_by(before, "manager", state => put_farmer(edit state, "ann", 1)) == rule
  expect broken_by(before, "manager", state => state.farmers.remove("ann")) == rule
}

test "a request that was under way when its token was replaced saves nothing" {
  state = small_canal()
  state.check_token("ann", "hash of ann")
  expect state.check_token("ann", "hash of her old token") fails error.Error { status: 401, .. }
}

fn hour(number: Int) -> Moment { Moment.epoch() + 1h * number }

// A turn of one hour.
fn turn_at(starts: Int, holder: Str, flow: Flow) -> Turn {
  Turn { holder, starts: hour(starts), ends: hour(starts + 1), flow }
}

test "a turn's holder is a farmer" {
  expect broken_by(small_canal(), "manager", state => state.turns.put("t", turn_at(30, "cy", 1)))
    == "a turn's holder is a farmer"
}

test "only the manager enters a turn, and before it starts" {
  (before, rule) = (small_canal(), "only the manager enters a turn, and before it starts")
  expect broken_by(before, "manager", state => state.turns.put("t", turn_at(1, "ann", 1))) == ""
  expect broken_by(before, "manager", state => state.turns.put("t", turn_at(0, "ann", 1))) == rule
  expect broken_by(before, "ann", state => state.turns.put("t", turn_at(1, "ann", 1))) == rule
}

test "the schedule has at most 50,000 turns that haven't ended" {
  set_time_limit(120s)
  var before = small_canal()
  for starts in -5..49_999 { before.turns.put("{starts}", turn_at(starts, "ann", 1)) }
  for (more, rule) in [(1, ""), (2, "the schedule has too many turns that haven't ended")] {
    expect rule == broken_by(before, "manager", state => {
      for number in 0..more { state.turns.put("new {number}", turn_at(60_000, "ann", 1)) }
    })
  }
}

test "no segment is overloaded" {
  var before = small_canal()
  before.turns.put("bo's", turn_at(30, "bo", 60))
  rule = "no segment is overloaded"
  expect broken_by(before, "manager", state => state.turns.put("t", turn_at(30, "ann", 40))) == ""
  expect broken_by(before, "manager", state => state.turns.put("t", turn_at(30, "ann", 41))) == rule
  expect rule == broken_by(before, "manager", state => {
    _ = state.segments.update(1, east => east.capacity = 59)
  })
}
