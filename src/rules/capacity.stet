// The rule that no segment is overloaded.
part of state

// The search takes the other rules for granted, so call this after them.
fn guard_capacity(before: State, after: State, edit tx: Tx) {
  if tx.broken_rule is none {
    tx.guard_rule("no segment is overloaded", adds_no_overload(before, after, tx.now))
  }
}

// The routes look for an overload themselves, to name the bottleneck. This works out what changed
// from the rows, in case one of them forgets to, or looks at the wrong period.
fn adds_no_overload(before: State, after: State, now: Moment) -> Bool {
  // It never refuses a change that leaves the canal within its capacities.
  claim if loads.is_sound(after, now) { result }

  var placed = List<Turn>()
  _ = after.turns.all_changes(before.turns, (_, _, row) => {
    if row is some(turn) { placed.push(turn) }
    true
  })

  narrows_nothing = after.segments.all_changes(before.segments, (_, was, row) => {
    (row?.capacity else 0) >= (was?.capacity else 0)
  })

  if not placed.is_empty() {
    // The other rules only let a turn be placed before it starts, so this leaves none of it out.
    Period { starts, ends } = bottleneck.period_of(placed)
    if bottleneck.find(after, Period { starts: max(starts, now), ends }) is not none {
      return false
    }
  }

  // Moving a gate moves the water of all that farmer's turns, though none of their rows changes.
  if narrows_nothing and moves_no_gate(before, after) { return true }
  bottleneck.find(after, Period { starts: now, ends: none }) is none
}
