// How the loads of one state compare with those of another.
part of loads

// What the turn with this id adds to a total, which is nothing if there's no such turn.
pub spec fn term(
  turns: SpecMap<Text, Turn>,
  id: Text,
  amount: fn(MapEntry<Text, Turn>) -> Int,
) -> Int {
  if turns.get(id) is some(turn) { amount(MapEntry { key: id, value: turn }) } else { 0 }
}

// Two totals compare as their terms do, whatever order their turns are in.
pub proof fn total_is_at_most(
  these: SpecMap<Text, Turn>,
  this_amount: fn(MapEntry<Text, Turn>) -> Int,
  those: SpecMap<Text, Turn>,
  that_amount: fn(MapEntry<Text, Turn>) -> Int,
) {
  require every id: Text { term(these, id, this_amount) <= term(those, id, that_amount) }
  claim these.entry_list().sum(this_amount) <= those.entry_list().sum(that_amount)
  decreases these.size() + those.size()

  if (these.entry_list().first() else those.entry_list().first()) is some(entry) {
    total_is_at_most(these.without(entry.key), this_amount, those.without(entry.key), that_amount)
  }
}

// The water for each of the earlier farmers still takes the same way.
pub spec fn keeps_routes(before: State, after: State) -> Bool {
  keeps_segments = every number: SegmentNumber {
    if before.segments.row(number) is some(was) {
      after.segments.row(number) is some(segment) and segment.upstream == was.upstream
    }
  }

  keeps_segments and every id: Text {
    if before.farmers.row(id) is some(was) { after.farmers.row(id)?.gate == was.gate }
  }
}

// Nothing is narrower, and each turn that's running at that moment was already there.
pub spec fn asks_no_more(before: State, after: State, at: Moment) -> Bool {
  narrows_nothing = every number: SegmentNumber {
    if before.segments.row(number) is some(was) {
      after.segments.row(number) is some(segment) and was.capacity <= segment.capacity
    }
  }

  narrows_nothing and keeps_routes(before, after) and every id: Text {
    if after.turns.row(id) is some(turn) and turn.starts <= at < turn.ends {
      before.turns.row(id) == turn
    }
  }
}

proof fn load_is_no_higher(before: State, after: State, segment: Int, at: Moment) {
  require is_connected(before), asks_no_more(before, after, at)
  claim load(after, segment, at) <= load(before, segment, at)

  total_is_at_most(
    after.turns.contents(),
    entry => share(after, entry.value, entry.value.holder, segment, at),
    before.turns.contents(),
    entry => share(before, entry.value, entry.value.holder, segment, at),
  )
}

// This is why a change only has to search the period that it affects.
pub proof fn other_moments_are_safe(before: State, after: State) {
  claim every at: Moment {
    if is_connected(before) and carries(before, at) and asks_no_more(before, after, at) {
      carries(after, at)
    }
  } by {
    prove every number: SegmentNumber {
      if after.segments.row(number) is some(segment) { load(after, number, at) <= segment.capacity }
    } by {
      // This covers a new segment too, whose load was nothing, since no gate drew through it.
      load_is_no_higher(before, after, number, at)
    }
  }
}
