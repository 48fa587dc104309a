// How the loads of one state compare with those of another.
part of loads

// What the turn with this id adds to a total, which is nothing if there's no such turn.
pub spec fn term(
  turns: SpecMap<Text, Turn>,
  id: Text,
  amount: fn(MapEntry<Text, Turn>) -> Int,
) -> Int {
  if turns.get(id) is some(turn) { amount(MapEntry { key: id, value: turn }) } else { 0 }
}

// Two totals compare as their terms do, whatever order their turns are in.
pub proof fn total_is_at_most(
  these: SpecMap<Text, Turn>,
  this_amount: fn(MapEntry<Text, Turn>) -> Int,
  those: SpecMap<Text, Turn>,
  that_amount: fn(MapEntry<Text, Turn>) -> Int,
) {
  require every id: Text { term(these, id, this_amount) <= term(those, id, that_amount) }
  claim these.entry_list().sum(this_amount) <= those.entry_list().sum(that_amount)
  decreases these.size() + those.size()

  if (these.entry_list().first() else those.entry_list().first()) is some(entry) {
    total_is_at_most(these.without(entry.key), this_amount, those.without(entry.key), that_amount)
  }
}

// The water for each of the earlier farmers still takes the same way.
pub spec fn keeps_routes(before: State, after: State) -> Bool {
  keeps_segments = every number: SegmentNumber {
    if before.segments.row(number) is some(was) {
      after.segments.row(number) is some(segment) and segment.upstream == was.upstream
    }
  }

  keeps_segments and every id: Text {
    if before.farmers.row(id) is some(was) { after.farmers.row(id)?.gate == was.gate }
  }
}

// Nothing is narrower, and each turn that's running at that moment was already there.
pub spec fn asks_no_more(before: State, after: State, at: Moment) -> Bool {
  narrows_nothing = every number: SegmentNumber {
    if before.segments.row(number) is some(was) {
      after.segments.row(number) is some(segment) and was.capacity <= segment.capacity
    }
  }

  narrows_nothing and keeps_routes(before, after) and every id: Text {
    if after.turns.row(id) is some(turn) and turn.starts <= at < turn.ends {
      before.turns.row(id) == turn
    }
  }
}

proof fn load_is_no_higher(before: State, after: State, segment: Int, at: Moment) {
  require is_connected(before), asks_no_more(before, after, at)
  claim load(after, segment, at) <= load(before, segment, at)

  total_is_at_most(
    after.turns.contents(),
    entry => share(after, entry.value, entry.value.holder, segment, at),
    before.turns.contents(),
    entry => share(before, entry.value, entry.value.holder, segment, at),
  )
}

// This is why a change only has to search the period that it affects.
pub proof fn other_moments_are_safe(before: State, after: State) {
  claim every at: Moment {
    if is_connected(before) and carries(before, at) and asks_no_more(before, after, at) {
      carries(after, at)
    }
  } by {
    prove every number: SegmentNumber {
      if after.segments.row(number) is some(segment) { load(after, number, at) <= segment.capacity }
    } by {
      // This covers a new segment too, whose load was nothing, since no gate drew through it.
      load_is_no_higher(before, after, number, at)
    }
  }
}

spec fn is_party(terms: Terms, farmer: Str) -> Bool {
  farmer == terms.proposer or farmer == terms.partner
}

spec fn outsiders_share(state: State, terms: Terms, turn: Turn, segment: Int, at: Moment) -> Int {
  if is_party(terms, turn.holder) { 0 } else { share(state, turn, turn.holder, segment, at) }
}

// How much of this flow of a farmer's would be in the segment.
spec fn through(state: State, farmer: Str, flow: Int, segment: Int) -> Int {
  if draws_through(state, farmer, segment) { flow } else { 0 }
}

proof fn held_is_total(state: State, farmer: Str, at: Moment) {
  claim held(state, farmer, at)
    == state.turns.contents().entry_list().sum(entry => entry.value.held_by(farmer, at))

  unfold state.turns.sum(turn => turn.held_by(farmer, at))
}

proof fn shares_by_holder(
  state: State,
  terms: Terms,
  entries: [MapEntry<Text, Turn>],
  segment: Int,
  at: Moment,
) {
  claim entries.sum(entry => share(state, entry.value, entry.value.holder, segment, at))
    == through(
      state,
      terms.proposer,
      entries.sum(entry => entry.value.held_by(terms.proposer, at)),
      segment,
    )
      + through(
        state,
        terms.partner,
        entries.sum(entry => entry.value.held_by(terms.partner, at)),
        segment,
      )
      + entries.sum(entry => outsiders_share(state, terms, entry.value, segment, at))
  decreases entries.size

  if not entries.is_empty() {
    shares_by_holder(state, terms, entries[..entries.size - 1], segment, at)
  }
}

// A load is made up of the two farmers' water, and everyone else's.
proof fn load_by_holder(state: State, terms: Terms, segment: Int, at: Moment) {
  claim load(state, segment, at)
    == through(state, terms.proposer, held(state, terms.proposer, at), segment)
      + through(state, terms.partner, held(state, terms.partner, at), segment)
      + state.turns.contents()
        .entry_list()
        .sum(entry => outsiders_share(state, terms, entry.value, segment, at))

  // The store's totals are sums over the same rows as the load.
  held_is_total(state, terms.proposer, at)
  held_is_total(state, terms.partner, at)  // The same goes for the partner.
  shares_by_holder(state, terms, state.turns.contents().entry_list(), segment, at)
}

proof fn shifts_by_holder(state: State, terms: Terms, segment: Int, at: Moment) {
  spec listed = terms.turns.entry_list()
  claim load_after(state, terms, segment, at)
    == load(state, segment, at)
      + through(state, terms.proposer, gain(terms, listed, terms.proposer, at), segment)
      + through(state, terms.partner, gain(terms, listed, terms.partner, at), segment)
}

// Only turns of the trade's two farmers have changed.
pub spec fn leaves_outsiders(before: State, after: State, terms: Terms) -> Bool {
  identical(after.segments, before.segments)
    and identical(after.farmers, before.farmers)
    and every id: Text {
      identical(after.turns.row(id), before.turns.row(id))
        or (is_party(terms, before.turns.row(id)?.holder else terms.proposer)
          and is_party(terms, after.turns.row(id)?.holder else terms.proposer))
    }
}

// Once the agreed water has changed hands, the loads are those that the terms foretold.
pub proof fn moves_agreed_load(before: State, after: State, terms: Terms) {
  require moves_agreed_water(before, after, terms), leaves_outsiders(before, after, terms)
  claim every segment: Int {
    every at: Moment {
      load(after, segment, at) == load_after(before, terms, segment, at)
    }
  } by {
    load_by_holder(before, terms, segment, at)
    load_by_holder(after, terms, segment, at)
    shifts_by_holder(before, terms, segment, at)
    total_is_at_most(
      after.turns.contents(),
      entry => outsiders_share(after, terms, entry.value, segment, at),
      before.turns.contents(),
      entry => outsiders_share(before, terms, entry.value, segment, at),
    )
    total_is_at_most(
      before.turns.contents(),
      entry => outsiders_share(before, terms, entry.value, segment, at),
      after.turns.contents(),
      entry => outsiders_share(after, terms, entry.value, segment, at),
    )
  }
}

proof fn covers_each_moment(rooms: [Room], starts: Moment, ends: Moment, at: Moment) {
  require covers(rooms, starts, ends), starts <= at < ends
  claim any room in rooms { room.starts <= at < room.ends }
  decreases rooms.size

  if at >= rooms[0].ends { covers_each_moment(rooms[1..], rooms[0].ends, ends, at) }
}
