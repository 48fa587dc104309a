// What the stored schedule asks of each segment, in the spec's own terms. Only claims use this. It
// reads the tables directly and shares nothing with the search, so one slip can't change both.
part proofs/loads

import ./canal { Flow, Room, SegmentNumber, covers }
import ./state { State, Terms, Turn }

// Whether the water for `gate` runs through `segment`.
pub spec fn feeds(state: State, segment: Int, gate: SegmentNumber) -> Bool {
  claim if result { segment <= gate }
  decreases gate

  if segment == gate { return true }
  state.segments.row(gate)?.upstream is some(upstream)
    and upstream < gate
    and feeds(state, segment, upstream)
}

pub spec fn draws_through(state: State, farmer_id: Str, segment: Int) -> Bool {
  state.farmers.row(farmer_id) is some(farmer) and feeds(state, segment, farmer.gate)
}

// How much of a turn's water would be in `segment` at one moment, if `holder` drew it.
pub spec fn share(state: State, turn: Turn, holder: Str, segment: Int, at: Moment) -> Int {
  is_on_route = draws_through(state, holder, segment)
  if is_on_route and turn.starts <= at < turn.ends { turn.flow } else { 0 }
}

// The combined flow through a segment at one moment.
pub spec fn load(state: State, segment: Int, at: Moment) -> Int {
  state.turns.contents()
    .entry_list()
    .sum(entry => share(state, entry.value, entry.value.holder, segment, at))
}

// How far a segment is over its capacity.
pub spec fn excess(state: State, number: SegmentNumber, at: Moment) -> Int {
  load(state, number, at) - (state.segments.row(number)?.capacity else 0)
}

pub spec fn carries(state: State, at: Moment) -> Bool {
  every number: SegmentNumber {
    if state.segments.row(number) is some(segment) { load(state, number, at) <= segment.capacity }
  }
}

// The segments are numbered with no gaps, every gate is on one, and every turn is a farmer's. So
// no turn's water is left out of the loads.
pub spec fn is_connected(state: State) -> Bool {
  is_numbered = every number: SegmentNumber {
    (state.segments.row(number) is not none) == (number < state.segments.size())
  }

  has_gates = every id: Text {
    if state.farmers.row(id) is some(farmer) { farmer.gate < state.segments.size() }
  }

  has_holders = every id: Text {
    if state.turns.row(id) is some(turn) { state.farmers.row(turn.holder) is not none }
  }

  is_numbered and has_gates and has_holders
}

// No segment is overloaded at `now`, or at any time after it.
pub spec fn is_sound(state: State, now: Moment) -> Bool {
  is_connected(state) and every at: Moment {
    if now <= at { carries(state, at) }
  }
}

// `State.rules` goes on from here, and shows that every change keeps it so.
pub proof fn new_state_is_sound(now: Moment) { claim is_sound(State {}, now) }

// The combined flow of a farmer's turns at one moment.
pub spec fn held(state: State, farmer: Str, at: Moment) -> Int {
  state.turns.sum(turn => turn.held_by(farmer, at))
}

// What a farmer agreed to gain at one moment, or to lose, by one of a trade's turns.
pub spec fn gain_from(terms: Terms, id: Str, turn: Turn, farmer: Str, at: Moment) -> Int {
  flow = (terms.parts.get(id) else turn.whole()).flow_at(at)
  if farmer == turn.holder { return -flow }
  if farmer == terms.proposer or farmer == terms.partner { flow } else { 0 }
}

pub spec fn gain(terms: Terms, listed: [MapEntry<Text, Turn>], farmer: Str, at: Moment) -> Int {
  listed.sum(entry => gain_from(terms, entry.key, entry.value, farmer, at))
}

// At every moment, each farmer's water has changed by just what the terms say.
pub spec fn moves_agreed_water(before: State, after: State, terms: Terms) -> Bool {
  after.turns.has_same_origin(before.turns) and every farmer: Text {
    every at: Moment {
      held(after, farmer, at)
        == held(before, farmer, at) + gain(terms, terms.turns.entry_list(), farmer, at)
    }
  }
}

// How much more `segment` would carry if the taker drew this flow in place of the giver.
pub spec fn shift(state: State, giver: Str, taker: Str, flow: Int, segment: Int) -> Int {
  (if draws_through(state, taker, segment) { flow } else { 0 })
    - (if draws_through(state, giver, segment) { flow } else { 0 })
}

// The load once just what the terms list has gone from each of the two farmers to the other.
pub spec fn load_after(state: State, terms: Terms, segment: Int, at: Moment) -> Int {
  load(state, segment, at) + terms.turns.entry_list().sum(entry => {
    (giver, flow) = (entry.value.holder, terms.traded_part(entry.key, entry.value).flow_at(at))
    shift(state, giver, terms.other_party(giver), flow, segment)
  })
}

// Whether the trade is between two farmers, and would leave every segment within its capacity, from
// `now` on.
pub spec fn has_room_for(state: State, terms: Terms, now: Moment) -> Bool {
  is_between_farmers =
    state.farmers.row(terms.proposer) is not none and state.farmers.row(terms.partner) is not none
  is_connected(state) and is_between_farmers and every at: Moment {
    every number: SegmentNumber {
      if now <= at and state.segments.row(number) is some(segment) {
        load_after(state, terms, number, at) <= segment.capacity
      }
    }
  }
}

// Whether every segment would be within its capacity at that moment, if the taker drew this flow in
// place of the giver.
pub spec fn carries_gift(state: State, giver: Str, taker: Str, flow: Int, at: Moment) -> Bool {
  every number: SegmentNumber {
    if state.segments.row(number) is some(segment) {
      load(state, number, at) + shift(state, giver, taker, flow, number) <= segment.capacity
    }
  }
}

// Throughout its period, the room's flow is the most of the turn that could go to the taker.
pub spec fn is_room(state: State, turn: Turn, taker: Str, room: Room) -> Bool {
  room.flow <= turn.flow and every at: Moment {
    every flow: Flow {
      if room.starts <= at < room.ends and flow <= turn.flow and carries(state, at) {
        (flow <= room.flow) == carries_gift(state, turn.holder, taker, flow, at)
      }
    }
  }
}

// A gift of a part fits the canal exactly when its flow is within the room throughout its period.
// `bottleneck.rooms` returns rooms like these, and `has_room_for` is what an offer is judged by.
pub proof fn gift_fits_room(
  state: State,
  terms: Terms,
  id: Text,
  turn: Turn,
  rooms: [Room],
  now: Moment,
) {
  require is_sound(state, now), now <= turn.starts
  require state.farmers.row(terms.proposer) is not none,
    state.farmers.row(terms.partner) is not none
  require terms.turns.size == 1, terms.turns.get(id) == turn
  require covers(rooms, turn.starts, turn.ends)
  require every room in rooms { is_room(state, turn, terms.other_party(turn.holder), room) }

  spec part = terms.traded_part(id, turn)
  claim has_room_for(state, terms, now) == every room in rooms {
    if room.starts < part.ends and part.starts < room.ends { part.flow <= room.flow }
  }

  spec taker = terms.other_party(turn.holder)
  prove every number: SegmentNumber {
    every at: Moment {
      load_after(state, terms, number, at)
        == load(state, number, at) + shift(state, turn.holder, taker, part.flow_at(at), number)
    }
  }

  if has_room_for(state, terms, now) {
    prove every room in rooms {
      if room.starts < part.ends and part.starts < room.ends { part.flow <= room.flow }
    } by {
      spec at = max(room.starts, part.starts)
      prove carries(state, at) and carries_gift(state, turn.holder, taker, part.flow, at)
    }
  } else if every room in rooms {
    if room.starts < part.ends and part.starts < room.ends { part.flow <= room.flow }
  } {
    prove every at: Moment {
      if part.starts <= at < part.ends { carries_gift(state, turn.holder, taker, part.flow, at) }
    } by {
      covers_each_moment(rooms, turn.starts, turn.ends, at)
    }
  }
}
