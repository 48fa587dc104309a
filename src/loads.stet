// What the stored schedule asks of each segment, in the spec's own terms. Only claims use this. It
// reads the tables directly and shares nothing with the search, so one slip can't change both.
part proofs/loads

import ./canal { SegmentNumber }
import ./state { State, Turn }

// Whether the water for `gate` runs through `segment`.
pub spec fn feeds(state: State, segment: Int, gate: SegmentNumber) -> Bool {
  claim if result { segment <= gate }
  decreases gate

  if segment == gate { return true }
  state.segments.row(gate)?.upstream is some(upstream)
    and upstream < gate
    and feeds(state, segment, upstream)
}

// How much of a turn's water would be in `segment` at one moment, if `holder` drew it.
pub spec fn share(state: State, turn: Turn, holder: Str, segment: Int, at: Moment) -> Int {
  is_on_route = state.farmers.row(holder) is some(farmer) and feeds(state, segment, farmer.gate)
  if is_on_route and turn.starts <= at < turn.ends { turn.flow } else { 0 }
}

// The combined flow through a segment at one moment.
pub spec fn load(state: State, segment: Int, at: Moment) -> Int {
  state.turns.contents()
    .entry_list()
    .sum(entry => share(state, entry.value, entry.value.holder, segment, at))
}

// How far a segment is over its capacity.
pub spec fn excess(state: State, number: SegmentNumber, at: Moment) -> Int {
  load(state, number, at) - (state.segments.row(number)?.capacity else 0)
}

pub spec fn carries(state: State, at: Moment) -> Bool {
  every number: SegmentNumber {
    if state.segments.row(number) is some(segment) { load(state, number, at) <= segment.capacity }
  }
}

// The segments are numbered with no gaps, every gate is on one, and every turn is a farmer's. So
// no turn's water is left out of the loads.
pub spec fn is_connected(state: State) -> Bool {
  is_numbered = every number: SegmentNumber {
    (state.segments.row(number) is not none) == (number < state.segments.size())
  }

  has_gates = every id: Text {
    if state.farmers.row(id) is some(farmer) { farmer.gate < state.segments.size() }
  }

  has_holders = every id: Text {
    if state.turns.row(id) is some(turn) { state.farmers.row(turn.holder) is not none }
  }

  is_numbered and has_gates and has_holders
}

// No segment is overloaded at `now`, or at any time after it.
pub spec fn is_sound(state: State, now: Moment) -> Bool {
  is_connected(state) and every at: Moment {
    if now <= at { carries(state, at) }
  }
}

// `State.rules` goes on from here, and shows that every change keeps it so.
pub proof fn new_state_is_sound(now: Moment) { claim is_sound(State {}, now) }

// Each of the turns with these ids would go from one of the two farmers to the other.
pub data Swap { first: Text, second: Text, ids: List<Text> }

pub spec fn Swap.next_holder(self, id: Text, turn: Turn) -> Text {
  if not @ids.has(id) { return turn.holder }
  if turn.holder == @first { @second } else { @first }
}

pub spec fn load_after(state: State, swap: Swap, segment: Int, at: Moment) -> Int {
  state.turns.contents()
    .entry_list()
    .sum(entry => share(state, entry.value, swap.next_holder(entry.key, entry.value), segment, at))
}

// Whether the swap is between two farmers, and would leave every segment within its capacity, from
// `now` on.
pub spec fn has_room_for(state: State, swap: Swap, now: Moment) -> Bool {
  is_between_farmers =
    state.farmers.row(swap.first) is not none and state.farmers.row(swap.second) is not none
  is_connected(state) and is_between_farmers and every at: Moment {
    every number: SegmentNumber {
      if now <= at and state.segments.row(number) is some(segment) {
        load_after(state, swap, number, at) <= segment.capacity
      }
    }
  }
}
