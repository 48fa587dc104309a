// Checks the stored schedule for an overload, and tells the caller where it is, or what would fit.
part proofs/bottleneck

import error
import json { Json }
import time { Timestamp }
import server/http { Request, Response }
import ./canal { Canal, Capacity, Draw, Overload, Room, SegmentNumber, Slug, covers }
import ./loads
import ./state { State, Turn }

// The stretch of time that a change affects. With no `ends`, it goes on for good.
pub data Period { starts: Moment, ends: Moment? }

// Returns the shortest period that has all of these turns in it.
pub fn period_of(turns: [Turn]) -> Period {
  require not turns.is_empty()
  claim every turn in turns {
    result.starts <= turn.starts and result.ends is some(end) and turn.ends <= end
  }

  claim any turn in turns { turn.starts == result.starts }

  var starts = turns[0].starts, ends = turns[0].ends
  for turn in turns {
    starts = min(starts, turn.starts)
    ends = max(ends, turn.ends)
  }

  Period { starts, ends }
}

pub spec fn Period.has(self, at: Moment) -> Bool {
  @starts <= at and not (@ends is some(end) and end <= at)
}

// Returns the first moment of the period at which the stored schedule overloads the canal, and the
// segment that's then furthest over its capacity.
pub fn find(state: State, period: Period) -> Overload? {
  claim if loads.is_connected(state) and result is none {
    every at: Moment {
      if period.has(at) { loads.carries(state, at) }
    }
  }

  claim if loads.is_connected(state) and result is some(found) {
    period.has(found.at)
      and found.load == loads.load(state, found.segment, found.at)
      and state.segments.row(found.segment) is some(segment)
      and found.load > segment.capacity
  }

  claim if loads.is_connected(state) and result is some(found) {
    every at: Moment {
      if period.has(at) and at < found.at { loads.carries(state, at) }
    }
  }

  claim if loads.is_connected(state) and result is some(found) {
    every number in 0..state.segments.size() {
      loads.excess(state, number, found.at) <= loads.excess(state, found.segment, found.at)
    }
  }

  // In a tie, it's the segment that was entered first.
  claim if loads.is_connected(state) and result is some(found) {
    every number in 0..found.segment {
      loads.excess(state, number, found.at) < loads.excess(state, found.segment, found.at)
    }
  }

  canal = stored_canal(state)
  canal.find_overload(draws_during(state, canal, period))
}

// Returns the most of a stored turn that could go to the farmer `to`, for each stretch of the time
// from `starts` to the turn's end.
pub fn rooms(state: State, turn: Turn, to: Str, starts: Moment) -> List<Room> {
  require turn.starts <= starts < turn.ends
  claim covers(result, starts, turn.ends)
  claim if loads.is_connected(state) {
    every room in result { loads.is_room(state, turn, to, room) }
  }

  (canal, period) = (stored_canal(state), Period { starts, ends: turn.ends })
  (draws, moved) = (draws_during(state, canal, period), draw_during(state, turn, period))
  gate = state.gate_of(to)
  found = canal.rooms(draws, moved, gate)
  prove every room in found {
    if loads.is_connected(state) { loads.is_room(state, turn, to, room) }
  } by {
    same_room(state, canal, draws, turn, moved, to, gate, room)
  }

  found
}

fn draws_during(state: State, canal: Canal, period: Period) -> List<Draw> {
  proved require is_copy_of(canal, state)
  claim every segment: Int {
    every at: Moment {
      if loads.is_connected(state) {
        canal.load(result, segment, at)
          == if period.has(at) { loads.load(state, segment, at) } else { 0 }
      }
    }
  }

  turns = turns_during(state, period)
  draws = turns.entry_list().map(entry => draw_during(state, entry.value, period))
  prove every segment: Int {
    every at: Moment {
      if loads.is_connected(state) {
        canal.load(draws, segment, at)
          == if period.has(at) { loads.load(state, segment, at) } else { 0 }
      }
    }
  } by {
    same_load(state, period, canal, turns, draws, segment, at)
  }

  draws
}

fn stored_canal(state: State) -> Canal {
  claim is_copy_of(result, state)

  Canal { segments: List.filled_by(state.segments.size(), number => state.segment(number)) }
}

// They're kept by id, so that none can be counted twice.
fn turns_during(state: State, period: Period) -> Map<Text, Turn> {
  claim are_those_during(result, state, period)

  var turns = Map<Text, Turn>()
  for row in state.turns.all_by(it => it.end).after(period.starts) {
    invariant every id: Text {
      if turns.get(id) is some(turn) { state.turns.row(id) == turn and overlaps(turn, period) }
    }

    invariant every id: Text {
      if state.turns.row(id) is some(turn) and overlaps(turn, period) {
        turns.has(id) or _rest.rows_left().has(id)
      }
    }

    turn = row.value()
    if period.ends is some(end) and max(turn.starts, period.starts) >= end { continue }
    turns[row.key()] = turn
  }

  turns
}

// Only the part of a turn that's inside the period counts, since a segment may have had more
// capacity earlier.
fn draw_during(state: State, turn: Turn, period: Period) -> Draw {
  claim is_draw_of(result, turn, state, period)

  Draw {
    gate: state.gate_of(turn.holder),
    starts: max(turn.starts, period.starts),
    ends: min(turn.ends, period.ends else turn.ends),
    flow: turn.flow,
  }
}

data Bottleneck is Json { segment: Slug, at: Timestamp, load: Int, capacity: Capacity }

// Call this in a change, after its edits. Failing discards them, and no other change can come
// between the check and the save.
pub fn refuse_overload(state: State, period: Period) {
  claim if loads.is_connected(state) {
    succeeds == every at: Moment {
      if period.has(at) { loads.carries(state, at) }
    }
  }

  Overload { segment: number, at, load } = find(state, period) else return
  segment = state.segment(number)
  named = Bottleneck { segment: segment.id, at: Timestamp.of(at), load, capacity: segment.capacity }
  refusal = error.conflict(
    "a segment would carry {load} L/s, and its capacity is {segment.capacity} L/s",
    code: "overload",
  )
  fail error.with_attachment(refusal, "bottleneck", json.encode(named).into_bytes())
}

data OverloadReply is Json { error: Text, message: Text, bottleneck: Bottleneck }

// Makes the response to any failure. An error's message can't hold a segment's id, so the
// bottleneck comes here as an attachment.
pub fn error_response(request: Request, failure: error.Error) -> Response {
  [("bottleneck", encoded)] = failure.attachments() else return http.coded_errors(request, failure)
  bottleneck = json.decode<Bottleneck>(encoded) catch _ { panic("refuse_overload encoded it") }
  reply = OverloadReply { error: failure.code, message: "{failure.reason}", bottleneck }
  http.json(failure.status, json.encode(reply))
}
