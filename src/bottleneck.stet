// Checks the stored schedule for an overload, and tells the caller where it is.
import error
import json { Json }
import time { Timestamp }
import server/http { Request, Response }
import ./canal { Canal, Capacity, Draw, Overload, Slug }
import ./state { State, Turn }

// The stretch of time that a change affects. With no `ends`, it goes on for good.
pub data Period { starts: Moment, ends: Moment? }

// Returns the shortest period that has all of these turns in it.
pub fn period_of(turns: [Turn]) -> Period {
  require not turns.is_empty()
  claim every turn in turns {
    result.starts <= turn.starts and result.ends is some(end) and turn.ends <= end
  }

  claim any turn in turns { turn.starts == result.starts }

  var starts = turns[0].starts, ends = turns[0].ends
  for turn in turns {
    starts = min(starts, turn.starts)
    ends = max(ends, turn.ends)
  }

  Period { starts, ends }
}

pub fn find(state: State, period: Period) -> Overload? {
  canal = Canal { segments: state.segments.all().values() }
  canal.find_overload(draws_during(state, period))
}

// A turn that's running when the period starts is counted from then, since a segment may have had
// more capacity earlier.
fn draws_during(state: State, period: Period) -> List<Draw> {
  var draws = List<Draw>()
  for row in state.turns.all_by(it => it.end).after(period.starts) {
    Turn { holder, starts, ends, flow, .. } = row.value()
    if period.ends is some(end) and starts >= end { continue }
    draws.push(Draw { gate: state.gate_of(holder), starts: max(starts, period.starts), ends, flow })
  }

  draws
}

data Bottleneck is Json { segment: Slug, at: Timestamp, load: Int, capacity: Capacity }

// Call this in a change, after its edits. Failing discards them, and no other change can come
// between the check and the save.
pub fn refuse_overload(state: State, period: Period) {
  Overload { segment: number, at, load } = find(state, period) else return
  segment = state.segment(number)
  named = Bottleneck { segment: segment.id, at: Timestamp.of(at), load, capacity: segment.capacity }
  refusal = error.conflict(
    "a segment would carry {load} L/s, and its capacity is {segment.capacity} L/s",
    code: "overload",
  )
  fail error.with_attachment(refusal, "bottleneck", json.encode(named).into_bytes())
}

data OverloadReply is Json { error: Text, message: Text, bottleneck: Bottleneck }

// Makes the response to any failure. An error's message can't hold a segment's id, so the
// bottleneck comes here as an attachment.
pub fn error_response(request: Request, failure: error.Error) -> Response {
  [("bottleneck", encoded)] = failure.attachments() else return http.coded_errors(request, failure)
  bottleneck = json.decode<Bottleneck>(encoded) catch _ { panic("refuse_overload encoded it") }
  reply = OverloadReply { error: failure.code, message: "{failure.reason}", bottleneck }
  http.json(failure.status, json.encode(reply))
}
