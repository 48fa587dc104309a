// The route that corrects a farmer's gate.
import error
import json { Json }
import server/http { Request, Response, Staff }
import server/verbs { Verbs }
import ./access
import ./bottleneck { Period }
import ./canal { SegmentNumber, Slug }
import ./farmers
import ./loads
import ./state { Farmer, State, database }

pub fn add_routes(edit router: http.Router<Text>) { router.write("PATCH /farmers/:id", correct) }

data NewGate is Json { gate: Slug }

fn correct(manager: Staff<Text>, request: Request, id: Slug, new: NewGate) -> Response {
  database.write(request, manager, (state, tx) => {
    access.check_is_manager(tx)
    farmer = error.found(state.farmers.get(id))
    gate = error.check_field("gate", state.segment_number(new.gate), "isn't a segment")
    correct_gate(edit state, id, gate, tx.now)
    http.json_of(200, farmers.view(state, id, Farmer { ..farmer, gate }))
  })
}

// Turns are drawn through their holder's gate, so they all follow it, and the canal has to carry
// what's left of them.
fn correct_gate(edit state: State, id: Str, gate: SegmentNumber, now: Moment) {
  require state.farmers.has(id)

  // Only this farmer's gate changes. That's so of a refusal too, until its change is discarded.
  claim identical(state, State { ..old state, farmers: state.farmers })
  claim every other: Text {
    other == id or identical(state.farmers.row(other), (old state).farmers.row(other))
  }

  claim (old state).farmers.row(id) is some(was)
    and identical(state.farmers.row(id), some(Farmer { ..was, gate }))

  // It's refused just when the gate moves, and the canal then can't carry what's still to come.
  claim if loads.is_connected(old state) and gate < state.segments.size() {
    succeeds == ((old state).farmers.row(id)?.gate == gate or loads.is_sound(state, now))
  }

  if state.gate_of(id) == gate { return }
  _ = state.farmers.update(id, farmer => farmer.gate = gate)
  bottleneck.refuse_overload(state, Period { starts: now, ends: none })
}
