// The routes for farmers, their gates and their tokens.
import codec
import error
import json { Json }
import server/auth
import server/http { Request, Response, SignedIn, Staff }
import server/verbs { Verbs }
import ./access
import ./bottleneck { Period }
import ./canal { SegmentNumber, Slug }
import ./loads
import ./no_input
import ./paging { Page, PageWanted }
import ./state { Farmer, FarmerName, State, database }

pub fn add_routes(edit router: http.Router<Text>) {
  router.read("GET /farmers", list)
  router.write("POST /farmers", add)
  router.write("POST /farmers/:id/token", replace_token)

  // A correction checks the whole schedule, which can take about a second.
  router.with(http.Options { cpu: 10s }, group => group.write("PATCH /farmers/:id", set_gate))
}

// A farmer as they're sent and shown. `gate` is the segment that their gate is on.
data FarmerView is Json { id: Slug, name: FarmerName, gate: Slug }

fn view(state: State, id: Str, farmer: Farmer) -> FarmerView {
  FarmerView { id, name: farmer.name, gate: state.segment(farmer.gate).id }
}

fn list(_: SignedIn<Text>, request: Request, wanted: PageWanted) -> Page<FarmerView> {
  database.read(request, state => {
    page = state.farmers.all()
      .page(wanted.cursor, wanted.limit, (id, farmer) => { view(state, id, farmer) })
    Page { items: page.items, next: page.next }
  })
}

// Only the token's hash is saved, so the response is the one place where the token is shown.
fn add(manager: Staff<Text>, request: Request, new: FarmerView) -> Response {
  database.write(request, manager, (state, tx) => {
    access.check_is_manager(tx)
    if state.farmers.has(new.id) {
      fail error.conflict("another farmer has that id", code: "taken")
    }

    gate = error.check_field("gate", state.segment_number(new.gate), "isn't a segment")
    token = auth.new_token()
    state.farmers.insert(new.id, Farmer { name: new.name, gate, token_hash: codec.hex(token.hash) })
    http.json_of(201, new).with_token("token", token)
  })
}

data NewGate is Json { gate: Slug }

fn set_gate(manager: Staff<Text>, request: Request, id: Slug, new: NewGate) -> Response {
  database.write(request, manager, (state, tx) => {
    access.check_is_manager(tx)
    farmer = error.found(state.farmers.get(id))
    gate = error.check_field("gate", state.segment_number(new.gate), "isn't a segment")
    correct_gate(edit state, id, gate, tx.now)
    http.json_of(200, view(state, id, Farmer { ..farmer, gate }))
  })
}

// Turns are drawn through their holder's gate, so they all follow it, and the canal has to carry
// what's left of them.
fn correct_gate(edit state: State, id: Str, gate: SegmentNumber, now: Moment) {
  require state.farmers.has(id)

  // Only this farmer's gate changes. That's so of a refusal too, until its change is discarded.
  claim identical(state, State { ..old state, farmers: state.farmers })
  claim every other: Text {
    other == id or identical(state.farmers.row(other), (old state).farmers.row(other))
  }

  claim (old state).farmers.row(id) is some(was)
    and identical(state.farmers.row(id), some(Farmer { ..was, gate }))

  // It's refused just when the gate moves, and the canal then can't carry what's still to come.
  claim if loads.is_connected(old state) and gate < state.segments.size() {
    succeeds == ((old state).farmers.row(id)?.gate == gate or loads.is_sound(state, now))
  }

  if state.gate_of(id) == gate { return }
  _ = state.farmers.update(id, farmer => farmer.gate = gate)
  bottleneck.refuse_overload(state, Period { starts: now, ends: none })
}

// For a token that's lost or stolen. The old one stops working at once, and the offers that it
// made are outdated. None of those is rewritten, so this works even when memory is full.
fn replace_token(manager: Staff<Text>, request: Request, id: Slug) -> Response {
  no_input.refuse_any(manager, request)
  database.write(request, manager, (state, tx) => {
    access.check_is_manager(tx)
    var farmer = error.found(state.farmers.get(id))
    token = auth.new_token()
    farmer.token_hash = codec.hex(token.hash)
    farmer.token_number += 1
    state.farmers.put(id, farmer)
    http.json_of(200, view(state, id, farmer)).with_token("token", token)
  })
}
