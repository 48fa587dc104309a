// The routes for farmers and their tokens.
import codec
import error
import json { Json }
import server/auth
import server/http { Request, Response, SignedIn, Staff }
import server/verbs { Verbs }
import ./access
import ./canal { Slug }
import ./no_input
import ./paging { Page, PageWanted }
import ./state { Farmer, FarmerName, State, database }

pub fn add_routes(edit router: http.Router<Text>) {
  router.read("GET /farmers", list)
  router.write("POST /farmers", add)
  router.write("POST /farmers/:id/token", replace_token)
}

// A farmer as they're sent and shown. `gate` is the segment that their gate is on.
pub data FarmerView { id: Slug, name: FarmerName, gate: Slug }
pub FarmerView is Json

pub fn view(state: State, id: Str, farmer: Farmer) -> FarmerView {
  FarmerView { id, name: farmer.name, gate: state.segment(farmer.gate).id }
}

fn list(_: SignedIn<Text>, request: Request, wanted: PageWanted) -> Page<FarmerView> {
  database.read(request, state => {
    page = state.farmers.all()
      .page(wanted.cursor, wanted.limit, (id, farmer) => { view(state, id, farmer) })
    Page { items: page.items, next: page.next }
  })
}

// Only the token's hash is saved, so the response is the one place where the token is shown.
fn add(manager: Staff<Text>, request: Request, new: FarmerView) -> Response {
  database.write(request, manager, (state, tx) => {
    access.check_is_manager(tx)
    if state.farmers.has(new.id) {
      fail error.conflict("another farmer has that id", code: "taken")
    }

    gate = error.check_field("gate", state.segment_number(new.gate), "isn't a segment")
    token = auth.new_token()
    state.farmers.insert(new.id, Farmer { name: new.name, gate, token_hash: codec.hex(token.hash) })
    http.json_of(201, new).with_token("token", token)
  })
}

// For a token that's lost or stolen. The old one stops working at once, and the offers that it
// made are outdated. None of those is rewritten, so this works even when memory is full.
fn replace_token(manager: Staff<Text>, request: Request, id: Slug) -> Response {
  no_input.refuse_any(manager, request)
  database.write(request, manager, (state, tx) => {
    access.check_is_manager(tx)
    var farmer = error.found(state.farmers.get(id))
    token = auth.new_token()
    farmer.token_hash = codec.hex(token.hash)
    farmer.token_number += 1
    state.farmers.put(id, farmer)
    http.json_of(200, view(state, id, farmer)).with_token("token", token)
  })
}
