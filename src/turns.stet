// The routes for the schedule.
import error
import json { Json }
import time { Timestamp }
import server/http { Request, Response, SignedIn, Staff }
import server/verbs { Verbs }
import ./access
import ./bottleneck
import ./canal { Flow, Slug }
import ./no_input
import ./paging { Page, PageSize }
import ./refusals { bad_field }
import ./state { State, Turn, database }

pub fn add_routes(edit router: http.Router<Text>) {
  router.read("GET /turns", list)
  router.read("GET /turns/:id", show)
  router.write("DELETE /turns/:id", remove)
  router.with(http.Options { max_body: 1 << 20 }, group => group.write("POST /turns", add))
}

data TurnView {
  id: Text,
  holder: Text,
  gate: Slug,
  starts: Timestamp,
  ends: Timestamp,
  flow: Flow,
  cut_from: Text?,
}

TurnView is Json { writes_null = true }

fn view(state: State, id: Str, turn: Turn) -> TurnView {
  TurnView {
    id,
    holder: turn.holder,
    gate: state.segment(state.gate_of(turn.holder)).id,
    starts: Timestamp.of(turn.starts),
    ends: Timestamp.of(turn.ends),
    flow: turn.flow,
    cut_from: turn.cut_from,
  }
}

data TurnsWanted is http.Query {
  holder: Slug?,
  ends_after: Moment?,
  cursor: Text = "",
  limit: PageSize = paging.usual_page_size,
}

// Everyone sees the whole schedule, since they need it to find a trade.
fn list(_: SignedIn<Text>, request: Request, wanted: TurnsWanted) -> Page<TurnView> {
  since = wanted.ends_after else Clock.now()
  database.read(request, state => {
    page = if wanted.holder is some(holder) {
      held = state.turns.all_by(it => it.holder_and_end).under(holder).after((holder, since))
      held.page(wanted.cursor, wanted.limit, (id, turn) => view(state, id, turn))
    } else {
      all = state.turns.all_by(it => it.end).after(since)
      all.page(wanted.cursor, wanted.limit, (id, turn) => view(state, id, turn))
    }

    Page { items: page.items, next: page.next }
  })
}

fn show(_: SignedIn<Text>, request: Request, id: Str) -> TurnView {
  database.read(request, state => view(state, id, error.found(state.turns.get(id))))
}

// A Moment would take times past the year 9999, which can't be shown again.
data NewTurn { holder: Slug, starts: Timestamp, ends: Timestamp, flow: Flow }
  where starts.moment() < ends.moment(), "must end after it starts"

type Batch = List<NewTurn> where 1 <= it.size <= 1_000, "must have 1 to 1,000 turns"

data NewTurns is Json { turns: Batch }
data AddedTurns is Json { turns: List<TurnView> }

// Adds all of the turns, or none.
fn add(manager: Staff<Text>, request: Request, new: NewTurns) -> Response {
  database.write(request, manager, (state, tx) => {
    access.check_is_manager(tx)
    var added = List<Turn>(), views = List<TurnView>()
    spec earlier = state.turns
    for index, NewTurn { holder, starts: start_time, ends: end_time, flow } in new.turns {
      invariant every id: Text {
        if earlier.row(id) is some(turn) { identical(state.turns.row(id), some(turn)) }
      }

      invariant every id: Text {
        if state.turns.row(id) is some(turn) { earlier.row(id) == turn or added.has(turn) }
      }

      (starts, ends) = (start_time.moment(), end_time.moment())
      if not state.farmers.has(holder) { fail bad_field("turns[{index}].holder", "isn't a farmer") }
      if starts <= tx.now {
        fail bad_field("turns[{index}].starts", "must be in the future")
      }

      (id, turn) = (tx.new_id(), Turn { holder, starts, ends, flow })
      state.turns.insert(id, turn)
      added.push(turn)
      views.push(view(state, id, turn))
    }

    bottleneck.refuse_overload(state, bottleneck.period_of(added))
    http.json_of(201, AddedTurns { turns: views })
  })
}

// This is for mistakes in the starting schedule. What farmers have agreed isn't the manager's to
// undo.
fn remove(manager: Staff<Text>, request: Request, id: Str) -> Response {
  no_input.refuse_any(manager, request)
  database.write(request, manager, (state, tx) => {
    access.check_is_manager(tx)
    turn = error.found(state.turns.get(id))
    if turn.last_trade is not none {
      fail error.conflict("the turn has been traded", code: "traded")
    }

    if tx.now >= turn.starts { fail error.conflict("the turn has started", code: "started") }
    state.turns.remove(id)
    http.empty(204)
  })
}
