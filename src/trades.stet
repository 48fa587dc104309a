// The routes for trades.
import error
import json { Json }
import settings
import time { Timestamp }
import zone { Zone }
import server/http { Request, Response, SignedIn }
import server/saved_state { Tx }
import server/verbs { Verbs }
import ./access
import ./canal { Flow, Slug }
import ./exchange { Offer, Status }
import ./no_input
import ./paging { Page, PageSize }
import ./state { State, Terms, Trade, Turn, database }

pub fn add_routes(edit router: http.Router<Text>) {
  router.read("GET /trades", list)
  router.read("GET /trades/:id", show)
  router.write("POST /trades", offer)
  router.write("POST /trades/:id/accept", accept)
  router.write("POST /trades/:id/withdraw", withdraw)
}

// What would change hands of the turn with this id. If that's only a part, `part_of` is the whole.
data ItemView {
  id: Text,
  holder: Text,
  gate: Slug,
  starts: Timestamp,
  ends: Timestamp,
  flow: Flow,
  part_of: WholeView?,
}

ItemView is Json { writes_null = true }

data WholeView { starts: Timestamp, ends: Timestamp, flow: Flow }

fn item_view(state: State, terms: Terms, id: Str, turn: Turn) -> ItemView {
  part = terms.traded_part(id, turn)
  whole = WholeView {
    starts: Timestamp.of(turn.starts),
    ends: Timestamp.of(turn.ends),
    flow: turn.flow,
  }

  ItemView {
    id,
    holder: turn.holder,
    gate: state.segment(state.gate_of(turn.holder)).id,
    starts: Timestamp.of(part.starts),
    ends: Timestamp.of(part.ends),
    flow: part.flow,
    part_of: if terms.parts.has(id) { whole } else { none },
  }
}

// `give` and `receive` are from the proposer's side, and show the turns as they were when offered.
data TradeView is Json {
  id: Text,
  status: Status,
  proposer: Text,
  partner: Text,
  give: List<ItemView>,
  receive: List<ItemView>,
  offered_at: Timestamp,
  deadline: Timestamp,
  closed_at: Timestamp?,
}

fn view(state: State, id: Str, trade: Trade, now: Moment, local: Zone) -> TradeView {
  Terms { proposer, partner, turns: offered, deadline, .. } = trade.terms

  // A change of time zone doesn't rewrite a trade that was accepted or withdrawn.
  closes = if trade.outcome is none { exchange.closing_time(trade.terms, local) } else { deadline }
  shown = offered.map((turn_id, turn) => item_view(state, trade.terms, turn_id, turn))
  TradeView {
    id,
    status: exchange.status(state, trade, now, local),
    proposer,
    partner,
    give: shown.filter(turn => turn.holder == proposer),
    receive: shown.filter(turn => turn.holder == partner),
    offered_at: Timestamp.of(trade.offered_at),
    deadline: Timestamp.of(closes),
    closed_at: match trade.outcome {
      some(:accepted(at)) | some(:withdrawn(at)) => Timestamp.of(at)
      none => none
    },
  }
}

data TradesWanted is http.Query {
  status: Status?,
  cursor: Text = "",
  limit: PageSize = paging.usual_page_size,
}

// A server whose memory is full stops any request that needs much, so a page ends once its trades
// take this many bytes. That's enough for 100 of two turns each, even with the longest ids.
const max_page_bytes = 110_000

// The newest come first.
fn list(caller: SignedIn<Text>, request: Request, wanted: TradesWanted) -> Page<TradeView> {
  (now, local) = (Clock.now(), settings.Given<Zone>.get())
  database.read(request, state => {
    page = if access.is_manager(caller.role) {
      all = state.trades.all().reversed()
      all.page(
        wanted.cursor,
        wanted.limit,
        (id, trade) => wanted.view(state, id, trade, now, local),
        max_page_bytes,
      )
    } else {
      own = state.trades.all_with_key(it => it.party, caller.id).reversed()
      own.page(
        wanted.cursor,
        wanted.limit,
        (id, trade) => wanted.view(state, id, trade, now, local),
        max_page_bytes,
      )
    }

    Page { items: page.items, next: page.next }
  })
}

fn TradesWanted.view(
  self,
  state: State,
  id: Str,
  trade: Trade,
  now: Moment,
  local: Zone,
) -> TradeView? {
  if @status is some(status) and status != exchange.status(state, trade, now, local) { return none }
  view(state, id, trade, now, local)
}

fn show(caller: SignedIn<Text>, request: Request, id: Str) -> TradeView {
  (now, local) = (Clock.now(), settings.Given<Zone>.get())
  database.read(request, state => {
    view(state, id, access.visible_trade(state, id, caller.id, caller.role), now, local)
  })
}

fn offer(caller: SignedIn<Text>, request: Request, offered: Offer) -> Response {
  database.write(request, caller, (state, tx) => {
    local = settings.Given<Zone>.get()
    id = exchange.offer(edit state, edit tx, offered, local)
    http.json_of(201, view_saved(state, id, tx.now, local))
  })
}

fn accept(caller: SignedIn<Text>, request: Request, id: Str) -> Response {
  no_input.refuse_any(caller, request)
  database.write(request, caller, (state, tx) => {
    local = settings.Given<Zone>.get()
    exchange.accept(edit state, edit tx, id, local)
    http.json_of(200, view_saved(state, id, tx.now, local))
  })
}

// An offer that couldn't be taken back could still be accepted. So if there's no room for the
// request's idempotency key, this does without it. A repeat then hears that the offer is withdrawn.
fn withdraw(caller: SignedIn<Text>, request: Request, id: Str) -> Response {
  no_input.refuse_any(caller, request)
  database.write(request, caller, (state, tx) => {
    http.json_of(200, take_back(edit state, tx, id))
  }) catch error.Error { status: 507, .. } {
    http.json_of(200, database.change(caller, (state, tx) => {
      tx.allow_when_full()
      take_back(edit state, tx, id)
    }))
  }
}

fn take_back(edit state: State, tx: Tx, id: Str) -> TradeView {
  local = settings.Given<Zone>.get()
  exchange.withdraw(edit state, tx, id, local)
  view_saved(state, id, tx.now, local)
}

fn view_saved(state: State, id: Str, now: Moment, local: Zone) -> TradeView {
  view(state, id, state.trades.get(id) else panic("this change has just saved it"), now, local)
}
