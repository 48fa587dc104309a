// The routes for trades.
import error
import json { Json }
import settings
import time { Timestamp }
import zone { Zone }
import server/http { Request, Response, SignedIn }
import server/saved_state { Tx }
import server/store
import server/verbs { Verbs }
import ./access
import ./canal { Flow, Slug }
import ./exchange
import ./no_input
import ./offers { Offer }
import ./paging { Page, PageSize }
import ./state { State, Terms, Trade, Turn, database }
import ./trade_status { Status }

pub fn add_routes(edit router: http.Router<Text>) {
  router.read("GET /trades", list)
  router.read("GET /trades/:id", show)
  router.write("POST /trades", offer)
  router.write("POST /trades/:id/accept", accept)
  router.write("POST /trades/:id/withdraw", withdraw)
}

// A trade's status and deadline depend on the time, and on the zone whose midnights count.
data AsOf { now: Moment, local: Frozen<Zone> }

fn AsOf.new(now: Moment) -> AsOf { AsOf { now, local: settings.Given<Zone>.get() } }

// What would change hands of the turn with this id. If that's only a part, `part_of` is the whole.
data ItemView {
  id: Text,
  holder: Text,
  gate: Slug,
  starts: Timestamp,
  ends: Timestamp,
  flow: Flow,
  part_of: WholeView?,
}

ItemView is Json { writes_null = true }

data WholeView { starts: Timestamp, ends: Timestamp, flow: Flow }

fn item_view(state: State, terms: Terms, id: Str, turn: Turn) -> ItemView {
  part = terms.traded_part(id, turn)
  whole = WholeView {
    starts: Timestamp.of(turn.starts),
    ends: Timestamp.of(turn.ends),
    flow: turn.flow,
  }

  ItemView {
    id,
    holder: turn.holder,
    gate: state.segment(state.gate_of(turn.holder)).id,
    starts: Timestamp.of(part.starts),
    ends: Timestamp.of(part.ends),
    flow: part.flow,
    part_of: if terms.parts.has(id) { whole } else { none },
  }
}

// `give` and `receive` are from the proposer's side, and show the turns as they were when offered.
data TradeView is Json {
  id: Text,
  status: Status,
  proposer: Text,
  partner: Text,
  give: List<ItemView>,
  receive: List<ItemView>,
  offered_at: Timestamp,
  deadline: Timestamp,
  closed_at: Timestamp?,
}

fn view(state: State, id: Str, trade: Trade, as_of: AsOf) -> TradeView {
  Terms { proposer, partner, turns: offered, deadline, .. } = trade.terms
  AsOf { now, local } = as_of

  // A change of time zone doesn't rewrite a trade that was accepted or withdrawn.
  closes = if trade.outcome is none {
    trade_status.closing_time(trade.terms, local)
  } else {
    deadline
  }

  shown = offered.map((turn_id, turn) => item_view(state, trade.terms, turn_id, turn))
  TradeView {
    id,
    status: trade_status.of(state, trade, now, local),
    proposer,
    partner,
    give: shown.filter(turn => turn.holder == proposer),
    receive: shown.filter(turn => turn.holder == partner),
    offered_at: Timestamp.of(trade.offered_at),
    deadline: Timestamp.of(closes),
    closed_at: match trade.outcome {
      some(:accepted(at)) | some(:withdrawn(at)) => Timestamp.of(at)
      none => none
    },
  }
}

data TradesWanted is http.Query {
  status: Status?,
  cursor: Text = "",
  limit: PageSize = paging.usual_page_size,
}

fn TradesWanted.includes(self, state: State, trade: Trade, as_of: AsOf) -> Bool {
  @status is none or @status == trade_status.of(state, trade, as_of.now, as_of.local)
}

fn list(caller: SignedIn<Text>, request: Request, wanted: TradesWanted) -> Page<TradeView> {
  as_of = AsOf(Clock.now())
  database.read(request, state => if access.is_manager(caller.role) {
    page_of(state.trades.all(), state, wanted, as_of)
  } else {
    page_of(state.trades.all_with_key(it => it.party, caller.id), state, wanted, as_of)
  })
}

// A server whose memory is full stops any request that needs much, so a page ends once its trades
// take this many bytes. That's enough for 100 of two turns each, even with the longest ids.
const max_page_bytes = 110_000

// The newest come first.
fn page_of<Order: store.Order<Text, Trade, store.InMemory>>(
  take trades: store.Iter<Text, Trade, store.InMemory, Order>,
  state: State,
  wanted: TradesWanted,
  as_of: AsOf,
) -> Page<TradeView> {
  require not trades.has_started

  page = trades.reversed().page(wanted.cursor, wanted.limit, (id, trade) => {
    if wanted.includes(state, trade, as_of) { some(view(state, id, trade, as_of)) } else { none }
  }, max_page_bytes)

  Page { items: page.items, next: page.next }
}

fn show(caller: SignedIn<Text>, request: Request, id: Str) -> TradeView {
  as_of = AsOf(Clock.now())
  database.read(request, state => {
    view(state, id, access.visible_trade(state, id, caller.id, caller.role), as_of)
  })
}

fn offer(caller: SignedIn<Text>, request: Request, offered: Offer) -> Response {
  database.write(request, caller, (state, tx) => {
    as_of = AsOf(tx.now)
    id = exchange.offer(edit state, edit tx, offered, as_of.local)
    http.json_of(201, view(state, id, state.trade(id), as_of))
  })
}

fn accept(caller: SignedIn<Text>, request: Request, id: Str) -> Response {
  no_input.refuse_any(caller, request)
  database.write(request, caller, (state, tx) => {
    as_of = AsOf(tx.now)
    exchange.accept(edit state, edit tx, id, as_of.local)
    http.json_of(200, view(state, id, state.trade(id), as_of))
  })
}

// An offer that couldn't be taken back could still be accepted. So if there's no room for the
// request's idempotency key, this does without it. A repeat then hears that the offer is withdrawn.
fn withdraw(caller: SignedIn<Text>, request: Request, id: Str) -> Response {
  no_input.refuse_any(caller, request)
  database.write(request, caller, (state, tx) => {
    http.json_of(200, take_back(edit state, tx, id))
  }) catch error.Error { status: 507, .. } {
    http.json_of(200, database.change(caller, (state, tx) => {
      tx.allow_when_full()
      take_back(edit state, tx, id)
    }))
  }
}

fn take_back(edit state: State, tx: Tx, id: Str) -> TradeView {
  as_of = AsOf(tx.now)
  exchange.withdraw(edit state, tx, id, as_of.local)
  view(state, id, state.trade(id), as_of)
}
