// The steps of a trade. Each is made in one change, for the farmer whose id is `tx.user_id`.
import error
import json { Json }
import zone { Zone }
import server/saved_state { Tx }
import ./access
import ./bottleneck
import ./canal { Slug }
import ./loads { Swap }
import ./midnight
import ./state { State, Terms, Trade, Turn }

type TurnIds = List<Text> where it.size <= 100, "must have at most 100 turns"

// What the proposer would give their partner, and receive from them. One of those may be nothing.
pub data Offer { partner: Slug, give: TurnIds = [], receive: TurnIds = [] }
  where not (give.is_empty() and receive.is_empty()), "must give or receive at least one turn"

pub Offer is Json

// Only the first three are stored. The others follow from the time and the schedule.
pub type Status = open | accepted | withdrawn | expired | outdated

pub fn status(state: State, trade: Trade, now: Moment, local: Zone) -> Status {
  match trade.outcome {
    some(:accepted(_)) => :accepted
    some(:withdrawn(_)) => :withdrawn
    none if now >= closing_time(trade.terms, local) => :expired
    none if trade.terms.turns.any((id, turn) => state.turns.get(id) != turn) => :outdated
    none => :open
  }
}

// An offer closes at the deadline that it was made with, or sooner if the time zone or its rules
// have changed since then, and brought midnight forward.
pub fn closing_time(terms: Terms, local: Zone) -> Moment {
  claim every now: Moment { (now < result) == is_in_time(terms, now, local) }

  var closes = terms.deadline
  for _, turn in terms.turns { closes = min(closes, midnight.preceding(turn.starts, local)) }
  closes
}

spec fn is_in_time(terms: Terms, now: Moment, local: Zone) -> Bool {
  now < terms.deadline
    and every _, turn in terms.turns { now < midnight.preceding(turn.starts, local) }
}

// Returns the new trade's id. An offer reserves nothing, so a turn may be in several.
pub fn offer(edit state: State, edit tx: Tx, offered: Offer, local: Zone) -> Text {
  claim if succeeds {
    state.trades.row(result) is some(trade) and closes_at_midnight(trade.terms, local)
  }

  claim if succeeds {
    (old state).trades.row(result) is none
      and state.trades.row(result) is some(trade)
      and trade.outcome is none
      and is_as_listed(trade.terms, offered, old tx.user_id, old state)
  }

  claim if can_be_offered(old state, offered, old tx.user_id, old tx.now, local) { succeeds }

  // Making an offer does nothing else.
  claim identical(state, State { ..old state, trades: state.trades })
  claim if succeeds { state.trades.differs_only_at((old state).trades, result) }

  access.check_is_farmer(state, tx)
  (proposer, partner) = (tx.user_id, offered.partner)
  if partner == proposer or not state.farmers.has(partner) {
    fail error.with_field(error.bad_request("must be another farmer"), "partner")
  }

  var turns = Map<Text, Turn>()
  add_held_turns(edit turns, state, offered.give, proposer, "give")
  add_held_turns(edit turns, state, offered.receive, partner, "receive")

  period = bottleneck.period_of(turns.values())
  deadline = midnight.preceding(period.starts, local)
  if tx.now >= deadline {
    fail error.conflict("the midnight before the earliest turn has passed", code: "expired")
  }

  // allow(slow-guard): an offer has at most 200 turns
  terms = Terms { proposer, partner, turns, deadline }
  id = tx.new_id()

  // The proposer hears at once if it wouldn't fit as things stand.
  var trial = copy state

  // allow(lost-edit): it's a dry run
  hand_over(edit trial, id, terms)

  state.trades.insert(id, Trade { terms, offered_at: tx.now, outcome: none })
  id
}

// Two farmers would trade turns that they hold, none is listed twice, each has its midnight still
// to come, and the canal has room.
spec fn can_be_offered(
  state: State,
  offered: Offer,
  proposer: Text,
  now: Moment,
  local: Zone,
) -> Bool {
  Offer { partner, give, receive } = offered
  proposer != partner
    and give.all_distinct(id => id)
    and receive.all_distinct(id => id)
    and (every id in give { can_be_listed(state, id, proposer, now, local) })
    and (every id in receive { can_be_listed(state, id, partner, now, local) })
    and loads.has_room_for(
      state,
      Swap { first: proposer, second: partner, ids: give + receive },
      now,
    )
}

spec fn can_be_listed(state: State, id: Text, holder: Text, now: Moment, local: Zone) -> Bool {
  state.turns.row(id) is some(turn)
    and turn.holder == holder
    and now < midnight.preceding(turn.starts, local)
}

spec fn closes_at_midnight(terms: Terms, local: Zone) -> Bool {
  any _, earliest in terms.turns {
    terms.deadline == midnight.preceding(earliest.starts, local)
      and every _, turn in terms.turns { earliest.starts <= turn.starts }
  }
}

// The terms have the listed turns as they're now stored, and no others. Those to give are the
// proposer's and those to receive are the partner's, so each would go the way that was asked.
spec fn is_as_listed(terms: Terms, offered: Offer, proposer: Str, state: State) -> Bool {
  terms.proposer == proposer
    and terms.partner == offered.partner
    and (every id in offered.give { terms.turns.get(id)?.holder == proposer })
    and (every id in offered.receive { terms.turns.get(id)?.holder == offered.partner })
    and every id, turn in terms.turns {
      (offered.give.has(id) or offered.receive.has(id)) and state.turns.row(id) == turn
    }
}

fn add_held_turns(edit turns: Map<Text, Turn>, state: State, ids: [Text], holder: Str, field: Str) {
  claim succeeds
    == (ids.all_distinct(id => id) and every id in ids {
      state.turns.row(id)?.holder == holder and not (old turns).has(id)
    })

  claim if succeeds {
    every id: Text {
      turns.get(id) == if ids.has(id) { state.turns.row(id) } else { (old turns).get(id) }
    }
  }

  for index, id in ids {
    invariant every each in ids[..index] {
      state.turns.row(each)?.holder == holder and not (old turns).has(each)
    }

    invariant every each: Text {
      turns.get(each)
        == if ids[..index].has(each) { state.turns.row(each) } else { (old turns).get(each) }
    }

    turn = error.check_field("{field}[{index}]", state.turns.get(id), "isn't a turn")
    if turns.has(id) {
      fail error.with_field(error.bad_request("is listed twice"), "{field}[{index}]")
    }

    if turn.holder != holder {
      refusal = error.conflict("that turn is held by someone else", code: "not_held")
      fail error.with_field(refusal, "{field}[{index}]")
    }

    turns[id] = turn
  }
}

// If the canal can't carry the trade, it stays open, since other trades may yet make room.
pub fn accept(edit state: State, tx: Tx, id: Str, local: Zone) {
  claim if (old state).trades.row(id) is some(trade)
      and can_be_accepted(old state, trade, tx.user_id, tx.now, local) {
    succeeds
  }

  claim if succeeds { state.trades.row(id)?.outcome is some(:accepted(_)) }

  var trade = access.visible_trade(state, id, tx.user_id, tx.role)
  if tx.user_id != trade.terms.partner {
    fail error.forbidden("only the farmer who was offered a trade can accept it")
  }

  current = status(state, trade, tx.now, local)
  if current is not :open { fail not_open(current) }

  trade.outcome = :accepted(tx.now)
  state.trades.put(id, trade)
  hand_over(edit state, id, trade.terms)
}

// The partner answers an open offer in time, its turns are as they were, and the canal has room.
spec fn can_be_accepted(state: State, trade: Trade, farmer: Str, now: Moment, local: Zone) -> Bool {
  Terms { proposer, partner, turns, .. } = trade.terms
  farmer == partner
    and trade.outcome is none
    and is_in_time(trade.terms, now, local)
    and (every id, turn in turns { state.turns.row(id) == turn })
    and loads.has_room_for(state, Swap { first: proposer, second: partner, ids: turns.keys() }, now)
}

// An offer that has expired or is outdated can be withdrawn too.
pub fn withdraw(edit state: State, tx: Tx, id: Str, local: Zone) {
  claim succeeds
    == ((old state).trades.row(id) is some(trade)
      and tx.user_id == trade.terms.proposer
      and trade.outcome is none)
  claim if succeeds { state.trades.row(id)?.outcome is some(:withdrawn(_)) }

  var trade = access.visible_trade(state, id, tx.user_id, tx.role)
  if tx.user_id != trade.terms.proposer {
    fail error.forbidden("only the farmer who offered a trade can withdraw it")
  }

  if trade.outcome is not none { fail not_open(status(state, trade, tx.now, local)) }
  trade.outcome = :withdrawn(tx.now)
  state.trades.put(id, trade)
}

fn not_open(current: Status) -> error.Error {
  error.conflict("the trade is {current}", code: "{current}")
}

// All of the turns move before the canal is checked, since one may make room for another.
fn hand_over(edit state: State, trade_id: Str, terms: Terms) {
  require state.farmers.has(terms.proposer), state.farmers.has(terms.partner)
  claim identical(state, State { ..old state, turns: state.turns })
  claim every id: Text {
    if terms.turns.get(id) is some(held) {
      state.turns.row(id) is some(moved) and is_handed_over(held, moved, trade_id, terms)
    } else {
      identical(state.turns.row(id), (old state).turns.row(id))
    }
  }

  claim if loads.is_sound(state, terms.deadline) { succeeds }
  claim if succeeds and loads.is_connected(state) {
    every at: Moment {
      if terms.turns.any((_, turn) => turn.starts <= at < turn.ends) { loads.carries(state, at) }
    }
  }

  for id, turn in terms.turns {
    holder = if turn.holder == terms.proposer { terms.partner } else { terms.proposer }
    state.turns.put(id, Turn { ..turn, holder, last_trade: trade_id })
  }

  bottleneck.refuse_overload(state, bottleneck.period_of(terms.turns.values()))
}

spec fn is_handed_over(held: Turn, moved: Turn, trade_id: Str, terms: Terms) -> Bool {
  moved.holder == (if held.holder == terms.proposer { terms.partner } else { terms.proposer })
    and moved.last_trade == trade_id
    and (moved.starts, moved.ends, moved.flow) == (held.starts, held.ends, held.flow)
}
