// The three steps of a trade. Each is made in one change, for the farmer whose id is `tx.user_id`.
// trade_spec.stet defines the terms that their claims use.
import error
import zone { Zone }
import server/saved_state { Tx }
import ./access
import ./bottleneck
import ./handover { hand_over }
import ./loads
import ./midnight
import ./offers { Offer }
import ./refusals { bad_field }
import ./state { Part, State, Terms, Trade, Turn }
import ./trade_spec { can_be_accepted, can_be_offered, closes_at_midnight, is_as_listed }
import ./trade_status { Status }

// Returns the new trade's id. An offer reserves nothing, so a turn may be in several.
pub fn offer(edit state: State, edit tx: Tx, offered: Offer, local: Zone) -> Text {
  claim if succeeds {
    state.trades.row(result) is some(trade) and closes_at_midnight(trade.terms, local)
  }

  claim if succeeds {
    (old state).trades.row(result) is none
      and state.trades.row(result) is some(trade)
      and trade.outcome is none
      and is_as_listed(trade.terms, offered, old tx.user_id, old state)
  }

  claim if can_be_offered(old state, offered, old tx.user_id, old tx.now, local) { succeeds }

  // An offer that wouldn't fit isn't made.
  claim if succeeds and loads.is_sound(old state, old tx.now) {
    state.trades.row(result) is some(trade)
      and loads.has_room_for(old state, trade.terms, old tx.now)
  }

  // Making an offer does nothing else.
  claim identical(state, State { ..old state, trades: state.trades })
  claim if succeeds { state.trades.differs_only_at((old state).trades, result) }

  access.check_is_farmer(state, tx)
  (proposer, partner) = (tx.user_id, offered.partner)
  if partner == proposer or not state.farmers.has(partner) {
    fail bad_field("partner", "must be another farmer")
  }

  var turns = Map<Text, Turn>(), parts = Map<Text, Part>()
  offers.add_items(edit turns, edit parts, state, offered.give, proposer, "give")
  offers.add_items(edit turns, edit parts, state, offered.receive, partner, "receive")

  // A cut affects the whole turn, so this doesn't go by the parts.
  period = bottleneck.period_of(turns.values())
  deadline = midnight.preceding(period.starts, local)
  if tx.now >= deadline {
    fail error.conflict("the midnight before the earliest turn has passed", code: "expired")
  }

  token_number = state.token_number_of(proposer)

  // allow(slow-guard): an offer has at most 200 turns
  terms = Terms { proposer, partner, turns, deadline, parts, token_number }
  id = tx.new_id()

  // The proposer hears at once if it wouldn't fit as things stand.
  var trial = copy state

  // allow(lost-edit): it's a dry run
  hand_over(edit trial, edit tx, id, terms)

  state.trades.insert(id, Trade { terms, offered_at: tx.now, outcome: none })
  id
}

// If the canal can't carry the trade, it stays open, since other trades may yet make room.
pub fn accept(edit state: State, edit tx: Tx, id: Str, local: Zone) {
  claim if (old state).trades.row(id) is some(trade)
      and can_be_accepted(old state, trade, old tx.user_id, old tx.now, local) {
    succeeds
  }

  claim if succeeds { state.trades.row(id)?.outcome is some(:accepted(_)) }
  claim if succeeds and loads.is_connected(state) {
    every at: Moment {
      loads.carries(state, at) or loads.asks_no_more(old state, state, at)
    }
  }

  var trade = access.visible_trade(state, id, tx.user_id, tx.role)
  if tx.user_id != trade.terms.partner {
    fail error.forbidden("only the farmer who was offered a trade can accept it")
  }

  current = trade_status.of(state, trade, tx.now, local)
  if current is not :open { fail not_open(current) }

  trade.outcome = :accepted(tx.now)
  state.trades.put(id, trade)
  hand_over(edit state, edit tx, id, trade.terms)
}

// An offer that has expired or is outdated can be withdrawn too.
pub fn withdraw(edit state: State, tx: Tx, id: Str, local: Zone) {
  claim succeeds
    == ((old state).trades.row(id) is some(trade)
      and tx.user_id == trade.terms.proposer
      and trade.outcome is none)
  claim if succeeds { state.trades.row(id)?.outcome is some(:withdrawn(_)) }

  var trade = access.visible_trade(state, id, tx.user_id, tx.role)
  if tx.user_id != trade.terms.proposer {
    fail error.forbidden("only the farmer who offered a trade can withdraw it")
  }

  if trade.outcome is not none { fail not_open(trade_status.of(state, trade, tx.now, local)) }
  trade.outcome = :withdrawn(tx.now)
  state.trades.put(id, trade)
}

fn not_open(current: Status) -> error.Error {
  error.conflict("the trade is {current}", code: "{current}")
}
