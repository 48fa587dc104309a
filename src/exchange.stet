// The steps of a trade. Each is made in one change, for the farmer whose id is `tx.user_id`.
import error
import zone { Zone }
import server/saved_state { Tx }
import ./access
import ./bottleneck
import ./cutting
import ./loads
import ./midnight
import ./offers { Offer }
import ./refusals { bad_field }
import ./state { Part, State, Terms, Trade, Turn }
import ./trade_spec {
  are_turns_as_offered, can_be_accepted, can_be_offered, closes_at_midnight, is_as_listed,
  is_carried_out, is_handed_over, is_kept_or_new,
}
import ./trade_status { Status }

// Returns the new trade's id. An offer reserves nothing, so a turn may be in several.
pub fn offer(edit state: State, edit tx: Tx, offered: Offer, local: Zone) -> Text {
  claim if succeeds {
    state.trades.row(result) is some(trade) and closes_at_midnight(trade.terms, local)
  }

  claim if succeeds {
    (old state).trades.row(result) is none
      and state.trades.row(result) is some(trade)
      and trade.outcome is none
      and is_as_listed(trade.terms, offered, old tx.user_id, old state)
  }

  claim if can_be_offered(old state, offered, old tx.user_id, old tx.now, local) { succeeds }

  // An offer that wouldn't fit isn't made.
  claim if succeeds and loads.is_sound(old state, old tx.now) {
    state.trades.row(result) is some(trade)
      and loads.has_room_for(old state, trade.terms, old tx.now)
  }

  // Making an offer does nothing else.
  claim identical(state, State { ..old state, trades: state.trades })
  claim if succeeds { state.trades.differs_only_at((old state).trades, result) }

  access.check_is_farmer(state, tx)
  (proposer, partner) = (tx.user_id, offered.partner)
  if partner == proposer or not state.farmers.has(partner) {
    fail bad_field("partner", "must be another farmer")
  }

  var turns = Map<Text, Turn>(), parts = Map<Text, Part>()
  offers.add_items(edit turns, edit parts, state, offered.give, proposer, "give")
  offers.add_items(edit turns, edit parts, state, offered.receive, partner, "receive")

  // A cut affects the whole turn, so this doesn't go by the parts.
  period = bottleneck.period_of(turns.values())
  deadline = midnight.preceding(period.starts, local)
  if tx.now >= deadline {
    fail error.conflict("the midnight before the earliest turn has passed", code: "expired")
  }

  token_number = state.token_number_of(proposer)

  // allow(slow-guard): an offer has at most 200 turns
  terms = Terms { proposer, partner, turns, deadline, parts, token_number }
  id = tx.new_id()

  // The proposer hears at once if it wouldn't fit as things stand.
  var trial = copy state

  // allow(lost-edit): it's a dry run
  hand_over(edit trial, edit tx, id, terms)

  state.trades.insert(id, Trade { terms, offered_at: tx.now, outcome: none })
  id
}

// If the canal can't carry the trade, it stays open, since other trades may yet make room.
pub fn accept(edit state: State, edit tx: Tx, id: Str, local: Zone) {
  claim if (old state).trades.row(id) is some(trade)
      and can_be_accepted(old state, trade, old tx.user_id, old tx.now, local) {
    succeeds
  }

  claim if succeeds { state.trades.row(id)?.outcome is some(:accepted(_)) }
  claim if succeeds and loads.is_connected(state) {
    every at: Moment {
      loads.carries(state, at) or loads.asks_no_more(old state, state, at)
    }
  }

  var trade = access.visible_trade(state, id, tx.user_id, tx.role)
  if tx.user_id != trade.terms.partner {
    fail error.forbidden("only the farmer who was offered a trade can accept it")
  }

  current = trade_status.of(state, trade, tx.now, local)
  if current is not :open { fail not_open(current) }

  trade.outcome = :accepted(tx.now)
  state.trades.put(id, trade)
  hand_over(edit state, edit tx, id, trade.terms)
}

// An offer that has expired or is outdated can be withdrawn too.
pub fn withdraw(edit state: State, tx: Tx, id: Str, local: Zone) {
  claim succeeds
    == ((old state).trades.row(id) is some(trade)
      and tx.user_id == trade.terms.proposer
      and trade.outcome is none)
  claim if succeeds { state.trades.row(id)?.outcome is some(:withdrawn(_)) }

  var trade = access.visible_trade(state, id, tx.user_id, tx.role)
  if tx.user_id != trade.terms.proposer {
    fail error.forbidden("only the farmer who offered a trade can withdraw it")
  }

  if trade.outcome is not none { fail not_open(trade_status.of(state, trade, tx.now, local)) }
  trade.outcome = :withdrawn(tx.now)
  state.trades.put(id, trade)
}

fn not_open(current: Status) -> error.Error {
  error.conflict("the trade is {current}", code: "{current}")
}

// All of the turns move before the canal is checked, since one may make room for another.
fn hand_over(edit state: State, edit tx: Tx, trade_id: Str, terms: Terms) {
  require state.farmers.has(terms.proposer), state.farmers.has(terms.partner)
  proved require are_turns_as_offered(terms, state)
  claim is_carried_out(old state, state, trade_id, terms)
  claim if loads.has_room_for(old state, terms, terms.deadline) { succeeds }
  claim if succeeds and loads.is_connected(state) {
    every at: Moment {
      if terms.turns.any((_, turn) => turn.starts <= at < turn.ends) { loads.carries(state, at) }
    }
  }

  claim if succeeds and loads.is_connected(state) {
    every at: Moment {
      loads.carries(state, at) or loads.asks_no_more(old state, state, at)
    }
  }

  claim every now: Moment {
    if succeeds and loads.is_sound(old state, now) { loads.has_room_for(old state, terms, now) }
  }

  move_turns(edit state, edit tx, trade_id, terms)
  proof loads.other_moments_are_safe(old state, state)
  proof loads.moves_agreed_load(old state, state, terms)
  bottleneck.refuse_overload(state, bottleneck.period_of(terms.turns.values()))
}

fn move_turns(edit state: State, edit tx: Tx, trade_id: Str, terms: Terms) {
  proved require are_turns_as_offered(terms, state)
  claim is_carried_out(old state, state, trade_id, terms)

  listed = terms.turns.entry_list()
  for done, MapEntry { key: id, value: turn } in listed {
    invariant identical(state, State { ..old state, turns: state.turns })
    invariant state.turns.has_same_origin((old state).turns)
    invariant every each in 0..done {
      is_handed_over(state.turns.row(listed[each].key), listed[each].key, trade_id, terms)
    }

    invariant every each in done..listed.size {
      state.turns.row(listed[each].key) == listed[each].value
    }

    invariant every each: Text {
      terms.turns.has(each)
        or is_kept_or_new((old state).turns.row(each), state.turns.row(each), trade_id, terms)
    }

    invariant every farmer: Text {
      every at: Moment {
        loads.held(state, farmer, at)
          == loads.held(old state, farmer, at) + loads.gain(terms, listed[..done], farmer, at)
      }
    }

    move_turn(edit state, edit tx, trade_id, terms, id, turn)
  }
}

fn move_turn(edit state: State, edit tx: Tx, trade_id: Str, terms: Terms, id: Text, turn: Turn) {
  proved require terms.turns.get(id) == turn, state.turns.row(id) == turn
  claim identical(state, State { ..old state, turns: state.turns })
  claim state.turns.has_same_origin((old state).turns)
  claim is_handed_over(state.turns.row(id), id, trade_id, terms)
  claim every other: Text {
    if terms.turns.has(other) {
      other == id or identical(state.turns.row(other), (old state).turns.row(other))
    } else {
      is_kept_or_new((old state).turns.row(other), state.turns.row(other), trade_id, terms)
    }
  }

  claim every farmer: Text {
    every at: Moment {
      loads.held(state, farmer, at)
        == loads.held(old state, farmer, at) + loads.gain_from(terms, id, turn, farmer, at)
    }
  }

  taker = terms.other_party(turn.holder)
  part = terms.parts.get(id) else {
    state.turns.put(id, Turn { ..turn, holder: taker, last_trade: trade_id })
    return
  }

  pieces = cutting.pieces(id, turn, part, taker, trade_id)
  for done, piece in pieces {
    invariant identical(state, State { ..old state, turns: state.turns })
    invariant state.turns.has_same_origin((old state).turns)
    invariant every other: Text {
      if terms.turns.has(other) {
        identical(state.turns.row(other), (old state).turns.row(other))
      } else {
        is_kept_or_new((old state).turns.row(other), state.turns.row(other), trade_id, terms)
      }
    }

    invariant every farmer: Text {
      every at: Moment {
        loads.held(state, farmer, at)
          == loads.held(old state, farmer, at)
            + pieces[..done].sum(each => each.held_by(farmer, at))
      }
    }

    // `insert` can't see that an id was in use if this trade has just cut its turn.
    piece_id = tx.new_id()
    if terms.turns.has(piece_id) { panic("ids are never used twice") }
    state.turns.insert(piece_id, piece)
  }

  state.turns.remove(id)
}
