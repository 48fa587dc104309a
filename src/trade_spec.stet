// What a fair offer is, and what each step of a trade should do. Only claims use this. Keep it
// apart from the code that it judges, so that one slip can't change both.
import zone { Zone }
import ./loads
import ./midnight
import ./offers { Item, Offer }
import ./state { Part, State, Terms, Trade, Turn, is_agreed_piece }

// ## Offering

// Two farmers would trade turns that they hold, or parts of those, none is listed twice, each has
// its midnight still to come, and the canal has room for what's listed.
pub spec fn can_be_offered(
  state: State,
  offered: Offer,
  proposer: Text,
  now: Moment,
  local: Zone,
) -> Bool {
  Offer { partner, give, receive } = offered
  proposer != partner
    and state.farmers.row(proposer) is not none
    and state.farmers.row(partner) is not none
    and give.all_distinct(item => item.turn_id())
    and receive.all_distinct(item => item.turn_id())
    and (every item in give { can_be_listed(state, item, proposer, now, local) })
    and (every item in receive { can_be_listed(state, item, partner, now, local) })
    and every terms: Terms {
      if is_as_listed(terms, offered, proposer, state) { loads.has_room_for(state, terms, now) }
    }
}

spec fn can_be_listed(state: State, item: Item, holder: Text, now: Moment, local: Zone) -> Bool {
  is_held(state, item, holder)
    and state.turns.row(item.turn_id()) is some(turn)
    and now < midnight.preceding(turn.starts, local)
}

pub spec fn is_held(state: State, item: Item, holder: Str) -> Bool {
  state.turns.row(item.turn_id()) is some(turn)
    and turn.holder == holder
    and item.part_of(turn) is not none
}

pub spec fn closes_at_midnight(terms: Terms, local: Zone) -> Bool {
  any _, earliest in terms.turns {
    terms.deadline == midnight.preceding(earliest.starts, local)
      and every _, turn in terms.turns { earliest.starts <= turn.starts }
  }
}

// The terms have the listed turns as they're now stored, and no others. Those to give are the
// proposer's and those to receive are the partner's, so each would go the way that was asked.
pub spec fn is_as_listed(terms: Terms, offered: Offer, proposer: Str, state: State) -> Bool {
  terms.proposer == proposer
    and terms.partner == offered.partner
    and (every item in offered.give { has_item(terms.turns, terms.parts, item, proposer) })
    and (every item in offered.receive {
      has_item(terms.turns, terms.parts, item, offered.partner)
    })
    and every id, turn in terms.turns {
      (lists(offered.give, id) or lists(offered.receive, id)) and state.turns.row(id) == turn
    }
}

pub spec fn lists(items: [Item], id: Text) -> Bool {
  any item in items { item.turn_id() == id }
}

// The item's turn is the holder's, and what would change hands of it is just what the item asks
// for.
pub spec fn has_item(
  turns: Map<Text, Turn>,
  parts: Map<Text, Part>,
  item: Item,
  holder: Str,
) -> Bool {
  turns.get(item.turn_id()) is some(turn)
    and turn.holder == holder
    and item.part_of(turn) == (parts.get(item.turn_id()) else turn.whole())
}

pub spec fn has_only_true_parts(turns: Map<Text, Turn>, parts: Map<Text, Part>) -> Bool {
  every id, part in parts {
    turns.get(id) is some(turn) and turn.contains(part) and part != turn.whole()
  }
}

// ## Accepting

// The partner answers an open offer in time, its proposer's token and its turns are as they were,
// and the canal has room.
pub spec fn can_be_accepted(
  state: State,
  trade: Trade,
  farmer: Str,
  now: Moment,
  local: Zone,
) -> Bool {
  farmer == trade.terms.partner
    and trade.outcome is none
    and is_in_time(trade.terms, now, local)
    and state.farmers.row(trade.terms.proposer)?.token_number == trade.terms.token_number
    and are_turns_as_offered(trade.terms, state)
    and loads.has_room_for(state, trade.terms, now)
}

pub spec fn is_in_time(terms: Terms, now: Moment, local: Zone) -> Bool {
  now < terms.deadline
    and every _, turn in terms.turns { now < midnight.preceding(turn.starts, local) }
}

pub spec fn are_turns_as_offered(terms: Terms, state: State) -> Bool {
  every id, turn in terms.turns { state.turns.row(id) == turn }
}

// ## Handing over

pub spec fn is_carried_out(before: State, after: State, trade_id: Str, terms: Terms) -> Bool {
  identical(after, State { ..before, turns: after.turns })
    and loads.moves_agreed_water(before, after, terms)
    and every id: Text {
      if terms.turns.has(id) {
        is_handed_over(after.turns.row(id), id, trade_id, terms)
      } else {
        is_kept_or_new(before.turns.row(id), after.turns.row(id), trade_id, terms)
      }
    }
}

pub spec fn is_handed_over(row: Turn?, id: Text, trade_id: Str, terms: Terms) -> Bool {
  if terms.parts.has(id) { return row is none }
  terms.turns.get(id) is some(held)
    and row is some(moved)
    and moved.holder == (if held.holder == terms.proposer { terms.partner } else { terms.proposer })
    and moved.last_trade == trade_id
    and moved.cut_from == held.cut_from
    and (moved.starts, moved.ends, moved.flow) == (held.starts, held.ends, held.flow)
}

// The row is as it was, or else it's a new piece of one of the trade's turns.
pub spec fn is_kept_or_new(was: Turn?, row: Turn?, trade_id: Str, terms: Terms) -> Bool {
  identical(row, was)
    or (was is none
      and row is some(piece)
      and piece.last_trade == trade_id
      and is_agreed_piece(terms, piece))
}
