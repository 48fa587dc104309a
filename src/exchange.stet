// The steps of a trade. Each is made in one change, for the farmer whose id is `tx.user_id`.
import error
import json { Json }
import time { Timestamp }
import zone { Zone }
import server/saved_state { Tx }
import ./access
import ./bottleneck
import ./canal { Flow, Slug }
import ./cutting
import ./loads
import ./midnight
import ./refusals { bad_field }
import ./state { Part, State, Terms, Trade, Turn }
import ./trade_spec {
  are_turns_as_offered, can_be_accepted, can_be_offered, closes_at_midnight, has_item,
  has_only_true_parts, is_as_listed, is_carried_out, is_handed_over, is_held, is_in_time,
  is_kept_or_new, lists,
}

// Whatever is left out is the turn's own.
pub data PartWanted { turn: Text, starts: Timestamp?, ends: Timestamp?, flow: Flow? }

// An offer lists a turn by its id, or a part of one.
pub type Item = whole(Text) | part(PartWanted)
pub Item is Json { tag = :untagged }

pub fn Item.turn_id(self) -> Text {
  match self {
    :whole(id) => id
    :part(wanted) => wanted.turn
  }
}

// Returns none if that's empty, or isn't all within the turn.
pub fn Item.part_of(self, turn: Turn) -> Part? {
  claim if self is :whole(_) {
    result == Part { starts: turn.starts, ends: turn.ends, flow: turn.flow }
  }

  claim if self is :part(asked) {
    first = if asked.starts is some(time) { time.moment() } else { turn.starts }
    last = if asked.ends is some(time) { time.moment() } else { turn.ends }
    amount = asked.flow else turn.flow
    match result {
      some(part) =>
        (part.starts, part.ends, part.flow) == (first, last, amount) and turn.contains(part)
      none => first < turn.starts or last > turn.ends or first >= last or amount > turn.flow
    }
  }

  :part(wanted) = self else return turn.whole()
  starts = wanted.starts.map(time => time.moment()) else turn.starts
  ends = wanted.ends.map(time => time.moment()) else turn.ends
  flow = wanted.flow else turn.flow
  if not (turn.starts <= starts < ends <= turn.ends and flow <= turn.flow) { return none }
  Part { starts, ends, flow }
}

type Items = List<Item> where it.size <= 100, "must have at most 100 turns"

// What the proposer would give their partner, and receive from them. One of those may be nothing.
pub data Offer { partner: Slug, give: Items = [], receive: Items = [] }
  where not (give.is_empty() and receive.is_empty()), "must give or receive at least one turn"

pub Offer is Json

// Only the first three are stored. The others follow from the time, the tokens and the schedule.
pub type Status = open | accepted | withdrawn | expired | outdated

pub fn status(state: State, trade: Trade, now: Moment, local: Zone) -> Status {
  match trade.outcome {
    some(:accepted(_)) => :accepted
    some(:withdrawn(_)) => :withdrawn
    none if now >= closing_time(trade.terms, local) => :expired
    none if trade.terms.token_number != state.token_number_of(trade.terms.proposer) => :outdated
    none if trade.terms.turns.any((id, turn) => state.turns.get(id) != turn) => :outdated
    none => :open
  }
}

// An offer closes at the deadline that it was made with, or sooner if the time zone or its rules
// have changed since then, and brought midnight forward.
pub fn closing_time(terms: Terms, local: Zone) -> Moment {
  claim every now: Moment { (now < result) == is_in_time(terms, now, local) }

  var closes = terms.deadline
  for _, turn in terms.turns { closes = min(closes, midnight.preceding(turn.starts, local)) }
  closes
}

// Returns the new trade's id. An offer reserves nothing, so a turn may be in several.
pub fn offer(edit state: State, edit tx: Tx, offered: Offer, local: Zone) -> Text {
  claim if succeeds {
    state.trades.row(result) is some(trade) and closes_at_midnight(trade.terms, local)
  }

  claim if succeeds {
    (old state).trades.row(result) is none
      and state.trades.row(result) is some(trade)
      and trade.outcome is none
      and is_as_listed(trade.terms, offered, old tx.user_id, old state)
  }

  claim if can_be_offered(old state, offered, old tx.user_id, old tx.now, local) { succeeds }

  // An offer that wouldn't fit isn't made.
  claim if succeeds and loads.is_sound(old state, old tx.now) {
    state.trades.row(result) is some(trade)
      and loads.has_room_for(old state, trade.terms, old tx.now)
  }

  // Making an offer does nothing else.
  claim identical(state, State { ..old state, trades: state.trades })
  claim if succeeds { state.trades.differs_only_at((old state).trades, result) }

  access.check_is_farmer(state, tx)
  (proposer, partner) = (tx.user_id, offered.partner)
  if partner == proposer or not state.farmers.has(partner) {
    fail bad_field("partner", "must be another farmer")
  }

  var turns = Map<Text, Turn>(), parts = Map<Text, Part>()
  add_items(edit turns, edit parts, state, offered.give, proposer, "give")
  add_items(edit turns, edit parts, state, offered.receive, partner, "receive")

  // A cut affects the whole turn, so this doesn't go by the parts.
  period = bottleneck.period_of(turns.values())
  deadline = midnight.preceding(period.starts, local)
  if tx.now >= deadline {
    fail error.conflict("the midnight before the earliest turn has passed", code: "expired")
  }

  token_number = state.token_number_of(proposer)

  // allow(slow-guard): an offer has at most 200 turns
  terms = Terms { proposer, partner, turns, deadline, parts, token_number }
  id = tx.new_id()

  // The proposer hears at once if it wouldn't fit as things stand.
  var trial = copy state

  // allow(lost-edit): it's a dry run
  hand_over(edit trial, edit tx, id, terms)

  state.trades.insert(id, Trade { terms, offered_at: tx.now, outcome: none })
  id
}

fn add_items(
  edit turns: Map<Text, Turn>,
  edit parts: Map<Text, Part>,
  state: State,
  items: [Item],
  holder: Str,
  field: Str,
) {
  proved require has_only_true_parts(turns, parts)
  claim has_only_true_parts(turns, parts)
  claim succeeds
    == (items.all_distinct(item => item.turn_id()) and every item in items {
      is_held(state, item, holder) and not (old turns).has(item.turn_id())
    })

  claim if succeeds {
    every item in items { has_item(turns, parts, item, holder) }
  }

  claim if succeeds {
    every id: Text {
      if lists(items, id) {
        turns.get(id) == state.turns.row(id)
      } else {
        turns.get(id) == (old turns).get(id) and parts.get(id) == (old parts).get(id)
      }
    }
  }

  for index, item in items {
    invariant has_only_true_parts(turns, parts)
    invariant items[..index].all_distinct(each => each.turn_id())
    invariant every each in items[..index] {
      is_held(state, each, holder) and not (old turns).has(each.turn_id())
    }

    invariant every each in items[..index] { has_item(turns, parts, each, holder) }
    invariant every each: Text {
      if lists(items[..index], each) {
        turns.get(each) == state.turns.row(each)
      } else {
        turns.get(each) == (old turns).get(each) and parts.get(each) == (old parts).get(each)
      }
    }

    (id, item_field) = (item.turn_id(), "{field}[{index}]")
    turn = error.check_field(item_field, state.turns.get(id), "isn't a turn")
    if turns.has(id) { fail bad_field(item_field, "is listed twice") }

    part = error.check_field(
      item_field,
      item.part_of(turn),
      "must be within the turn's period and flow, and end after it starts",
    )

    if turn.holder != holder {
      refusal = error.conflict("that turn is held by someone else", code: "not_held")
      fail error.with_field(refusal, item_field)
    }

    turns[id] = turn
    if part != turn.whole() { parts[id] = part }
  }
}

// If the canal can't carry the trade, it stays open, since other trades may yet make room.
pub fn accept(edit state: State, edit tx: Tx, id: Str, local: Zone) {
  claim if (old state).trades.row(id) is some(trade)
      and can_be_accepted(old state, trade, old tx.user_id, old tx.now, local) {
    succeeds
  }

  claim if succeeds { state.trades.row(id)?.outcome is some(:accepted(_)) }
  claim if succeeds and loads.is_connected(state) {
    every at: Moment {
      loads.carries(state, at) or loads.asks_no_more(old state, state, at)
    }
  }

  var trade = access.visible_trade(state, id, tx.user_id, tx.role)
  if tx.user_id != trade.terms.partner {
    fail error.forbidden("only the farmer who was offered a trade can accept it")
  }

  current = status(state, trade, tx.now, local)
  if current is not :open { fail not_open(current) }

  trade.outcome = :accepted(tx.now)
  state.trades.put(id, trade)
  hand_over(edit state, edit tx, id, trade.terms)
}

// An offer that has expired or is outdated can be withdrawn too.
pub fn withdraw(edit state: State, tx: Tx, id: Str, local: Zone) {
  claim succeeds
    == ((old state).trades.row(id) is some(trade)
      and tx.user_id == trade.terms.proposer
      and trade.outcome is none)
  claim if succeeds { state.trades.row(id)?.outcome is some(:withdrawn(_)) }

  var trade = access.visible_trade(state, id, tx.user_id, tx.role)
  if tx.user_id != trade.terms.proposer {
    fail error.forbidden("only the farmer who offered a trade can withdraw it")
  }

  if trade.outcome is not none { fail not_open(status(state, trade, tx.now, local)) }
  trade.outcome = :withdrawn(tx.now)
  state.trades.put(id, trade)
}

fn not_open(current: Status) -> error.Error {
  error.conflict("the trade is {current}", code: "{current}")
}

// All of the turns move before the canal is checked, since one may make room for another.
fn hand_over(edit state: State, edit tx: Tx, trade_id: Str, terms: Terms) {
  require state.farmers.has(terms.proposer), state.farmers.has(terms.partner)
  proved require are_turns_as_offered(terms, state)
  claim is_carried_out(old state, state, trade_id, terms)
  claim if loads.has_room_for(old state, terms, terms.deadline) { succeeds }
  claim if succeeds and loads.is_connected(state) {
    every at: Moment {
      if terms.turns.any((_, turn) => turn.starts <= at < turn.ends) { loads.carries(state, at) }
    }
  }

  claim if succeeds and loads.is_connected(state) {
    every at: Moment {
      loads.carries(state, at) or loads.asks_no_more(old state, state, at)
    }
  }

  claim every now: Moment {
    if succeeds and loads.is_sound(old state, now) { loads.has_room_for(old state, terms, now) }
  }

  move_turns(edit state, edit tx, trade_id, terms)
  proof loads.other_moments_are_safe(old state, state)
  proof loads.moves_agreed_load(old state, state, terms)
  bottleneck.refuse_overload(state, bottleneck.period_of(terms.turns.values()))
}

fn move_turns(edit state: State, edit tx: Tx, trade_id: Str, terms: Terms) {
  proved require are_turns_as_offered(terms, state)
  claim is_carried_out(old state, state, trade_id, terms)

  listed = terms.turns.entry_list()
  for done, MapEntry { key: id, value: turn } in listed {
    invariant identical(state, State { ..old state, turns: state.turns })
    invariant state.turns.has_same_origin((old state).turns)
    invariant every each in 0..done {
      is_handed_over(state.turns.row(listed[each].key), listed[each].key, trade_id, terms)
    }

    invariant every each in done..listed.size {
      state.turns.row(listed[each].key) == listed[each].value
    }

    invariant every each: Text {
      terms.turns.has(each)
        or is_kept_or_new((old state).turns.row(each), state.turns.row(each), trade_id, terms)
    }

    invariant every farmer: Text {
      every at: Moment {
        loads.held(state, farmer, at)
          == loads.held(old state, farmer, at) + loads.gain(terms, listed[..done], farmer, at)
      }
    }

    move_turn(edit state, edit tx, trade_id, terms, id, turn)
  }
}

fn move_turn(edit state: State, edit tx: Tx, trade_id: Str, terms: Terms, id: Text, turn: Turn) {
  proved require terms.turns.get(id) == turn, state.turns.row(id) == turn
  claim identical(state, State { ..old state, turns: state.turns })
  claim state.turns.has_same_origin((old state).turns)
  claim is_handed_over(state.turns.row(id), id, trade_id, terms)
  claim every other: Text {
    if terms.turns.has(other) {
      other == id or identical(state.turns.row(other), (old state).turns.row(other))
    } else {
      is_kept_or_new((old state).turns.row(other), state.turns.row(other), trade_id, terms)
    }
  }

  claim every farmer: Text {
    every at: Moment {
      loads.held(state, farmer, at)
        == loads.held(old state, farmer, at) + loads.gain_from(terms, id, turn, farmer, at)
    }
  }

  taker = terms.other_party(turn.holder)
  part = terms.parts.get(id) else {
    state.turns.put(id, Turn { ..turn, holder: taker, last_trade: trade_id })
    return
  }

  pieces = cutting.pieces(id, turn, part, taker, trade_id)
  for done, piece in pieces {
    invariant identical(state, State { ..old state, turns: state.turns })
    invariant state.turns.has_same_origin((old state).turns)
    invariant every other: Text {
      if terms.turns.has(other) {
        identical(state.turns.row(other), (old state).turns.row(other))
      } else {
        is_kept_or_new((old state).turns.row(other), state.turns.row(other), trade_id, terms)
      }
    }

    invariant every farmer: Text {
      every at: Moment {
        loads.held(state, farmer, at)
          == loads.held(old state, farmer, at)
            + pieces[..done].sum(each => each.held_by(farmer, at))
      }
    }

    // `insert` can't see that an id was in use if this trade has just cut its turn.
    piece_id = tx.new_id()
    if terms.turns.has(piece_id) { panic("ids are never used twice") }
    state.turns.insert(piece_id, piece)
  }

  state.turns.remove(id)
}
