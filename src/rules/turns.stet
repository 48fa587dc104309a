// The rules for who holds a turn, and how it changes hands.
part of state

inline fn keep_turn_rules(before: State, after: State, edit tx: Tx) {
  kept_holders = tx.keeps_rule("a turn's holder is a farmer", has_holders(before, after))
  proved require kept_holders

  kept_moves = tx.keeps_rule(
    "a turn changes only as a newly accepted trade says",
    moves_as_agreed(before, after),
  )
  proved require kept_moves

  kept_whole_trades =
    tx.keeps_rule("an accepted trade moves all of its turns", moves_whole_trades(before, after))
  proved require kept_whole_trades

  kept_midnights = tx.keeps_rule(
    "a turn changes hands only before its local midnight",
    moves_before_midnight(before, after, tx.now, settings.Given<Zone>.get()),
  )
  proved require kept_midnights
}

fn has_holders(before: State, after: State) -> Bool {
  after.turns.all_new_values(before.turns, turn => turn.holder, id => after.farmers.has(id))
}

fn moves_as_agreed(before: State, after: State) -> Bool {
  after.turns.all_changes(before.turns, (id, was, now) => match (was, now) {
    (some(held), some(moved)) => newly_accepted(before, after, moved.last_trade) is some(terms)
      and terms.turns.get(id) == held
      and goes_to_other_party(terms, held, moved)
    else => true
  })
}

fn moves_whole_trades(before: State, after: State) -> Bool {
  after.trades.all_changes(before.trades, (trade_id, _, now) => match now {
    some(trade) if trade.outcome is some(:accepted(_)) => trade.terms.turns.all((id, held) => {
      before.turns.get(id) == held and match after.turns.get(id) {
        none => trade.terms.parts.has(id)
        some(moved) => not trade.terms.parts.has(id)
          and moved.last_trade == trade_id
          and goes_to_other_party(trade.terms, held, moved)
      }
    })
    else => true
  })
}

// This doesn't go by the trade's deadline, which may date from another time zone.
fn moves_before_midnight(before: State, after: State, now: Moment, local: Zone) -> Bool {
  after.turns.all_changes(before.turns, (id, was, row) => match (was, row) {
    (some(held), _) if row is not none or is_cut(before, after, id) =>
      now < midnight.preceding(held.starts, local)
    else => true
  })
}

// Returns the trade's terms, if it's this change that accepts it.
fn newly_accepted(before: State, after: State, trade_id: Text?) -> Terms? {
  id = try trade_id
  offered = try before.trades.get(id)
  if offered.outcome is not none { return none }
  if after.trades.get(id)?.outcome is some(:accepted(_)) { offered.terms } else { none }
}

fn goes_to_other_party(terms: Terms, held: Turn, moved: Turn) -> Bool {
  are_the_parties(terms, held.holder, moved.holder)
    and moved.starts == held.starts
    and moved.ends == held.ends
    and moved.flow == held.flow
    and moved.cut_from == held.cut_from
}

fn are_the_parties(terms: Terms, giver: Str, taker: Str) -> Bool {
  (giver == terms.proposer and taker == terms.partner)
    or (giver == terms.partner and taker == terms.proposer)
}
