// The rules for a trade's own row: who may offer, accept and withdraw it, and when.
part of state

inline fn keep_trade_rules(before: State, after: State, edit tx: Tx) {
  kept_offers = tx.keeps_rule(
    "a trade starts as its proposer's own offer",
    offers_own_trades(before, after, tx),
  )
  proved require kept_offers

  kept_deadlines = tx.keeps_rule(
    "an offer closes at the local midnight before its earliest turn",
    closes_at_midnight(before, after, settings.Given<Zone>.get()),
  )
  proved require kept_deadlines

  kept_terms = tx.keeps_rule("a trade's terms never change", keeps_terms(before, after))
  proved require kept_terms

  kept_outcomes =
    tx.keeps_rule("a trade that's accepted or withdrawn stays so", keeps_outcomes(before, after))
  proved require kept_outcomes

  kept_accepts = tx.keeps_rule(
    "only its partner accepts a trade, and before the deadline",
    accepts_in_time(before, after, tx),
  )
  proved require kept_accepts

  kept_withdrawals =
    tx.keeps_rule("only its proposer withdraws a trade", withdraws_own_trades(before, after, tx))
  proved require kept_withdrawals
}

fn offers_own_trades(before: State, after: State, tx: Tx) -> Bool {
  after.trades.all_changes(before.trades, (_, was, now) => match (was, now) {
    (none, some(added)) => added.terms.proposer == tx.user_id and added.outcome is none
    else => true
  })
}

// This is only asked of new offers, since the time zone may have changed since the others.
fn closes_at_midnight(before: State, after: State, local: Zone) -> Bool {
  after.trades.all_changes(before.trades, (_, was, now) => match (was, now) {
    (none, some(Trade { terms, .. })) => terms.turns.values().min_by(turn => turn.starts)
        is some(earliest)
      and terms.deadline == midnight.preceding(earliest.starts, local)
    else => true
  })
}

fn keeps_terms(before: State, after: State) -> Bool {
  after.trades.all_changes(before.trades, (_, was, now) => was is none or now?.terms == was?.terms)
}

fn keeps_outcomes(before: State, after: State) -> Bool {
  after.trades.all_old_rows(before.trades, trade => trade.outcome is none)
}

fn accepts_in_time(before: State, after: State, tx: Tx) -> Bool {
  after.trades.all_changes(before.trades, (_, _, now) => match now {
    some(Trade { terms, outcome: some(:accepted(_)), .. }) =>
      tx.user_id == terms.partner and tx.now < terms.deadline
    else => true
  })
}

fn withdraws_own_trades(before: State, after: State, tx: Tx) -> Bool {
  after.trades.all_changes(before.trades, (_, _, now) => match now {
    some(Trade { terms, outcome: some(:withdrawn(_)), .. }) => tx.user_id == terms.proposer
    else => true
  })
}
