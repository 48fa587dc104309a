// The rules that stop an offer from being accepted once the token that made it has been replaced.
part of state

inline fn keep_token_rules(before: State, after: State, edit tx: Tx) {
  kept_numbers =
    tx.keeps_rule("a new token has a number that's never been used", numbers_tokens(before, after))
  proved require kept_numbers

  kept_consent = tx.keeps_rule(
    "a trade is offered and accepted under one token of its proposer's",
    trades_under_latest_token(before, after),
  )
  proved require kept_consent
}

fn numbers_tokens(before: State, after: State) -> Bool {
  after.farmers.all_changes(before.farmers, (_, was, now) => match (was, now) {
    (some(was_farmer), some(edited)) => if edited.token_hash == was_farmer.token_hash {
      edited.token_number >= was_farmer.token_number
    } else {
      edited.token_number > was_farmer.token_number
    }
    else => true
  })
}

fn trades_under_latest_token(before: State, after: State) -> Bool {
  after.trades.all_changes(before.trades, (_, _, now) => match now {
    some(Trade { terms, outcome: none | some(:accepted(_)), .. }) =>
      after.farmers.get(terms.proposer)?.token_number == terms.token_number
    else => true
  })
}
