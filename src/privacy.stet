// Proves that a farmer learns nothing by asking about other farmers' trades. Nothing calls this
// code. The list of trades walks an index, which this can't follow, so privacy.tests covers it.
import error
import zone { Zone }
import server/saved_state { Tx }
import ./access
import ./exchange
import ./state { State }

// What each route that takes a trade's id does with it. Add a case for each new one.
pub type Ask = show | accept | withdraw

fn refusal_of(state: State, edit tx: Tx, ask: Ask, id: Str, local: Zone) -> error.Error? {
  var edited = copy state

  // allow(lost-edit): only the refusal matters
  match ask {
    :show => _ = access.visible_trade(state, id, tx.user_id, tx.role) catch refusal {
      return refusal
    }
    :accept => exchange.accept(edit edited, edit tx, id, local) catch refusal { return refusal }
    :withdraw => exchange.withdraw(edit edited, tx, id, local) catch refusal { return refusal }
  }

  none
}

// A farmer who isn't a party to a trade is refused just as they would be if it didn't exist.
pub fn hides_trade(
  edit state: State,
  edit tx: Tx,
  ask: Ask,
  id: Str,
  local: Zone,
) -> ProofOnly<Bool> fails nothing {
  claim result

  // This doesn't use access.stet's tests, or a mistake there would change the rule too.
  trade = state.trades.get(id) else return proof_only(true)
  if tx.role != 0 or tx.user_id == trade.terms.proposer or tx.user_id == trade.terms.partner {
    return proof_only(true)
  }

  with_trade = refusal_of(state, edit tx, ask, id, local)
  state.trades.remove(id)
  without_trade = refusal_of(state, edit tx, ask, id, local)
  proof_only(with_trade is not none and identical(with_trade, without_trade))
}
