// What the proofs of the rules for cuts need.
part of state

// This is `cuts_add_up` for every moment and every farmer, which only a proof can check.
spec fn trades_move_agreed_water(before: State, after: State) -> Bool {
  every id: Text {
    if before.trades.row(id)?.outcome is none
        and after.trades.row(id) is some(trade)
        and trade.outcome is some(:accepted(_)) {
      loads.moves_agreed_water(before, after, trade.terms)
    }
  }
}

// The rule adds up just the rows that changed, while `loads.held` adds up all of them.
proof fn stored_gain_is_change_in_held(before: State, after: State, farmer: Str, at: Moment) {
  claim if after.turns.has_same_origin(before.turns) {
    stored_gain(before, after, farmer, at)
      == loads.held(after, farmer, at) - loads.held(before, farmer, at)
  }

  prove if after.turns.has_same_origin(before.turns) {
    after.turns.sum_change(before.turns, turn => turn.held_by(farmer, at)) is some(change)
      and change == stored_gain(before, after, farmer, at)
  }

  prove if after.turns.has_same_origin(before.turns) {
    stored_gain(before, after, farmer, at)
      == after.turns.sum(turn => turn.held_by(farmer, at))
        - before.turns.sum(turn => turn.held_by(farmer, at))
  }

  prove after.turns.sum(turn => turn.held_by(farmer, at)) == loads.held(after, farmer, at)
  prove before.turns.sum(turn => turn.held_by(farmer, at)) == loads.held(before, farmer, at)
}
