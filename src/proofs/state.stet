// Why the water that the rule for cuts adds up is the water that its claims speak of.
part of state

// The rule adds up just the rows that changed, while `loads.held` adds up all of them.
proof fn stored_gain_is_change_in_held(before: State, after: State, farmer: Str, at: Moment) {
  claim if after.turns.has_same_origin(before.turns) {
    stored_gain(before, after, farmer, at)
      == loads.held(after, farmer, at) - loads.held(before, farmer, at)
  }

  prove if after.turns.has_same_origin(before.turns) {
    after.turns.sum_change(before.turns, turn => turn.held_by(farmer, at)) is some(change)
      and change == stored_gain(before, after, farmer, at)
  }

  prove if after.turns.has_same_origin(before.turns) {
    stored_gain(before, after, farmer, at)
      == after.turns.sum(turn => turn.held_by(farmer, at))
        - before.turns.sum(turn => turn.held_by(farmer, at))
  }

  prove after.turns.sum(turn => turn.held_by(farmer, at)) == loads.held(after, farmer, at)
  prove before.turns.sum(turn => turn.held_by(farmer, at)) == loads.held(before, farmer, at)
}
