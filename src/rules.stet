// The rules that every change to the stored data has to pass, whichever route makes it. If one is
// broken, nothing is saved.
//
// Each group has a file in rules/. That begins with a function that lists the group's rules, and
// then has a function for each one's condition. A rule is checked on every change, and one that's
// followed by a `proved require` is also proved for every route.
part of state

pub State is saved_state.Stored {
  fn rules(before: State, after: State, edit tx: Tx) {
    // A new table won't compile until it's listed here.
    State { segments: _, farmers: _, turns: _, trades: _ } = after

    keep_managers_rules(before, after, edit tx)
    keep_token_rules(before, after, edit tx)
    guard_quotas(before, after, edit tx)
    keep_trade_rules(before, after, edit tx)
    keep_turn_rules(before, after, edit tx)
    keep_cut_rules(before, after, edit tx)
    guard_capacity(before, after, edit tx)

    // No route needs that last guard, since every change leaves the canal sound. Only the tests
    // that break a rule on purpose skip this proof. Don't move it to a helper: the groups' proofs
    // are only passed on to the routes if this function has a `proved require` of its own.
    if not tx.skips_proof {
      proved require if loads.is_connected(before) { loads.is_connected(after) }
      proof loads.other_moments_are_safe(before, after)
      proved require if loads.is_sound(before, tx.now) { loads.is_sound(after, tx.now) }
    }
  }

  fn check_caller(self, user: saved_state.AppUser, _now: Moment) {
    if user.key_hash is some(hash) { @check_token(user.id, hash) }
  }
}

// A token can be replaced while a request that was signed in with it is still running.
fn State.check_token(self, farmer_id: Str, token_hash: Str) {
  if @farmer_with_token(token_hash) != farmer_id { fail error.new(401, code: "token_replaced") }
}
