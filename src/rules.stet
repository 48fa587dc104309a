// The rules that every change to the stored data has to pass, whichever route makes it. If one is
// broken, nothing is saved.
part of state

const max_segments = 1_000
const max_farmers = 100_000
const max_upcoming_turns = 50_000
const max_offers_a_day = 200

pub State is saved_state.Stored {
  fn rules(before: State, after: State, edit tx: Tx) {
    // A new table won't compile until it's listed here.
    State { segments: _, farmers: _, turns: _, trades: _ } = after

    keep_managers_rules(before, after, edit tx)
    keep_token_rules(before, after, edit tx)
    guard_quotas(before, after, edit tx)

    kept_holders = tx.keeps_rule("a turn's holder is a farmer", has_holders(before, after))
    proved require kept_holders

    kept_offers = tx.keeps_rule(
      "a trade starts as its proposer's own offer",
      offers_own_trades(before, after, tx),
    )
    proved require kept_offers

    kept_deadlines = tx.keeps_rule(
      "an offer closes at the local midnight before its earliest turn",
      closes_at_midnight(before, after, settings.Given<Zone>.get()),
    )
    proved require kept_deadlines

    kept_terms = tx.keeps_rule("a trade's terms never change", keeps_terms(before, after))
    proved require kept_terms

    kept_outcomes =
      tx.keeps_rule("a trade that's accepted or withdrawn stays so", keeps_outcomes(before, after))
    proved require kept_outcomes

    kept_accepts = tx.keeps_rule(
      "only its partner accepts a trade, and before the deadline",
      accepts_in_time(before, after, tx),
    )
    proved require kept_accepts

    kept_withdrawals =
      tx.keeps_rule("only its proposer withdraws a trade", withdraws_own_trades(before, after, tx))
    proved require kept_withdrawals

    kept_moves = tx.keeps_rule(
      "a turn changes only as a newly accepted trade says",
      moves_as_agreed(before, after),
    )
    proved require kept_moves

    kept_whole_trades =
      tx.keeps_rule("an accepted trade moves all of its turns", moves_whole_trades(before, after))
    proved require kept_whole_trades

    kept_pieces = tx.keeps_rule(
      "a piece is cut only as a newly accepted trade says",
      cuts_as_agreed(before, after),
    )
    proved require kept_pieces

    // The next rule checks a few moments, and this proves it of them all.
    if not tx.skips_proof {
      proved require moves_agreed_water(before, after)
    }

    kept_water = tx.keeps_rule(
      "a cut moves just the agreed water, and makes or loses none",
      cuts_add_up(before, after),
    )
    proved require kept_water

    kept_midnights = tx.keeps_rule(
      "a turn changes hands only before its local midnight",
      moves_before_midnight(before, after, tx.now, settings.Given<Zone>.get()),
    )
    proved require kept_midnights

    // The search takes the rules above for granted.
    if tx.broken_rule is none {
      tx.guard_rule("no segment is overloaded", adds_no_overload(before, after, tx.now))
    }

    // No route needs that guard. Only the tests that break a rule on purpose skip this proof.
    if not tx.skips_proof {
      proved require if loads.is_connected(before) { loads.is_connected(after) }
      proof loads.other_moments_are_safe(before, after)
      proved require if loads.is_sound(before, tx.now) { loads.is_sound(after, tx.now) }
    }
  }

  fn check_caller(self, user: saved_state.AppUser, _now: Moment) {
    if user.key_hash is some(hash) { @check_token(user.id, hash) }
  }
}

// A token can be replaced while a request that was signed in with it is still running.
fn State.check_token(self, farmer_id: Str, token_hash: Str) {
  if @farmer_with_token(token_hash) != farmer_id { fail error.new(401, code: "token_replaced") }
}

// ## The manager's work

inline fn keep_managers_rules(before: State, after: State, edit tx: Tx) {
  is_a_tree = grows_as_a_tree(before, after)
  tx.guard_rule("the canal is a tree that only grows", is_a_tree)
  proved require if loads.is_connected(before) and not tx.skips_proof { is_a_tree }

  kept_canal =
    tx.keeps_rule("only the manager changes the canal", manager_changes_canal(before, after, tx))
  proved require kept_canal

  kept_gates =
    tx.keeps_rule("a farmer keeps one gate on the canal", farmers_stay_on_canal(before, after))
  proved require kept_gates

  kept_farmers =
    tx.keeps_rule("only the manager changes a farmer", manager_changes_farmers(before, after, tx))
  proved require kept_farmers

  kept_schedule = tx.keeps_rule(
    "correcting a gate changes no turn or trade",
    corrections_leave_schedule(before, after),
  )
  proved require kept_schedule

  kept_entries = tx.keeps_rule(
    "only the manager enters a turn, and before it starts",
    manager_enters_turns(before, after, tx),
  )
  proved require kept_entries

  kept_removals = tx.keeps_rule(
    "only the manager removes a turn, before it starts or is traded",
    manager_removes_turns(before, after, tx),
  )
  proved require kept_removals
}

// A segment can only branch off an earlier one, so water never flows in a circle.
fn grows_as_a_tree(before: State, after: State) -> Bool {
  after.segments.all_changes(before.segments, (number, was, now) => match (was, now) {
    (_, none) => false
    (none, some(added)) => number < after.segments.size() and (added.upstream else -1) < number
    (some(was_segment), some(edited)) => edited.upstream == was_segment.upstream
  })
}

fn manager_changes_canal(before: State, after: State, tx: Tx) -> Bool {
  access.is_manager(tx.role) or after.segments.all_changes(before.segments, (_, _, _) => false)
}

// No farmer is removed, and a gate that's new or has moved is on a segment.
fn farmers_stay_on_canal(before: State, after: State) -> Bool {
  after.farmers.all_changes(before.farmers, (_, was, now) => match (was, now) {
    (_, none) => false
    (none, some(added)) => after.segments.has(added.gate)
    (some(was_farmer), some(edited)) =>
      edited.gate == was_farmer.gate or after.segments.has(edited.gate)
  })
}

fn manager_changes_farmers(before: State, after: State, tx: Tx) -> Bool {
  access.is_manager(tx.role) or after.farmers.all_changes(before.farmers, (_, _, _) => false)
}

fn corrections_leave_schedule(before: State, after: State) -> Bool {
  moves_no_gate(before, after)
    or (after.turns.all_changes(before.turns, (_, _, _) => false)
      and after.trades.all_changes(before.trades, (_, _, _) => false))
}

fn moves_no_gate(before: State, after: State) -> Bool {
  after.farmers.all_changes(before.farmers, (_, was, now) => was is none or now?.gate == was?.gate)
}

// A cut adds turns too. Those pieces have rules of their own.
fn manager_enters_turns(before: State, after: State, tx: Tx) -> Bool {
  is_manager = access.is_manager(tx.role)
  after.turns.all_changes(before.turns, (_, was, now) => match (was, now) {
    (none, some(added)) => (is_manager or added.cut_from is not none) and tx.now < added.starts
    else => true
  })
}

fn manager_removes_turns(before: State, after: State, tx: Tx) -> Bool {
  is_manager = access.is_manager(tx.role)
  after.turns.all_changes(before.turns, (id, was, now) => match (was, now) {
    (some(removed), none) => is_cut(before, after, id)
      or (is_manager and tx.now < removed.starts and removed.last_trade is none)
    else => true
  })
}

// ## Tokens

// Together these stop an offer from being accepted once the token that made it has been replaced.
inline fn keep_token_rules(before: State, after: State, edit tx: Tx) {
  kept_numbers =
    tx.keeps_rule("a new token has a number that's never been used", numbers_tokens(before, after))
  proved require kept_numbers

  kept_consent = tx.keeps_rule(
    "a trade is offered and accepted under one token of its proposer's",
    trades_under_latest_token(before, after),
  )
  proved require kept_consent
}

fn numbers_tokens(before: State, after: State) -> Bool {
  after.farmers.all_changes(before.farmers, (_, was, now) => match (was, now) {
    (some(was_farmer), some(edited)) => if edited.token_hash == was_farmer.token_hash {
      edited.token_number >= was_farmer.token_number
    } else {
      edited.token_number > was_farmer.token_number
    }
    else => true
  })
}

fn trades_under_latest_token(before: State, after: State) -> Bool {
  after.trades.all_changes(before.trades, (_, _, now) => match now {
    some(Trade { terms, outcome: none | some(:accepted(_)), .. }) =>
      after.farmers.get(terms.proposer)?.token_number == terms.token_number
    else => true
  })
}

// ## Quotas

// A request may break these. Each has a message, so the caller gets 409 and not 500.
fn guard_quotas(before: State, after: State, edit tx: Tx) {
  tx.guard_rule(
    "the canal has a limited size",
    is_within_segment_quota(after),
    message: "the canal has too many segments",
  )

  tx.guard_rule(
    "the number of farmers is limited",
    is_within_farmer_quota(after),
    message: "the canal has too many farmers",
  )

  tx.guard_rule(
    "the schedule has a limited size",
    is_within_turn_quota(before, after, tx.now),
    message: "the schedule has too many turns that haven't ended",
  )

  tx.guard_rule(
    "a farmer makes a limited number of offers",
    is_within_offer_quota(before, after, tx),
    message: "you have made too many offers in the last 24 hours",
  )
}

fn is_within_segment_quota(after: State) -> Bool { after.segments.size() <= max_segments }

fn is_within_farmer_quota(after: State) -> Bool { after.farmers.size() <= max_farmers }

fn is_within_turn_quota(before: State, after: State, now: Moment) -> Bool {
  after.turns.size() <= before.turns.size()
    or after.turns.all_by(it => it.end).after(now).count() <= max_upcoming_turns
}

fn is_within_offer_quota(before: State, after: State, tx: Tx) -> Bool {
  after.trades.size() <= before.trades.size()
    or recent_offers(after, tx.user_id, tx.now) <= max_offers_a_day
}

// Those of a replaced token don't count, since they may be a thief's.
fn recent_offers(state: State, farmer: Str, now: Moment) -> Int {
  number = state.token_number_of(farmer)
  offers = state.trades.all_by(it => it.token_and_time).under((farmer, number))
  offers.after((farmer, number, now - 24h)).count()
}

// ## Consent

fn has_holders(before: State, after: State) -> Bool {
  after.turns.all_new_values(before.turns, turn => turn.holder, id => after.farmers.has(id))
}

fn offers_own_trades(before: State, after: State, tx: Tx) -> Bool {
  after.trades.all_changes(before.trades, (_, was, now) => match (was, now) {
    (none, some(added)) => added.terms.proposer == tx.user_id and added.outcome is none
    else => true
  })
}

// This is only asked of new offers, since the time zone may have changed since the others.
fn closes_at_midnight(before: State, after: State, local: Zone) -> Bool {
  after.trades.all_changes(before.trades, (_, was, now) => match (was, now) {
    (none, some(Trade { terms, .. })) => terms.turns.values().min_by(turn => turn.starts)
        is some(earliest)
      and terms.deadline == midnight.preceding(earliest.starts, local)
    else => true
  })
}

fn keeps_terms(before: State, after: State) -> Bool {
  after.trades.all_changes(before.trades, (_, was, now) => was is none or now?.terms == was?.terms)
}

fn keeps_outcomes(before: State, after: State) -> Bool {
  after.trades.all_old_rows(before.trades, trade => trade.outcome is none)
}

fn accepts_in_time(before: State, after: State, tx: Tx) -> Bool {
  after.trades.all_changes(before.trades, (_, _, now) => match now {
    some(Trade { terms, outcome: some(:accepted(_)), .. }) =>
      tx.user_id == terms.partner and tx.now < terms.deadline
    else => true
  })
}

fn withdraws_own_trades(before: State, after: State, tx: Tx) -> Bool {
  after.trades.all_changes(before.trades, (_, _, now) => match now {
    some(Trade { terms, outcome: some(:withdrawn(_)), .. }) => tx.user_id == terms.proposer
    else => true
  })
}

fn moves_as_agreed(before: State, after: State) -> Bool {
  after.turns.all_changes(before.turns, (id, was, now) => match (was, now) {
    (some(held), some(moved)) => moved.last_trade is some(trade_id)
      and before.trades.get(trade_id) is some(offered)
      and offered.outcome is none
      and after.trades.get(trade_id)?.outcome is some(:accepted(_))
      and offered.terms.turns.get(id) == held
      and goes_to_other_party(offered.terms, held, moved)
    else => true
  })
}

fn moves_whole_trades(before: State, after: State) -> Bool {
  after.trades.all_changes(before.trades, (trade_id, _, now) => match now {
    some(trade) if trade.outcome is some(:accepted(_)) => trade.terms.turns.all((id, held) => {
      before.turns.get(id) == held and match after.turns.get(id) {
        none => trade.terms.parts.has(id)
        some(moved) => not trade.terms.parts.has(id)
          and moved.last_trade == trade_id
          and goes_to_other_party(trade.terms, held, moved)
      }
    })
    else => true
  })
}

// This doesn't go by the trade's deadline, which may date from another time zone.
fn moves_before_midnight(before: State, after: State, now: Moment, local: Zone) -> Bool {
  after.turns.all_changes(before.turns, (id, was, row) => match (was, row) {
    (some(held), _) if row is not none or is_cut(before, after, id) =>
      now < midnight.preceding(held.starts, local)
    else => true
  })
}

fn goes_to_other_party(terms: Terms, held: Turn, moved: Turn) -> Bool {
  are_the_parties(terms, held.holder, moved.holder)
    and moved.starts == held.starts
    and moved.ends == held.ends
    and moved.flow == held.flow
    and moved.cut_from == held.cut_from
}

fn are_the_parties(terms: Terms, giver: Str, taker: Str) -> Bool {
  (giver == terms.proposer and taker == terms.partner)
    or (giver == terms.partner and taker == terms.proposer)
}

// ## Cutting

// Whether this change accepts a trade that lists a part of the turn.
fn is_cut(before: State, after: State, id: Str) -> Bool {
  not after.trades.all_changes(before.trades, (_, _, now) => match now {
    some(Trade { terms, outcome: some(:accepted(_)), .. }) => not terms.parts.has(id)
    else => true
  })
}

fn cuts_as_agreed(before: State, after: State) -> Bool {
  after.turns.all_changes(before.turns, (_, was, now) => match (was, now) {
    (none, some(piece)) if piece.cut_from is not none => piece.last_trade is some(trade_id)
      and before.trades.get(trade_id) is some(offered)
      and offered.outcome is none
      and after.trades.get(trade_id)?.outcome is some(:accepted(_))
      and is_agreed_piece(offered.terms, piece)
    else => true
  })
}

// The other farmer gets just the part. The holder keeps the time before it, the flow that's left
// during it, and the time after it.
pub fn is_agreed_piece(terms: Terms, piece: Turn) -> Bool {
  id = piece.cut_from else return false
  held = terms.turns.get(id) else return false
  part = terms.parts.get(id) else return false
  if piece.holder != held.holder {
    return are_the_parties(terms, held.holder, piece.holder) and piece.whole() == part
  }

  Turn { starts, ends, flow, .. } = piece
  (starts == held.starts and ends == part.starts and flow == held.flow)
    or (starts == part.starts and ends == part.ends and flow == held.flow - part.flow)
    or (starts == part.ends and ends == held.ends and flow == held.flow)
}

// The rule above doesn't notice a piece that's missing, or is there twice. Either would show at a
// moment when a piece can start.
fn cuts_add_up(before: State, after: State) -> Bool {
  after.trades.all_changes(before.trades, (_, _, now) => match now {
    some(Trade { terms, outcome: some(:accepted(_)), .. }) => parts_add_up(before, after, terms)
    else => true
  })
}

fn parts_add_up(before: State, after: State, terms: Terms) -> Bool {
  claim if loads.moves_agreed_water(before, after, terms) { result }

  terms.parts.all((id, part) => {
    [terms.turns[id].starts, part.starts, part.ends].all(at => {
      gains_as_agreed(before, after, terms, terms.proposer, at)
        and gains_as_agreed(before, after, terms, terms.partner, at)
    })
  })
}

// This is the same rule for every moment and every farmer, which only a proof can check.
spec fn moves_agreed_water(before: State, after: State) -> Bool {
  every id: Text {
    if before.trades.row(id)?.outcome is none
        and after.trades.row(id) is some(trade)
        and trade.outcome is some(:accepted(_)) {
      loads.moves_agreed_water(before, after, trade.terms)
    }
  }
}

fn gains_as_agreed(before: State, after: State, terms: Terms, farmer: Str, at: Moment) -> Bool {
  claim if loads.moves_agreed_water(before, after, terms)
      and (farmer == terms.proposer or farmer == terms.partner) {
    result
  }

  agreed = terms.turns.entry_list().sum(entry => {
    flow = (terms.parts.get(entry.key) else entry.value.whole()).flow_at(at)
    if entry.value.holder == farmer { -flow } else { flow }
  })

  prove if farmer == terms.proposer or farmer == terms.partner {
    agreed == loads.gain(terms, terms.turns.entry_list(), farmer, at)
  }

  gained = after.turns.total_change(before.turns, turn => turn.held_by(farmer, at))
  prove if after.turns.has_same_origin(before.turns) {
    after.turns.sum_change(before.turns, turn => turn.held_by(farmer, at)) is some(change)
      and change == gained
  }

  prove if after.turns.has_same_origin(before.turns) {
    gained
      == after.turns.sum(turn => turn.held_by(farmer, at))
        - before.turns.sum(turn => turn.held_by(farmer, at))
  }

  prove after.turns.sum(turn => turn.held_by(farmer, at)) == loads.held(after, farmer, at)
  prove before.turns.sum(turn => turn.held_by(farmer, at)) == loads.held(before, farmer, at)
  gained == i128(agreed)
}

// ## Capacity

// The routes look for an overload themselves, to name the bottleneck. This works out what changed
// from the rows, in case one of them forgets to, or looks at the wrong period.
fn adds_no_overload(before: State, after: State, now: Moment) -> Bool {
  // It never refuses a change that leaves the canal within its capacities.
  claim if loads.is_sound(after, now) { result }

  var placed = List<Turn>()
  _ = after.turns.all_changes(before.turns, (_, _, row) => {
    if row is some(turn) { placed.push(turn) }
    true
  })

  narrows_nothing = after.segments.all_changes(before.segments, (_, was, row) => {
    (row?.capacity else 0) >= (was?.capacity else 0)
  })

  if not placed.is_empty() {
    // The other rules only let a turn be placed before it starts, so this leaves none of it out.
    Period { starts, ends } = bottleneck.period_of(placed)
    if bottleneck.find(after, Period { starts: max(starts, now), ends }) is not none {
      return false
    }
  }

  // Moving a gate moves the water of all that farmer's turns, though none of their rows changes.
  if narrows_nothing and moves_no_gate(before, after) { return true }
  bottleneck.find(after, Period { starts: now, ends: none }) is none
}
