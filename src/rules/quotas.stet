// The limits on how much is stored.
part of state

const max_segments = 1_000
const max_farmers = 100_000
const max_upcoming_turns = 50_000
const max_offers_a_day = 200

// A request may break these. Each has a message, so the caller gets 409 and not 500.
fn guard_quotas(before: State, after: State, edit tx: Tx) {
  tx.guard_rule(
    "the canal has a limited size",
    is_within_segment_quota(after),
    message: "the canal has too many segments",
  )

  tx.guard_rule(
    "the number of farmers is limited",
    is_within_farmer_quota(after),
    message: "the canal has too many farmers",
  )

  tx.guard_rule(
    "the schedule has a limited size",
    is_within_turn_quota(before, after, tx.now),
    message: "the schedule has too many turns that haven't ended",
  )

  tx.guard_rule(
    "a farmer makes a limited number of offers",
    is_within_offer_quota(before, after, tx),
    message: "you have made too many offers in the last 24 hours",
  )
}

fn is_within_segment_quota(after: State) -> Bool { after.segments.size() <= max_segments }

fn is_within_farmer_quota(after: State) -> Bool { after.farmers.size() <= max_farmers }

fn is_within_turn_quota(before: State, after: State, now: Moment) -> Bool {
  after.turns.size() <= before.turns.size()
    or after.turns.all_by(it => it.end).after(now).count() <= max_upcoming_turns
}

fn is_within_offer_quota(before: State, after: State, tx: Tx) -> Bool {
  after.trades.size() <= before.trades.size()
    or recent_offers(after, tx.user_id, tx.now) <= max_offers_a_day
}

// Those of a replaced token don't count, since they may be a thief's.
fn recent_offers(state: State, farmer: Str, now: Moment) -> Int {
  number = state.token_number_of(farmer)
  offers = state.trades.all_by(it => it.token_and_time).under((farmer, number))
  offers.after((farmer, number, now - 24h)).count()
}
