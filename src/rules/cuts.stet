// The rules for the pieces that take the place of a turn when part of it is traded.
part of state

inline fn keep_cut_rules(before: State, after: State, edit tx: Tx) {
  kept_pieces = tx.keeps_rule(
    "a piece is cut only as a newly accepted trade says",
    cuts_as_agreed(before, after),
  )
  proved require kept_pieces

  // The next rule checks a few moments, and this proves it of them all.
  if not tx.skips_proof {
    proved require trades_move_agreed_water(before, after)
  }

  kept_water = tx.keeps_rule(
    "a cut moves just the agreed water, and makes or loses none",
    cuts_add_up(before, after),
  )
  proved require kept_water
}

// Whether this change accepts a trade that lists a part of the turn.
fn is_cut(before: State, after: State, id: Str) -> Bool {
  not after.trades.all_changes(before.trades, (_, _, now) => match now {
    some(Trade { terms, outcome: some(:accepted(_)), .. }) => not terms.parts.has(id)
    else => true
  })
}

fn cuts_as_agreed(before: State, after: State) -> Bool {
  after.turns.all_changes(before.turns, (_, was, now) => match (was, now) {
    (none, some(piece)) if piece.cut_from is not none => {
      terms = newly_accepted(before, after, piece.last_trade) else return false
      is_agreed_piece(terms, piece)
    }
    else => true
  })
}

// The other farmer gets just the part. The holder keeps the time before it, the flow that's left
// during it, and the time after it.
pub fn is_agreed_piece(terms: Terms, piece: Turn) -> Bool {
  id = piece.cut_from else return false
  held = terms.turns.get(id) else return false
  part = terms.parts.get(id) else return false
  if piece.holder != held.holder {
    return are_the_parties(terms, held.holder, piece.holder) and piece.whole() == part
  }

  Turn { starts, ends, flow, .. } = piece
  (starts == held.starts and ends == part.starts and flow == held.flow)
    or (starts == part.starts and ends == part.ends and flow == held.flow - part.flow)
    or (starts == part.ends and ends == held.ends and flow == held.flow)
}

// The rule above doesn't notice a piece that's missing, or is there twice. Either would show at a
// moment when a piece can start.
fn cuts_add_up(before: State, after: State) -> Bool {
  after.trades.all_changes(before.trades, (_, _, now) => match now {
    some(Trade { terms, outcome: some(:accepted(_)), .. }) => parts_add_up(before, after, terms)
    else => true
  })
}

fn parts_add_up(before: State, after: State, terms: Terms) -> Bool {
  claim if loads.moves_agreed_water(before, after, terms) { result }

  terms.parts.all((id, part) => {
    [terms.turns[id].starts, part.starts, part.ends].all(at => {
      gains_as_agreed(before, after, terms, terms.proposer, at)
        and gains_as_agreed(before, after, terms, terms.partner, at)
    })
  })
}

fn gains_as_agreed(before: State, after: State, terms: Terms, farmer: Str, at: Moment) -> Bool {
  claim if loads.moves_agreed_water(before, after, terms)
      and (farmer == terms.proposer or farmer == terms.partner) {
    result
  }

  proof stored_gain_is_change_in_held(before, after, farmer, at)
  stored_gain(before, after, farmer, at) == i128(agreed_gain(terms, farmer, at))
}

// How much more water the farmer holds at that moment than they did before the change.
fn stored_gain(before: State, after: State, farmer: Str, at: Moment) -> i128 {
  after.turns.total_change(before.turns, turn => turn.held_by(farmer, at))
}

// How much more the terms would give one of their two farmers.
fn agreed_gain(terms: Terms, farmer: Str, at: Moment) -> Int {
  claim if farmer == terms.proposer or farmer == terms.partner {
    result == loads.gain(terms, terms.turns.entry_list(), farmer, at)
  }

  terms.turns.entry_list().sum(entry => {
    flow = (terms.parts.get(entry.key) else entry.value.whole()).flow_at(at)
    if entry.value.holder == farmer { -flow } else { flow }
  })
}

// This is `cuts_add_up` for every moment and every farmer, which only a proof can check.
spec fn trades_move_agreed_water(before: State, after: State) -> Bool {
  every id: Text {
    if before.trades.row(id)?.outcome is none
        and after.trades.row(id) is some(trade)
        and trade.outcome is some(:accepted(_)) {
      loads.moves_agreed_water(before, after, trade.terms)
    }
  }
}
