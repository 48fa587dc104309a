// Moves a trade's turns and parts to their new holders, if the canal can carry them there.
import server/saved_state { Tx }
import ./bottleneck
import ./cutting
import ./loads
import ./state { State, Terms, Turn }
import ./trade_spec { are_turns_as_offered, is_carried_out, is_handed_over, is_kept_or_new }

// All of the turns move before the canal is checked, since one may make room for another.
pub fn hand_over(edit state: State, edit tx: Tx, trade_id: Str, terms: Terms) {
  require state.farmers.has(terms.proposer), state.farmers.has(terms.partner)
  proved require are_turns_as_offered(terms, state)
  claim is_carried_out(old state, state, trade_id, terms)
  claim if loads.has_room_for(old state, terms, terms.deadline) { succeeds }
  claim if succeeds and loads.is_connected(state) {
    every at: Moment {
      if terms.turns.any((_, turn) => turn.starts <= at < turn.ends) { loads.carries(state, at) }
    }
  }

  claim if succeeds and loads.is_connected(state) {
    every at: Moment {
      loads.carries(state, at) or loads.asks_no_more(old state, state, at)
    }
  }

  claim every now: Moment {
    if succeeds and loads.is_sound(old state, now) { loads.has_room_for(old state, terms, now) }
  }

  move_turns(edit state, edit tx, trade_id, terms)
  proof loads.other_moments_are_safe(old state, state)
  proof loads.moves_agreed_load(old state, state, terms)
  bottleneck.refuse_overload(state, bottleneck.period_of(terms.turns.values()))
}

fn move_turns(edit state: State, edit tx: Tx, trade_id: Str, terms: Terms) {
  proved require are_turns_as_offered(terms, state)
  claim is_carried_out(old state, state, trade_id, terms)

  listed = terms.turns.entry_list()
  for done, MapEntry { key: id, value: turn } in listed {
    invariant state.turns.has_same_origin((old state).turns)
    invariant every each in 0..done {
      is_handed_over(state.turns.row(listed[each].key), listed[each].key, trade_id, terms)
    }

    invariant every each in done..listed.size {
      state.turns.row(listed[each].key) == listed[each].value
    }

    invariant every each: Text {
      terms.turns.has(each)
        or is_kept_or_new((old state).turns.row(each), state.turns.row(each), trade_id, terms)
    }

    invariant every farmer: Text {
      every at: Moment {
        loads.held(state, farmer, at)
          == loads.held(old state, farmer, at) + loads.gain(terms, listed[..done], farmer, at)
      }
    }

    move_turn(edit state, edit tx, trade_id, terms, id, turn)
  }
}

fn move_turn(edit state: State, edit tx: Tx, trade_id: Str, terms: Terms, id: Text, turn: Turn) {
  proved require terms.turns.get(id) == turn, state.turns.row(id) == turn
  claim identical(state, State { ..old state, turns: state.turns })
  claim state.turns.has_same_origin((old state).turns)
  claim is_handed_over(state.turns.row(id), id, trade_id, terms)
  claim every other: Text {
    if terms.turns.has(other) {
      other == id or identical(state.turns.row(other), (old state).turns.row(other))
    } else {
      is_kept_or_new((old state).turns.row(other), state.turns.row(other), trade_id, terms)
    }
  }

  claim every farmer: Text {
    every at: Moment {
      loads.held(state, farmer, at)
        == loads.held(old state, farmer, at) + loads.gain_from(terms, id, turn, farmer, at)
    }
  }

  taker = terms.other_party(turn.holder)
  part = terms.parts.get(id) else {
    state.turns.put(id, Turn { ..turn, holder: taker, last_trade: trade_id })
    return
  }

  pieces = cutting.pieces(id, turn, part, taker, trade_id)
  for done, piece in pieces {
    invariant identical(state, State { ..old state, turns: state.turns })
    invariant state.turns.has_same_origin((old state).turns)
    invariant every other: Text {
      if terms.turns.has(other) {
        identical(state.turns.row(other), (old state).turns.row(other))
      } else {
        is_kept_or_new((old state).turns.row(other), state.turns.row(other), trade_id, terms)
      }
    }

    invariant every farmer: Text {
      every at: Moment {
        loads.held(state, farmer, at)
          == loads.held(old state, farmer, at)
            + pieces[..done].sum(each => each.held_by(farmer, at))
      }
    }

    // `insert` can't see that an id was in use if this trade has just cut its turn.
    piece_id = tx.new_id()
    if terms.turns.has(piece_id) { panic("ids are never used twice") }
    state.turns.insert(piece_id, piece)
  }

  state.turns.remove(id)
}
