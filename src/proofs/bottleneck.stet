// Why the canal and the draws that `find` gives to the search have the stored schedule's loads.
part of bottleneck

spec fn is_copy_of(canal: Canal, state: State) -> Bool {
  canal.segments.size == state.segments.size() and every number in 0..canal.segments.size {
    state.segments.row(number) == canal.segments[number]
  }
}

spec fn overlaps(turn: Turn, period: Period) -> Bool {
  period.starts < turn.ends and period.has(max(turn.starts, period.starts))
}

spec fn are_those_during(turns: Map<Text, Turn>, state: State, period: Period) -> Bool {
  every id: Text {
    turns.get(id)
      == if state.turns.row(id) is some(turn) and overlaps(turn, period) {
        some(turn)
      } else {
        none
      }
  }
}

spec fn is_draw_of(draw: Draw, turn: Turn, state: State, period: Period) -> Bool {
  state.farmers.row(turn.holder)?.gate == draw.gate
    and draw.flow == turn.flow
    and draw.starts == max(turn.starts, period.starts)
    and draw.ends == min(turn.ends, period.ends else turn.ends)
}

proof fn same_route(state: State, canal: Canal, segment: Int, gate: SegmentNumber) {
  require is_copy_of(canal, state), gate < canal.segments.size
  claim canal.feeds(segment, gate) == loads.feeds(state, segment, gate)
  decreases gate

  if canal.segments[gate].upstream is some(upstream) { same_route(state, canal, segment, upstream) }
}

proof fn same_shares(
  state: State,
  period: Period,
  canal: Canal,
  entries: [MapEntry<Text, Turn>],
  draws: [Draw],
  segment: Int,
  at: Moment,
) {
  require loads.is_connected(state), is_copy_of(canal, state), draws.size == entries.size
  require every index, draw in draws { is_draw_of(draw, entries[index].value, state, period) }
  claim canal.load(draws, segment, at)
    == if period.has(at) {
      entries.sum(entry => loads.share(state, entry.value, entry.value.holder, segment, at))
    } else {
      0
    }

  decreases draws.size

  if draws.last() is some(draw) {
    rest = draws.size - 1
    same_route(state, canal, segment, draw.gate)
    same_shares(state, period, canal, entries[..rest], draws[..rest], segment, at)
  }
}

proof fn same_load(
  state: State,
  period: Period,
  canal: Canal,
  turns: Map<Text, Turn>,
  draws: [Draw],
  segment: Int,
  at: Moment,
) {
  require loads.is_connected(state),
    is_copy_of(canal, state),
    are_those_during(turns, state, period)
  require draws.size == turns.size
  require every index, draw in draws {
    is_draw_of(draw, turns.entry_list()[index].value, state, period)
  }

  claim canal.load(draws, segment, at)
    == if period.has(at) { loads.load(state, segment, at) } else { 0 }

  same_shares(state, period, canal, turns.entry_list(), draws, segment, at)
  if period.has(at) {
    loads.total_is_at_most(
      SpecMap.of(turns),
      entry => loads.share(state, entry.value, entry.value.holder, segment, at),
      state.turns.contents(),
      entry => loads.share(state, entry.value, entry.value.holder, segment, at),
    )
    loads.total_is_at_most(
      state.turns.contents(),
      entry => loads.share(state, entry.value, entry.value.holder, segment, at),
      SpecMap.of(turns),
      entry => loads.share(state, entry.value, entry.value.holder, segment, at),
    )
  }
}

proof fn same_room(
  state: State,
  canal: Canal,
  draws: [Draw],
  turn: Turn,
  moved: Draw,
  to: Str,
  gate: SegmentNumber,
  room: Room,
) {
  require loads.is_connected(state),
    is_copy_of(canal, state),
    canal.is_room(draws, moved, gate, room)
  require state.farmers.row(turn.holder)?.gate == moved.gate,
    state.farmers.row(to)?.gate == gate,
    moved.flow == turn.flow
  require every segment: Int {
    every at: Moment {
      if room.starts <= at < room.ends {
        canal.load(draws, segment, at) == loads.load(state, segment, at)
      }
    }
  }

  claim loads.is_room(state, turn, to, room)

  prove every segment: Int {
    canal.feeds(segment, gate) == loads.draws_through(state, to, segment)
      and canal.feeds(segment, moved.gate) == loads.draws_through(state, turn.holder, segment)
  } by {
    same_route(state, canal, segment, gate)
    same_route(state, canal, segment, moved.gate)
  }
}
