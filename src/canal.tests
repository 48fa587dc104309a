import ./moments { hour }

fn draw(gate: SegmentNumber, starts: Int, ends: Int, flow: Flow) -> Draw {
  Draw { gate, starts: hour(starts), ends: hour(ends), flow }
}

const main_line = 0
const east = 1
const west = 2
const east_tail = 3

fn forked() -> Canal {
  Canal {
    segments: [
      Segment { id: "main", upstream: none, capacity: 100 },
      Segment { id: "east", upstream: main_line, capacity: 60 },
      Segment { id: "west", upstream: main_line, capacity: 60 },
      Segment { id: "east-tail", upstream: east, capacity: 50 },
    ],
  }
}

expect forked().find_overload([]) is none
expect Canal { segments: [] }.find_overload([]) is none

test "a segment may be exactly full" {
  expect forked().find_overload([draw(east, 0, 2, 60), draw(west, 1, 3, 40)]) is none
}

test "two branches can overload the segment that they share" {
  expect forked().find_overload([draw(east_tail, 0, 2, 50), draw(west, 1, 3, 51)])
    == Overload { segment: main_line, at: hour(1), load: 101 }
}

test "one turn may start as another ends, in whichever order they're listed" {
  expect forked().find_overload([draw(east, 2, 4, 60), draw(east, 0, 2, 60), draw(east, 4, 6, 60)])
    is none
}

test "an overlap of a microsecond counts" {
  late = Draw { ..draw(east, 0, 2, 60), ends: hour(2) + 1us }
  expect forked().find_overload([late, draw(east, 2, 4, 1)])?.at == hour(2)
}

test "the bottleneck is the segment that's furthest over, with all the load of that moment" {
  expect forked().find_overload([draw(east_tail, 0, 1, 55), draw(east, 0, 1, 50)])
    == Overload { segment: east, at: hour(0), load: 105 }
}

type Small = Int where 0 <= it <= 5
data SomeSegment { upstream: Small, capacity: Small }
data SomeDraw { gate: Small, starts: Small, length: Small, flow: Small }

// Works out each load by sending every draw's water up the canal, an hour at a time.
fn plain_overload(segments: [Segment], draws: [Draw]) -> Overload? {
  for time in 0..12 {
    var loads = List.filled(segments.size, 0)
    for each in draws {
      if each.starts <= hour(time) < each.ends { loads[each.gate] += each.flow }
    }

    for number in reverse 0..segments.size {
      if segments[number].upstream is some(upstream) { loads[upstream] += loads[number] }
    }

    var worst = 0
    for number, segment in segments {
      if loads[number] - segment.capacity > loads[worst] - segments[worst].capacity {
        worst = number
      }
    }

    if loads[worst] > segments[worst].capacity {
      return Overload { segment: worst, at: hour(time), load: loads[worst] }
    }
  }

  none
}

fn segments_of(shape: [SomeSegment]) -> List<Segment> {
  var segments = List<Segment>()
  for number, each in shape {
    upstream = SegmentNumber.of(each.upstream % (number + 1) - 1)
    segments.push(Segment { id: "s{number}", upstream, capacity: 4 * each.capacity })
  }

  segments
}

fn SomeDraw.draw(self) -> Draw { draw(@gate, @starts, @starts + @length + 1, @flow + 1) }

test "the search agrees with a plain one" (shape: [SomeSegment; 6], wanted: List<SomeDraw>) {
  (segments, draws) = (segments_of(shape), wanted.map(it => it.draw()))
  expect Canal { segments }.find_overload(draws) == plain_overload(segments, draws)
}

fn room(starts: Int, ends: Int, flow: Capacity) -> Room {
  Room { starts: hour(starts), ends: hour(ends), flow }
}

test "the room at another gate goes by the tightest segment that the water doesn't already use" {
  moved = draw(west, 1, 9, 55)
  draws = [moved, draw(east, 0, 3, 45), draw(east, 3, 4, 45), draw(east_tail, 5, 12, 20)]
  expect forked().rooms(draws, moved, east_tail) == [room(1, 4, 15), room(4, 5, 50), room(5, 9, 30)]
  expect forked().rooms(draws, moved, main_line) == [room(1, 9, 55)]
  expect forked().rooms(draws, moved, west) == [room(1, 9, 55)]
}

test "a flow is within the room just if moving it overloads nothing" (
  shape: [SomeSegment; 6],
  wanted: List<SomeDraw>,
  to: Small,
) {
  segments = segments_of(shape)
  var draws = List<Draw>()
  for each in wanted {
    if plain_overload(segments, draws + [each.draw()]) is none { draws.push(each.draw()) }
  }

  moved = draws.first() else return
  rooms = Canal { segments }.rooms(draws, moved, to)
  for time in 0..12 {
    shown = rooms.filter(room => room.starts <= hour(time) < room.ends)
    expect shown.size == if moved.starts <= hour(time) < moved.ends { 1 } else { 0 }
    [Room { flow: most, .. }] = shown else continue
    expect most <= moved.flow
    for flow in 1..=moved.flow {
      var after = draws[1..] + [draw(to, time, time + 1, flow)]
      if flow < moved.flow {
        after.push(draw(moved.gate, time, time + 1, moved.flow - flow))
      }

      expect (flow <= most) == (plain_overload(segments, after) is none)
    }
  }
}
