// How much of a draw could be taken through another gate instead.
part of canal

pub data Room { starts: Moment, ends: Moment, flow: Capacity } where starts < ends

// The rooms follow one another from `starts` to `ends`, and neighbours have different flows.
pub spec fn covers(rooms: [Room], starts: Moment, ends: Moment) -> Bool {
  if rooms.is_empty() { return starts == ends }
  rooms[0].starts == starts
    and rooms[rooms.size - 1].ends == ends
    and every index in 1..rooms.size {
      rooms[index - 1].ends == rooms[index].starts and rooms[index - 1].flow != rooms[index].flow
    }
}

// Whether each segment that's on the way to one gate and not the other could carry this much more.
pub spec fn Canal.can_divert(
  self,
  draws: [Draw],
  from: Int,
  to: Int,
  flow: Int,
  at: Moment,
) -> Bool {
  every number, segment in @segments {
    if @feeds(number, to) and not @feeds(number, from) {
      @load(draws, number, at) + flow <= segment.capacity
    }
  }
}

pub spec fn Canal.is_room(self, draws: [Draw], moved: Draw, to: Int, room: Room) -> Bool {
  moved.starts <= room.starts
    and room.ends <= moved.ends
    and room.flow <= moved.flow
    and every at: Moment {
      every flow: Flow {
        if room.starts <= at < room.ends and flow <= moved.flow {
          (flow <= room.flow) == @can_divert(draws, moved.gate, to, flow, at)
        }
      }
    }
}

// Returns the most of `moved`, which is one of the draws, that could go to the gate `to`, for each
// stretch of its period.
pub fn Canal.rooms(self, draws: [Draw], moved: Draw, to: SegmentNumber) -> List<Room> {
  claim covers(result, moved.starts, moved.ends)
  claim every room in result { @is_room(draws, moved, to, room) }

  gained = @segments_gained(moved.gate, to)
  changes = @changes_in_order(draws)
  var loads = List.filled(@segments.size, 0), rooms = List<Room>(), starts = moved.starts
  for done in 0..changes.size + 1 {
    invariant loads.size == @segments.size
    invariant every number, load in loads {
      load == @net_flow(changes[..min(done, changes.size)], number)
    }

    invariant starts
      == if done == 0 {
        moved.starts
      } else {
        max(moved.starts, min(changes.get(done - 1)?.at else moved.ends, moved.ends))
      }

    invariant covers(rooms, moved.starts, starts)
    invariant every room in rooms { @is_room(draws, moved, to, room) }

    // The loads stay as they are until the next change.
    next = changes.get(done)
    ends = min(next?.at else moved.ends, moved.ends)
    if starts < ends {
      stretch = Room { starts, ends, flow: @spare(loads, gained, moved.flow) }
      proof @level_between(changes, done)
      prove @is_room(draws, moved, to, stretch)
      add_room(edit rooms, stretch)
      starts = ends
    }

    if next is some(change) { _ = @add_flow(edit loads, change.gate, change.flow) }
  }

  rooms
}

// Water that's diverted adds nothing to the segments that the two gates share.
fn Canal.segments_gained(self, from: SegmentNumber, to: SegmentNumber) -> List<SegmentNumber> {
  claim every number in result {
    number < @segments.size and @feeds(number, to) and not @feeds(number, from)
  }

  claim every number in 0..@segments.size {
    if @feeds(number, to) and not @feeds(number, from) { result.has(number) }
  }

  var shifts = List.filled(@segments.size, 0), gained = List<SegmentNumber>()
  _ = @add_flow(edit shifts, to, 1)
  _ = @add_flow(edit shifts, from, -1)
  for number, shift in shifts {
    if shift > 0 { gained.push(number) }
  }

  gained
}

// Returns how much more all of these segments could carry, from 0 to `most`.
fn Canal.spare(self, loads: [Int], numbers: [SegmentNumber], most: Flow) -> Capacity {
  require loads.size == @segments.size, every number in numbers { number < loads.size }
  claim result <= most
  claim result == 0
    or every number in numbers { loads[number] + result <= @segments[number].capacity }
  claim result == most
    or any number in numbers { loads[number] + result >= @segments[number].capacity }

  var spare: Int = most
  for number in numbers {
    spare = min(spare, @segments[number].capacity - loads[number])
  }

  max(spare, 0)
}

fn add_room(edit rooms: List<Room>, room: Room) {
  if rooms.last() is some(last) and last.flow == room.flow {
    rooms[rooms.size - 1] = Room { ..room, starts: last.starts }
  } else {
    rooms.push(room)
  }
}
