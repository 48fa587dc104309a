// The canal as plain values, and the search for a segment that's overloaded.
part canal_room

// Flows and capacities are in whole litres per second.
pub type Capacity = Int where 0 <= it <= 1_000_000_000
pub type Flow = Int where 1 <= it <= 1_000_000_000

// An id that the manager chooses. It has one spelling, and can go in a path as it is.
pub type Slug = Text where is_slug(it), "must be 1 to 64 lower-case letters, digits or hyphens"

fn is_slug(text: Str) -> Bool {
  1 <= text.size <= 64 and text.bytes.all(byte => byte is 'a'..='z' | '0'..='9' | '-')
}

// Segments are numbered from 0, in the order that they're entered.
pub type SegmentNumber = Size

// A segment with no `upstream` takes its water straight from the source.
pub data Segment { id: Slug, upstream: SegmentNumber?, capacity: Capacity }

// A segment can only branch off an earlier one, so water never flows in a circle.
pub data Canal { segments: List<Segment> }
  where every number, segment in segments { (segment.upstream else -1) < number }

// Water that's taken through a gate, from `starts` up to but not including `ends`.
pub data Draw { gate: SegmentNumber, starts: Moment, ends: Moment, flow: Flow } where starts < ends

pub data Overload { segment: SegmentNumber, at: Moment, load: Int }

// Whether the water for `gate` runs through `segment`.
pub spec fn Canal.feeds(self, segment: Int, gate: Int) -> Bool {
  claim if result { segment <= gate }
  decreases max(gate, 0)

  if segment == gate { return true }
  @segments.get(gate)?.upstream is some(upstream) and upstream < gate and @feeds(segment, upstream)
}

// The combined flow through a segment at one moment.
pub spec fn Canal.load(self, draws: [Draw], segment: Int, at: Moment) -> Int {
  draws.sum(draw => if draw.starts <= at < draw.ends and @feeds(segment, draw.gate) {
    draw.flow
  } else {
    0
  })
}

pub spec fn Canal.carries(self, draws: [Draw], at: Moment) -> Bool {
  every number, segment in @segments { @load(draws, number, at) <= segment.capacity }
}

// Returns the first moment at which these draws overload the canal, and the segment that's then
// furthest over its capacity.
pub fn Canal.find_overload(self, draws: [Draw]) -> Overload? {
  claim if result is none {
    every at: Moment { @carries(draws, at) }
  }

  claim if result is some(found) {
    found.segment < @segments.size
      and found.load == @load(draws, found.segment, found.at)
      and found.load > @segments[found.segment].capacity
  }

  claim if result is some(found) {
    every at: Moment {
      if at < found.at { @carries(draws, at) }
    }
  }

  claim if result is some(found) {
    every number, segment in @segments {
      @load(draws, number, found.at) - segment.capacity
        <= found.load - @segments[found.segment].capacity
    }
  }

  // In a tie, it's the segment that was entered first.
  claim if result is some(found) {
    every number in 0..found.segment {
      @load(draws, number, found.at) - @segments[number].capacity
        < found.load - @segments[found.segment].capacity
    }
  }

  changes = @changes_in_order(draws)
  var loads = List.filled(@segments.size, 0), went_over = false
  for index, change in changes {
    invariant loads.size == @segments.size
    invariant every number, load in loads { load == @net_flow(changes[..index], number) }
    invariant if not went_over {
      every number, load in loads { load <= @segments[number].capacity }
    }

    invariant if went_over {
      0 < index < changes.size and changes[index - 1].at == changes[index].at
    }

    invariant every at: Moment {
      if index == changes.size or at < changes[index].at { @carries(draws, at) }
    } by {
      @level_between(changes, index)
    }

    if @add_flow(edit loads, change.gate, change.flow) { went_over = true }

    // One turn may start as another ends, so wait for all of a moment's changes.
    if index + 1 < changes.size and changes[index + 1].at == change.at { continue }
    proof @level_between(changes, index + 1)
    if went_over and @most_overloaded(loads) is some(segment) {
      return Overload { segment, at: change.at, load: loads[segment] }
    }

    went_over = false
  }

  none
}

// A gate opening, or with a negative flow, closing.
data Change { gate: SegmentNumber, at: Moment, flow: Int }

spec fn is_in_order(changes: [Change]) -> Bool {
  every later in 0..changes.size {
    every earlier in 0..later { changes[earlier].at <= changes[later].at }
  }
}

// The flow through a segment after all of these changes.
spec fn Canal.net_flow(self, changes: [Change], segment: Int) -> Int {
  changes.sum(change => if @feeds(segment, change.gate) { change.flow } else { 0 })
}

// The flow through a segment after those of the changes that are made by `at`.
spec fn Canal.level(self, changes: [Change], segment: Int, at: Moment) -> Int {
  changes.sum(change => if change.at <= at and @feeds(segment, change.gate) {
    change.flow
  } else {
    0
  })
}

// Between one change and the next, each segment's level is what the changes so far add up to.
proof fn Canal.level_between(self, changes: [Change], done: Int) {
  require is_in_order(changes), 0 <= done <= changes.size
  claim every segment: Int {
    every at: Moment {
      if (done == 0 or changes[done - 1].at <= at)
          and (done == changes.size or at < changes[done].at) {
        @level(changes, segment, at) == @net_flow(changes[..done], segment)
      }
    }
  }
}

fn Canal.changes_in_order(self, draws: [Draw]) -> List<Change> {
  claim is_in_order(result)
  claim every segment: Int {
    every at: Moment { @level(result, segment, at) == @load(draws, segment, at) }
  }

  var changes = List<Change>()
  for draw in draws {
    changes.push(Change { gate: draw.gate, at: draw.starts, flow: draw.flow })
    changes.push(Change { gate: draw.gate, at: draw.ends, flow: -draw.flow })
  }

  changes.sort_by_int(change => change.at.micros())
  changes
}

// Adds the flow to each segment between the gate and the source. Returns whether that leaves one of
// them over its capacity.
fn Canal.add_flow(self, edit loads: List<Int>, gate: SegmentNumber, flow: Int) -> Bool {
  require loads.size == @segments.size
  claim loads.size == @segments.size
  claim every number, load in loads {
    load == (old loads)[number] + if @feeds(number, gate) { flow } else { 0 }
  }

  claim result or every number, load in loads {
    if @feeds(number, gate) { load <= @segments[number].capacity }
  }

  var next: SegmentNumber? = gate, is_over = false
  while next is some(number) {
    invariant every each in 0..loads.size {
      is_ahead = next is some(at) and @feeds(each, at)
      is_passed = @feeds(each, gate) and not is_ahead
      (@feeds(each, gate) or not is_ahead)
        and loads[each] == (old loads)[each] + (if is_passed { flow } else { 0 })
        and (is_over or not is_passed or loads[each] <= @segments[each].capacity)
    }

    loads[number] += flow
    if loads[number] > @segments[number].capacity { is_over = true }
    next = @segments[number].upstream
  }

  is_over
}

// Of segments that are equally far over, this picks the one that was entered first.
fn Canal.most_overloaded(self, loads: [Int]) -> SegmentNumber? {
  require loads.size == @segments.size
  claim if result is some(worst) {
    worst < loads.size and loads[worst] > @segments[worst].capacity
  }

  claim every number, segment in @segments {
    loads[number] - segment.capacity
      <= if result is some(worst) { loads[worst] - @segments[worst].capacity } else { 0 }
  }

  claim if result is some(worst) {
    every number in 0..worst {
      loads[number] - @segments[number].capacity < loads[worst] - @segments[worst].capacity
    }
  }

  var worst: SegmentNumber? = none, worst_excess = 0
  for number, segment in @segments {
    invariant if worst is some(at) {
      at < number and worst_excess > 0 and worst_excess == loads[at] - @segments[at].capacity
    } else {
      worst_excess == 0
    }

    excess = loads[number] - segment.capacity
    if excess > worst_excess {
      worst = number
      worst_excess = excess
    }
  }

  worst
}
