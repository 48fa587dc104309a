// The canal as plain values, and the search for a segment that's overloaded.

// Flows and capacities are in whole litres per second.
pub type Capacity = Int where 0 <= it <= 1_000_000_000
pub type Flow = Int where 1 <= it <= 1_000_000_000

// An id that the manager chooses. It has one spelling, and can go in a path as it is.
pub type Slug = Text where is_slug(it), "must be 1 to 64 lower-case letters, digits or hyphens"

fn is_slug(text: Str) -> Bool {
  1 <= text.size <= 64 and text.bytes.all(byte => byte is 'a'..='z' | '0'..='9' | '-')
}

// Segments are numbered from 0, in the order that they're entered.
pub type SegmentNumber = Size

// A segment with no `upstream` takes its water straight from the source.
pub data Segment { id: Slug, upstream: SegmentNumber?, capacity: Capacity }

// A segment can only branch off an earlier one, so water never flows in a circle.
pub data Canal { segments: List<Segment> }
  where every number, segment in segments { (segment.upstream else -1) < number }

// Water that's taken through a gate, from `starts` up to but not including `ends`.
pub data Draw { gate: SegmentNumber, starts: Moment, ends: Moment, flow: Flow } where starts < ends

pub data Overload { segment: SegmentNumber, at: Moment, load: Int }

// A gate opening, or with a negative flow, closing.
data Change { gate: SegmentNumber, at: Moment, flow: Int }

// Returns the first moment at which these draws overload the canal, and the segment that's then
// furthest over its capacity.
pub fn Canal.find_overload(self, draws: [Draw]) -> Overload? {
  changes = changes_in_order(draws)
  var loads = List.filled(@segments.size, 0), went_over = false
  for index, change in changes {
    if @add_flow(edit loads, change.gate, change.flow) { went_over = true }

    // One turn may start as another ends, so wait for all of a moment's changes.
    if index + 1 < changes.size and changes[index + 1].at == change.at { continue }
    if went_over and @most_overloaded(loads) is some(segment) {
      return Overload { segment, at: change.at, load: loads[segment] }
    }

    went_over = false
  }

  none
}

fn changes_in_order(draws: [Draw]) -> List<Change> {
  var changes = List<Change>()
  for draw in draws {
    changes.push(Change { gate: draw.gate, at: draw.starts, flow: draw.flow })
    changes.push(Change { gate: draw.gate, at: draw.ends, flow: -draw.flow })
  }

  changes.sort_by_int(change => change.at.micros())
  changes
}

// Adds the flow to each segment between the gate and the source. Returns whether that leaves one of
// them over its capacity.
fn Canal.add_flow(self, edit loads: List<Int>, gate: SegmentNumber, flow: Int) -> Bool {
  var next: SegmentNumber? = gate, is_over = false
  while next is some(number) {
    loads[number] += flow
    if loads[number] > @segments[number].capacity { is_over = true }
    next = @segments[number].upstream
  }

  is_over
}

// Of segments that are equally far over, this picks the one that was entered first.
fn Canal.most_overloaded(self, loads: [Int]) -> SegmentNumber? {
  var worst: SegmentNumber? = none, worst_excess = 0
  for number, segment in @segments {
    excess = loads[number] - segment.capacity
    if excess > worst_excess {
      worst = number
      worst_excess = excess
    }
  }

  worst
}
