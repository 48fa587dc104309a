// The stored data. Each change is synced to disk before its response is sent, and has to pass the
// rules in rules.stet.
part rules

import server/saved_state { Tx }
import server/store
import ./access
import ./canal { Segment, SegmentNumber, Slug }

pub data SegmentIndexes { id: store.Index<Text> }

pub SegmentIndexes is store.Indexes<SegmentNumber, Segment> {
  fn add_keys(edit self, _number: SegmentNumber, segment: Segment) { @id.add_unique(segment.id) }
}

pub type State {
  pub segments: store.Table<SegmentNumber, Segment, store.InMemory, SegmentIndexes> = store.Table(),
}

pub State is store.Tables

pub const database = saved_state.Database<State>.new()

pub fn State.segment_number(self, id: Str) -> SegmentNumber? {
  (number, _) = try @segments.find(it => it.id, id)
  number
}

pub fn State.segment(self, number: SegmentNumber) -> Segment {
  @segments.get(number) else panic("segments are never removed")
}
