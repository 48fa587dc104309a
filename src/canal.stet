// The canal as plain values.

// Flows and capacities are in whole litres per second.
pub type Capacity = Int where 0 <= it <= 1_000_000_000

// An id that the manager chooses. It has one spelling, and can go in a path as it is.
pub type Slug = Text where is_slug(it), "must be 1 to 64 lower-case letters, digits or hyphens"

fn is_slug(text: Str) -> Bool {
  1 <= text.size <= 64 and text.bytes.all(byte => byte is 'a'..='z' | '0'..='9' | '-')
}

// Segments are numbered from 0, in the order that they're entered.
pub type SegmentNumber = Size

// A segment with no `upstream` takes its water straight from the source.
pub data Segment { id: Slug, upstream: SegmentNumber?, capacity: Capacity }
