// An offer as a farmer sends it, and the turns and parts that its lists stand for.
import error
import json { Json }
import time { Timestamp }
import ./canal { Flow, Slug }
import ./refusals { bad_field }
import ./state { Part, State, Turn }
import ./trade_spec { has_item, has_only_true_parts, is_held, lists }

// Whatever is left out is the turn's own.
pub data PartWanted { turn: Text, starts: Timestamp?, ends: Timestamp?, flow: Flow? }

// An offer lists a turn by its id, or a part of one.
pub type Item = whole(Text) | part(PartWanted)
pub Item is Json { tag = :untagged }

pub fn Item.turn_id(self) -> Text {
  match self {
    :whole(id) => id
    :part(wanted) => wanted.turn
  }
}

// Returns none if that's empty, or isn't all within the turn.
pub fn Item.part_of(self, turn: Turn) -> Part? {
  claim if self is :whole(_) {
    result == Part { starts: turn.starts, ends: turn.ends, flow: turn.flow }
  }

  claim if self is :part(asked) {
    first = if asked.starts is some(time) { time.moment() } else { turn.starts }
    last = if asked.ends is some(time) { time.moment() } else { turn.ends }
    amount = asked.flow else turn.flow
    match result {
      some(part) =>
        (part.starts, part.ends, part.flow) == (first, last, amount) and turn.contains(part)
      none => first < turn.starts or last > turn.ends or first >= last or amount > turn.flow
    }
  }

  :part(wanted) = self else return turn.whole()
  starts = wanted.starts.map(time => time.moment()) else turn.starts
  ends = wanted.ends.map(time => time.moment()) else turn.ends
  flow = wanted.flow else turn.flow
  if not (turn.starts <= starts < ends <= turn.ends and flow <= turn.flow) { return none }
  Part { starts, ends, flow }
}

type Items = List<Item> where it.size <= 100, "must have at most 100 turns"

// What the proposer would give their partner, and receive from them. One of those may be nothing.
pub data Offer { partner: Slug, give: Items = [], receive: Items = [] }
  where not (give.is_empty() and receive.is_empty()), "must give or receive at least one turn"

pub Offer is Json

// Looks up one of an offer's lists, whose turns have to be the holder's, and adds it to what will
// be the trade's terms. `field` names the list in a refusal.
pub fn add_items(
  edit turns: Map<Text, Turn>,
  edit parts: Map<Text, Part>,
  state: State,
  items: [Item],
  holder: Str,
  field: Str,
) {
  proved require has_only_true_parts(turns, parts)
  claim has_only_true_parts(turns, parts)
  claim succeeds
    == (items.all_distinct(item => item.turn_id()) and every item in items {
      is_held(state, item, holder) and not (old turns).has(item.turn_id())
    })

  claim if succeeds {
    every item in items { has_item(turns, parts, item, holder) }
  }

  claim if succeeds {
    every id: Text {
      if lists(items, id) {
        turns.get(id) == state.turns.row(id)
      } else {
        turns.get(id) == (old turns).get(id) and parts.get(id) == (old parts).get(id)
      }
    }
  }

  for index, item in items {
    invariant has_only_true_parts(turns, parts)
    invariant items[..index].all_distinct(each => each.turn_id())
    invariant every each in items[..index] {
      is_held(state, each, holder) and not (old turns).has(each.turn_id())
    }

    invariant every each in items[..index] { has_item(turns, parts, each, holder) }
    invariant every each: Text {
      if lists(items[..index], each) {
        turns.get(each) == state.turns.row(each)
      } else {
        turns.get(each) == (old turns).get(each) and parts.get(each) == (old parts).get(each)
      }
    }

    (id, item_field) = (item.turn_id(), "{field}[{index}]")
    turn = error.check_field(item_field, state.turns.get(id), "isn't a turn")
    if turns.has(id) { fail bad_field(item_field, "is listed twice") }

    part = error.check_field(
      item_field,
      item.part_of(turn),
      "must be within the turn's period and flow, and end after it starts",
    )

    if turn.holder != holder {
      refusal = error.conflict("that turn is held by someone else", code: "not_held")
      fail error.with_field(refusal, item_field)
    }

    turns[id] = turn
    if part != turn.whole() { parts[id] = part }
  }
}
