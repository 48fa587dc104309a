part of loads

// What the turn with this id adds to a total, which is nothing if there's no such turn.
pub spec fn term(
  turns: SpecMap<Text, Turn>,
  id: Text,
  amount: fn(MapEntry<Text, Turn>) -> Int,
) -> Int {
  if turns.get(id) is some(turn) { amount(MapEntry { key: id, value: turn }) } else { 0 }
}

// Two totals compare as their terms do, whatever order their turns are in.
pub proof fn total_is_at_most(
  these: SpecMap<Text, Turn>,
  this_amount: fn(MapEntry<Text, Turn>) -> Int,
  those: SpecMap<Text, Turn>,
  that_amount: fn(MapEntry<Text, Turn>) -> Int,
) {
  require every id: Text { term(these, id, this_amount) <= term(those, id, that_amount) }
  claim these.entry_list().sum(this_amount) <= those.entry_list().sum(that_amount)
  decreases these.size() + those.size()

  if (these.entry_list().first() else those.entry_list().first()) is some(entry) {
    map_sum_without(these.entry_list(), entry.key, this_amount)
    map_sum_without(those.entry_list(), entry.key, that_amount)
    total_is_at_most(these.without(entry.key), this_amount, those.without(entry.key), that_amount)
  }
}
