// The rules that every change to the stored data has to pass, whichever route makes it. If one is
// broken, nothing is saved.
part of state

const max_segments = 1_000

pub State is saved_state.Stored {
  fn rules(before: State, after: State, edit tx: Tx) {
    // A new table won't compile until it's listed here.
    State { segments } = after

    // A segment can only branch off an earlier one, so water never flows in a circle.
    is_a_tree = segments.all_changes(before.segments, (number, was, now) => match (was, now) {
      (_, none) => false
      (none, some(added)) => number < segments.size() and (added.upstream else -1) < number
      (some(was_segment), some(edited)) => edited.upstream == was_segment.upstream
    })

    tx.guard_rule("the canal is a tree that only grows", is_a_tree)

    tx.guard_rule(
      "only the manager changes the canal",
      access.is_manager(tx.role) or segments.all_changes(before.segments, (_, _, _) => false),
    )

    tx.guard_rule(
      "the canal has a limited size",
      segments.size() <= max_segments,
      message: "the canal has too many segments",
    )
  }
}
