// The rules for the manager's work: the canal, the farmers, and entering and removing turns.
part of state

inline fn keep_managers_rules(before: State, after: State, edit tx: Tx) {
  is_a_tree = grows_as_a_tree(before, after)
  tx.guard_rule("the canal is a tree that only grows", is_a_tree)
  proved require if loads.is_connected(before) and not tx.skips_proof { is_a_tree }

  kept_canal =
    tx.keeps_rule("only the manager changes the canal", manager_changes_canal(before, after, tx))
  proved require kept_canal

  kept_gates =
    tx.keeps_rule("a farmer keeps one gate on the canal", farmers_stay_on_canal(before, after))
  proved require kept_gates

  kept_farmers =
    tx.keeps_rule("only the manager changes a farmer", manager_changes_farmers(before, after, tx))
  proved require kept_farmers

  kept_schedule = tx.keeps_rule(
    "correcting a gate changes no turn or trade",
    corrections_leave_schedule(before, after),
  )
  proved require kept_schedule

  kept_entries = tx.keeps_rule(
    "only the manager enters a turn, and before it starts",
    manager_enters_turns(before, after, tx),
  )
  proved require kept_entries

  kept_removals = tx.keeps_rule(
    "only the manager removes a turn, before it starts or is traded",
    manager_removes_turns(before, after, tx),
  )
  proved require kept_removals
}

// A segment can only branch off an earlier one, so water never flows in a circle.
fn grows_as_a_tree(before: State, after: State) -> Bool {
  after.segments.all_changes(before.segments, (number, was, now) => match (was, now) {
    (_, none) => false
    (none, some(added)) => number < after.segments.size() and (added.upstream else -1) < number
    (some(was_segment), some(edited)) => edited.upstream == was_segment.upstream
  })
}

fn manager_changes_canal(before: State, after: State, tx: Tx) -> Bool {
  access.is_manager(tx.role) or after.segments.all_changes(before.segments, (_, _, _) => false)
}

// No farmer is removed, and a gate that's new or has moved is on a segment.
fn farmers_stay_on_canal(before: State, after: State) -> Bool {
  after.farmers.all_changes(before.farmers, (_, was, now) => match (was, now) {
    (_, none) => false
    (none, some(added)) => after.segments.has(added.gate)
    (some(was_farmer), some(edited)) =>
      edited.gate == was_farmer.gate or after.segments.has(edited.gate)
  })
}

fn manager_changes_farmers(before: State, after: State, tx: Tx) -> Bool {
  access.is_manager(tx.role) or after.farmers.all_changes(before.farmers, (_, _, _) => false)
}

fn corrections_leave_schedule(before: State, after: State) -> Bool {
  moves_no_gate(before, after)
    or (after.turns.all_changes(before.turns, (_, _, _) => false)
      and after.trades.all_changes(before.trades, (_, _, _) => false))
}

fn moves_no_gate(before: State, after: State) -> Bool {
  after.farmers.all_changes(before.farmers, (_, was, now) => was is none or now?.gate == was?.gate)
}

// A cut adds turns too. Those pieces have rules of their own.
fn manager_enters_turns(before: State, after: State, tx: Tx) -> Bool {
  is_manager = access.is_manager(tx.role)
  after.turns.all_changes(before.turns, (_, was, now) => match (was, now) {
    (none, some(added)) => (is_manager or added.cut_from is not none) and tx.now < added.starts
    else => true
  })
}

fn manager_removes_turns(before: State, after: State, tx: Tx) -> Bool {
  is_manager = access.is_manager(tx.role)
  after.turns.all_changes(before.turns, (id, was, now) => match (was, now) {
    (some(removed), none) => is_cut(before, after, id)
      or (is_manager and tx.now < removed.starts and removed.last_trade is none)
    else => true
  })
}
