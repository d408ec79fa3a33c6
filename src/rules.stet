// What each of the rules in `State.rules` means. Each compares the State before a change with the
// State after it.
part of state

fn names_are_set_by_right(before: State, after: State, tx: Tx) -> Bool {
  roles.coordinates(tx.role)
    or after.names.all_changes(before.names, (id, _, _) => id == tx.user_id)
}

// ## Passages

fn passages_are_edited_by_coordinators(before: State, after: State, tx: Tx) -> Bool {
  roles.coordinates(tx.role) or after.passages.all_changes(before.passages, (_, _, _) => false)
}
