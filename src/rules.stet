// What each of the rules in `State.rules` means. Each compares the State before a change with the
// State after it.
part of state

fn names_are_set_by_right(before: State, after: State, tx: Tx) -> Bool {
  roles.coordinates(tx.role)
    or after.names.all_changes(before.names, (id, _, _) => id == tx.user_id)
}

// ## Passages

fn passages_are_edited_by_coordinators(before: State, after: State, tx: Tx) -> Bool {
  roles.coordinates(tx.role) or after.passages.all_changes(before.passages, (_, _, _) => false)
}

// ## Answers

// This is also why silence never renews anything. A job is nobody, so it can't change an answer.
fn answers_are_the_speakers_own(before: State, after: State, tx: Tx) -> Bool {
  after.decisions.all_changes(before.decisions, ((_, speaker_id), _, decision) => {
    speaker_id == tx.user_id and decision is not none
  })
}

fn answers_are_from_those_heard(before: State, after: State) -> Bool {
  after.decisions.all_changes(before.decisions, ((passage_id, speaker_id), _, _) => {
    after.is_heard(passage_id, speaker_id)
  })
}
