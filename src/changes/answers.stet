// The edits to speakers' answers, and to their history.
part of state

// Saves the answer of whoever is making this change.
pub fn State.answer(edit self, edit tx: Tx, passage_id: Str, answer: Answer) {
  // The rules would all hold if every answer were refused, so this claims that none is.
  claim succeeds == old @is_heard(passage_id, tx.user_id)
  claim if succeeds { @decisions.row((passage_id, tx.user_id))?.answer == answer }

  if not @is_heard(passage_id, tx.user_id) { fail calls.not_found(not_heard) }
  @put_answer(edit tx, passage_id, copy tx.user_id, answer)
}

// Writes down a withdrawal for a speaker. It does nothing if they have no permission to withdraw.
pub fn State.withdraw_for(edit self, edit tx: Tx, passage_id: Str, speaker_id: Str) {
  check_coordinates(tx)
  if @is_heard(passage_id, speaker_id) and @decision(passage_id, speaker_id).answer is :granted(_) {
    @put_answer(edit tx, passage_id, speaker_id, :withdrawn)
  }
}

pub fn State.withdraw_all_for(edit self, edit tx: Tx, speaker_id: Str) {
  for passage_id in @passages.all_with_key(it => it.speaker, speaker_id).keys() {
    @withdraw_for(edit tx, passage_id, speaker_id)
  }
}

fn State.put_answer(edit self, edit tx: Tx, passage_id: Str, speaker_id: Str, answer: Answer) {
  previous = @decision(passage_id, speaker_id)
  @decisions.put((passage_id, speaker_id), Decision { answer, revision: previous.revision + 1 })
  @record(edit tx, passage_id, speaker_id, :answered(answer))

  // A lesson that was waiting for this speaker is affected by their no, too.
  @alert_teachers(tx, passage_id, day => {
    not answer.permits(day) and answer.reason_against(day) != previous.answer.reason_against(day)
  })
}

fn State.record(edit self, edit tx: Tx, passage_id: Str, speaker_id: Str, event: Event) {
  entry = HistoryEntry { at: tx.now, author_id: tx.user_id, event }
  @history.insert((passage_id, tx.new_id()), Private(speaker_id, entry))
}
