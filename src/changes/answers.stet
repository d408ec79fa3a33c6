// The edits to speakers' answers, and to their history.
part of state

// Saves the answer of whoever is making this change, if their screen was up to date.
pub fn State.answer(edit self, edit tx: Tx, seen: Seen<Question>, answer: Answer) {
  spec key = (seen.value.passage_id, (old tx).user_id)
  claim if succeeds {
    seen.value.revision == ((old @decisions).row(key)?.revision else 0)
  }

  claim if succeeds { @decisions.row(key)?.answer == answer }

  // The rules would all hold if every answer were refused, so this says when one is accepted.
  claim succeeds == (old self).is_up_to_date(seen.value, tx.user_id)

  passage_id = seen.value.passage_id
  seen.check_unchanged(@question(passage_id, tx.user_id))
  @put_answer(edit tx, passage_id, copy tx.user_id, answer)
  @alert_if_lost(tx, passage_id, seen.value.answer, answer)
}

// Whether this is what the speaker would be shown now.
pub spec fn State.is_up_to_date(self, shown: Question, speaker_id: Str) -> Bool {
  decision = @decisions.row((shown.passage_id, speaker_id)) else Decision {}
  @passages.row(shown.passage_id) is some(passage)
    and passage.speaker_ids.has(speaker_id)
    and shown.title == passage.title
    and shown.about == passage.about
    and shown.answer == decision.answer
    and shown.revision == decision.revision
    and shown.idle_withdrawals
      == (@idle_withdrawals.row((shown.passage_id, speaker_id)) else 0)
        + (@full_withdrawals.row(speaker_id) else 0)
}

// Whether every screen that was up to date for this passage is now old, so its grant is refused.
pub spec fn State.has_outdated(self, earlier: State, passage_id: Str, speaker_id: Str) -> Bool {
  every shown: Question {
    if shown.passage_id == passage_id and earlier.is_up_to_date(shown, speaker_id) {
      not @is_up_to_date(shown, speaker_id)
    }
  }
}

// This takes no `Seen`, since a withdrawal has to work from any screen, however old.
pub fn State.withdraw(edit self, edit tx: Tx, passage_id: Str) {
  claim succeeds == old @is_heard(passage_id, tx.user_id)
  claim if succeeds {
    @decisions.row((passage_id, tx.user_id))?.answer is some(:withdrawn)
  }

  if not @is_heard(passage_id, tx.user_id) { fail calls.not_found(not_heard) }
  @put_withdrawal(edit tx, passage_id, copy tx.user_id)
}

// Withdraws everything for whoever is making this change. That also says no to the passages that
// are waiting for an answer.
pub fn State.withdraw_all(edit self, edit tx: Tx) fails nothing {
  claim @has_refused_all(tx.user_id)
  claim every id: Text { @has_outdated(old self, id, tx.user_id) }
  claim @only_withdrew(old self, tx.user_id)
  claim @is_recorded_since(old self, tx.user_id, tx.now)

  speaker_id = copy tx.user_id
  passage_ids = @passages_with(speaker_id)
  for done, passage_id in passage_ids {
    invariant every i in 0..done {
      @saved_answer(passage_ids[i], speaker_id) is :withdrawn | :not_me
    }

    invariant @only_withdrew(old self, speaker_id)
    invariant @is_recorded_since(old self, tx.user_id, tx.now)

    if @decision(passage_id, speaker_id).answer is not :not_me {
      spec previous = self
      @put_withdrawal(edit tx, passage_id, speaker_id)
      proof records_add_up(old self, previous, self, tx.user_id, tx.now)
    }
  }

  @count_full_withdrawal(speaker_id)
}

// Writes down a no for a speaker, whatever their answer was. Repeating it adds no history.
pub fn State.withdraw_for(edit self, edit tx: Tx, passage_id: Str, speaker_id: Str) {
  claim succeeds == roles.coordinates(tx.role)
  claim if succeeds { not @has_permission(passage_id, speaker_id) }
  claim @decisions.differs_only_at(old @decisions, (passage_id, speaker_id))
  claim @is_recorded_since(old self, tx.user_id, tx.now)
  claim if (old self).saved_answer(passage_id, speaker_id) is :withdrawn {
    identical(@history, old @history)
  }

  check_coordinates(tx)
  if not @is_heard(passage_id, speaker_id) { return }
  if @decision(passage_id, speaker_id).answer is not :withdrawn {
    @put_withdrawal(edit tx, passage_id, speaker_id)
  } else {
    @count_idle_withdrawal(passage_id, speaker_id)
  }
}

// Ends all of a speaker's permissions. For the speaker themselves, it also says no to what's
// waiting. It repeats no withdrawal, so it's a small change once `withdraw_if_left` has done the
// rest.
pub fn State.withdraw_whats_left(edit self, edit tx: Tx, speaker_id: Str) fails nothing {
  require speaker_id == tx.user_id or roles.coordinates(tx.role)
  claim every id: Text {
    not @has_permission(id, speaker_id) and @has_outdated(old self, id, speaker_id)
  }

  claim if speaker_id == tx.user_id { @has_refused_all(speaker_id) }
  claim @only_withdrew(old self, speaker_id)
  claim speaker_id == tx.user_id or @only_changed_permissions(old self, speaker_id)
  claim @is_recorded_since(old self, tx.user_id, tx.now)

  passage_ids = @passages_with(speaker_id)
  for done, passage_id in passage_ids {
    invariant every i in 0..done { not @is_left(tx.user_id, passage_ids[i], speaker_id) }
    invariant @only_withdrew(old self, speaker_id)
    invariant speaker_id == tx.user_id or @only_changed_permissions(old self, speaker_id)
    invariant @is_recorded_since(old self, tx.user_id, tx.now)

    spec previous = self
    @withdraw_if_left(edit tx, passage_id, speaker_id)
    proof records_add_up(old self, previous, self, tx.user_id, tx.now)
  }

  @count_full_withdrawal(speaker_id)
}

// Does one passage's share of that.
pub fn State.withdraw_if_left(edit self, edit tx: Tx, passage_id: Str, speaker_id: Str) {
  require speaker_id == tx.user_id or roles.coordinates(tx.role)
  claim @only_withdrew(old self, speaker_id)
  claim speaker_id == tx.user_id or @only_changed_permissions(old self, speaker_id)
  claim @is_recorded_since(old self, tx.user_id, tx.now)

  if @is_left(tx.user_id, passage_id, speaker_id) {
    @put_withdrawal(edit tx, passage_id, speaker_id)
  }
}

// The passages that it would change. Permissions come first, in case the room runs out.
pub fn State.left_to_withdraw(self, author_id: Str, speaker_id: Str) -> List<Text> {
  left = @passages_with(speaker_id).filter(id => @is_left(author_id, id, speaker_id))
  left.sorted_by(id => @decision(id, speaker_id).answer is :silent)
}

fn State.is_left(self, author_id: Str, passage_id: Str, speaker_id: Str) -> Bool {
  answer = @decision(passage_id, speaker_id).answer
  @is_heard(passage_id, speaker_id)
    and (answer is :granted(_) or (answer is :silent and author_id == speaker_id))
}

spec fn State.has_refused_all(self, speaker_id: Str) -> Bool {
  every id: Text {
    if @lists_speaker(id, speaker_id) { @saved_answer(id, speaker_id) is :withdrawn | :not_me }
  }
}

// Whether all that has happened to the answers is that some of this speaker's were withdrawn.
spec fn State.only_withdrew(self, earlier: State, speaker_id: Str) -> Bool {
  every id: Text, someone: Text {
    @saved_answer(id, someone) == earlier.saved_answer(id, someone)
      or (someone == speaker_id and @saved_answer(id, someone) is :withdrawn)
  }
}

spec fn State.only_changed_permissions(self, earlier: State, speaker_id: Str) -> Bool {
  every id: Text {
    earlier.saved_answer(id, speaker_id) is :granted(_)
      or @saved_answer(id, speaker_id) == earlier.saved_answer(id, speaker_id)
  }
}

// Whether the history has only grown, and has a new entry for each answer that has changed.
spec fn State.is_recorded_since(self, earlier: State, author_id: Text, at: Moment) -> Bool {
  (every key: (Text, Text) {
    earlier.history.row(key) is none or @history.row(key) == earlier.history.row(key)
  })
    and every id: Text, speaker_id: Text {
      @decisions.row((id, speaker_id)) == earlier.decisions.row((id, speaker_id))
        or any entry_id: Text {
          earlier.history.row((id, entry_id)) is none
            and @history.row((id, entry_id)) == some(Private(speaker_id, HistoryEntry {
              at,
              author_id,
              event: :answered(@saved_answer(id, speaker_id)),
            }))
        }
    }
}

// This carries that through a loop, one withdrawal at a time.
proof fn records_add_up(first: State, second: State, third: State, author_id: Text, at: Moment) {
  require second.is_recorded_since(first, author_id, at)
  require third.is_recorded_since(second, author_id, at)
  claim third.is_recorded_since(first, author_id, at)
}

fn State.put_withdrawal(edit self, edit tx: Tx, passage_id: Str, speaker_id: Str) {
  claim @is_recorded_since(old self, tx.user_id, tx.now)

  // Every no is saved here. It goes through no rows, so it takes the same time and room however
  // many lessons and teachers there are.
  claim never uses store.Table.all
  claim never uses store.Table.all_with_key
  claim never uses store.Table.all_by except [State.is_in_a_lesson]

  // A full server still has to take a no. Repeating one isn't let through, or that could use up the
  // last of the room.
  if @decision(passage_id, speaker_id).answer is not :withdrawn {
    tx.allow_when_full()
    if @is_in_a_lesson(passage_id) { @new_noes.put(passage_id, NewNo { at: tx.now }) }
  }

  @put_answer(edit tx, passage_id, speaker_id, :withdrawn)
}

// There's no permission to end, but a grant may be on its way, and has to be refused.
fn State.count_idle_withdrawal(edit self, passage_id: Str, speaker_id: Str) {
  count = @idle_withdrawals.get((passage_id, speaker_id)) else 0
  @idle_withdrawals.put((passage_id, speaker_id), count + 1)
}

// One row does the same for all of a speaker's passages, however many those are.
fn State.count_full_withdrawal(edit self, speaker_id: Str) {
  @full_withdrawals.put(speaker_id, (@full_withdrawals.get(speaker_id) else 0) + 1)
}

fn State.put_answer(edit self, edit tx: Tx, passage_id: Str, speaker_id: Str, answer: Answer) {
  // main.stet's claim about grants judges these arguments, so they have to be what's saved.
  claim before store.Table<(Text, Text), Decision>.put(_, key, decision) {
    key.0 == passage_id and key.1 == speaker_id and decision.answer == answer
  }

  spec revision = (old @decisions).row((passage_id, speaker_id))?.revision else 0
  claim @decisions.row((passage_id, speaker_id)) is some(saved)
    and saved.answer == answer
    and saved.revision > revision
  claim @decisions.differs_only_at(old @decisions, (passage_id, speaker_id))
  claim @is_recorded_since(old self, tx.user_id, tx.now)

  previous = @decision(passage_id, speaker_id)
  @decisions.put((passage_id, speaker_id), Decision { answer, revision: previous.revision + 1 })
  @record(edit tx, passage_id, speaker_id, :answered(answer))
}

fn State.record(edit self, edit tx: Tx, passage_id: Str, speaker_id: Str, event: Event) {
  // The history never tells of an answer that its speaker doesn't have.
  proved require if event is :answered(answer) { @saved_answer(passage_id, speaker_id) == answer }

  entry = HistoryEntry { at: tx.now, author_id: tx.user_id, event }
  @history.insert((passage_id, tx.new_id()), Private(speaker_id, entry))
}
