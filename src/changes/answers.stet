// The edits that every answer comes down to, and its history. Each no begins in saying_no.stet.
part of state

// Saves the answer of whoever is making this change, if their screen was up to date.
pub fn State.answer(edit self, edit tx: Tx, seen: Seen<Question>, answer: Answer) {
  claim if succeeds {
    @decisions.row((seen.value.passage_id, tx.user_id))?.answer == answer
  }

  // The rules would all hold if every answer were refused, so this says when one is accepted.
  claim succeeds == (old self).is_up_to_date(seen.value, tx.user_id)

  passage_id = seen.value.passage_id
  seen.check_unchanged(@question(passage_id, tx.user_id))
  @put_answer(edit tx, passage_id, copy tx.user_id, answer)
  @alert_if_lost(tx, passage_id, seen.value.answer, answer)
}

// Whether this is what the speaker would be shown now.
pub spec fn State.is_up_to_date(self, shown: Question, speaker_id: Str) -> Bool {
  decision = @decisions.row((shown.passage_id, speaker_id)) else Decision {}
  @passages.row(shown.passage_id) is some(passage)
    and passage.speaker_ids.has(speaker_id)
    and shown.title == passage.title
    and shown.about == passage.about
    and shown.answer == decision.answer
    and shown.revision == decision.revision
    and shown.idle_withdrawals
      == (@idle_withdrawals.row((shown.passage_id, speaker_id)) else 0)
        + (@full_withdrawals.row(speaker_id) else 0)
}

// Whether every screen that was up to date for this passage is now old, so its grant is refused.
pub spec fn State.has_outdated(self, earlier: State, passage_id: Str, speaker_id: Str) -> Bool {
  every shown: Question {
    if shown.passage_id == passage_id and earlier.is_up_to_date(shown, speaker_id) {
      not @is_up_to_date(shown, speaker_id)
    }
  }
}

// Whether the history has only grown, and has a new entry for each answer that has changed.
spec fn State.is_recorded_since(self, earlier: State, author_id: Text, at: Moment) -> Bool {
  (every key: (Text, Text) {
    earlier.history.row(key) is none or @history.row(key) == earlier.history.row(key)
  })
    and every id: Text, speaker_id: Text {
      @decisions.row((id, speaker_id)) == earlier.decisions.row((id, speaker_id))
        or any entry_id: Text {
          earlier.history.row((id, entry_id)) is none
            and @history.row((id, entry_id)) == some(Private(speaker_id, HistoryEntry {
              at,
              author_id,
              event: :answered(@saved_answer(id, speaker_id)),
            }))
        }
    }
}

// This carries that through a loop, one withdrawal at a time.
proof fn records_add_up(first: State, second: State, third: State, author_id: Text, at: Moment) {
  require second.is_recorded_since(first, author_id, at)
  require third.is_recorded_since(second, author_id, at)
  claim third.is_recorded_since(first, author_id, at)
}

fn State.put_answer(edit self, edit tx: Tx, passage_id: Str, speaker_id: Str, answer: Answer) {
  // main.stet's claim about grants judges these arguments, so they have to be what's saved.
  claim before store.Table<(Text, Text), Decision>.put(_, key, decision) {
    key.0 == passage_id and key.1 == speaker_id and decision.answer == answer
  }

  spec revision = (old @decisions).row((passage_id, speaker_id))?.revision else 0
  claim @decisions.row((passage_id, speaker_id)) is some(saved)
    and saved.answer == answer
    and saved.revision > revision
  claim @decisions.differs_only_at(old @decisions, (passage_id, speaker_id))
  claim @is_recorded_since(old self, tx.user_id, tx.now)

  previous = @decision(passage_id, speaker_id)
  @decisions.put((passage_id, speaker_id), Decision { answer, revision: previous.revision + 1 })
  @record(edit tx, passage_id, speaker_id, :answered(answer))
}

fn State.record(edit self, edit tx: Tx, passage_id: Str, speaker_id: Str, event: Event) {
  // The history never tells of an answer that its speaker doesn't have.
  proved require if event is :answered(answer) { @saved_answer(passage_id, speaker_id) == answer }

  entry = HistoryEntry { at: tx.now, author_id: tx.user_id, event }
  @history.insert((passage_id, tx.new_id()), Private(speaker_id, entry))
}
