// What each of the rules in `State.rules` means. Each compares the State before a change with the
// State after it.
part of state

fn names_are_set_by_right(before: State, after: State, tx: Tx) -> Bool {
  roles.coordinates(tx.role)
    or after.names.all_changes(before.names, (id, _, _) => id == tx.user_id)
}

// Passages and the history hold ids. So another name would put someone else in a speaker's place,
// and a lost one would hide whom the history is about.
fn people_keep_their_names(before: State, after: State, tx: Tx) -> Bool {
  after.names.all_changes(before.names, (id, old_name, _) => {
    old_name is none or id == tx.user_id or after.name_of(id) == before.name_of(id)
  })
    and after.former_names.all_changes(before.former_names, (id, _, name) => {
      name is not none and name == before.names.get(id)
    })
}

// ## Passages

fn passages_are_edited_by_coordinators(before: State, after: State, tx: Tx) -> Bool {
  roles.coordinates(tx.role) or after.passages.all_changes(before.passages, (_, _, _) => false)
}

fn new_titles_are_free(before: State, after: State) -> Bool {
  after.passages.all_changes(before.passages, (id, old_passage, passage) => {
    new = passage else return true
    old_passage?.title == new.title or not after.is_title_taken(new.title, id)
  })
}

fn those_who_answered_stay(before: State, after: State) -> Bool {
  after.passages.all_changes(before.passages, (id, old_passage, _) => {
    previous = old_passage else return true
    previous.speaker_ids.all(
      speaker_id => after.is_heard(id, speaker_id) or not before.has_decided(id, speaker_id)
    )
  })
}

fn speakers_exist(before: State, after: State) -> Bool {
  after.passages.all_new_values(
    before.passages,
    it => it.speaker_ids,
    ids => ids.all(id => after.names.has(id)),
  )
    and after.names.all_changes(
      before.names,
      (id, _, name) => name is not none or not after.is_speaker(id),
    )
}

// ## Answers

// All that anyone else can do to an answer is a coordinator's writing down a withdrawal. This is
// also why silence never renews anything. A job is nobody, so it can't change an answer.
fn answers_are_the_speakers_own(before: State, after: State, tx: Tx) -> Bool {
  after.decisions.all_changes(before.decisions, ((_, speaker_id), _, decision) => {
    decision is some(new)
      and (speaker_id == tx.user_id or (new.answer is :withdrawn and roles.coordinates(tx.role)))
  })
}

fn answers_are_from_those_heard(before: State, after: State) -> Bool {
  after.decisions.all_changes(before.decisions, ((passage_id, speaker_id), _, _) => {
    after.is_heard(passage_id, speaker_id)
  })
}

// A lesson may wait on silence. So with the rule on lessons, this means that once someone has said
// no, only their yes lets a lesson in while they're listed.
fn answers_never_fall_silent(before: State, after: State) -> Bool {
  after.decisions.all_changes(before.decisions, (_, _, decision) => {
    decision is some(new) and new.answer is not :silent
  })
}

// A screen is known to be old by these counts, so none of them may ever come round again.
fn revisions_only_rise(before: State, after: State) -> Bool {
  after.decisions.all_changes(before.decisions, (_, old_decision, decision) => {
    decision is some(new) and new.revision > (old_decision?.revision else 0)
  })
    and after.idle_withdrawals.all_changes(before.idle_withdrawals, (_, old_count, count) => {
      count is some(new) and new > (old_count else 0)
    })
    and after.full_withdrawals.all_changes(before.full_withdrawals, (_, old_count, count) => {
      count is some(new) and new > (old_count else 0)
    })
}

// The new entry has to belong to that speaker, and say what the answer is, who gave it, and when.
fn answers_are_recorded(before: State, after: State, tx: Tx) -> Bool {
  after.decisions.all_changes(before.decisions, ((passage_id, speaker_id), _, decision) => {
    new = decision else return false
    entry = HistoryEntry { at: tx.now, author_id: tx.user_id, event: :answered(new.answer) }
    gains_entry(before, after, passage_id, Private(speaker_id, entry))
  })
}

// This looks at the newest first, so it doesn't slow down as a passage's history grows.
fn gains_entry(before: State, after: State, passage_id: Str, entry: Private<HistoryEntry>) -> Bool {
  claim result == any id: Text {
    after.history.row((passage_id, id)) == some(entry)
      and before.history.row((passage_id, id)) is none
  }

  for row in after.history.all().under(passage_id).reversed() {
    if row.value() == entry and not before.history.has(row.key()) { return true }
  }

  false
}

// ## Lessons

// This goes by the answers as they're saved now, and not by what any screen showed.
fn lessons_respect_refusals(before: State, after: State) -> Bool {
  after.lessons.all_changes(before.lessons, (_, _, new_lesson) => {
    lesson = new_lesson else return true
    lesson.passage_ids.all(id => nobody_refuses(after, id, lesson.date))
  })
}

fn nobody_refuses(db: State, passage_id: Str, day: Date) -> Bool {
  // The edits' claims use this too, so it's spelled out here from the saved rows alone. A lesson
  // may wait for a first answer or a renewal, and anything else stops it.
  claim result
    == (db.passages.row(passage_id) is some(saved) and every id in saved.speaker_ids {
      match db.decisions.row((passage_id, id))?.answer {
        none | some(:silent) => true
        some(:granted(terms)) => terms.months.has(day.month)
        else => false
      }
    })

  db.passages.get(passage_id) is some(passage)
    and passage.speaker_ids.all(id => not db.decision(passage_id, id).answer.refuses(day))
}

fn lessons_are_edited_by_right(before: State, after: State, tx: Tx) -> Bool {
  after.lessons.all_changes(before.lessons, (_, old_lesson, new_lesson) => {
    teacher_id = old_lesson?.teacher_id else tx.user_id
    may_edit = roles.coordinates(tx.role) or (roles.teaches(tx.role) and teacher_id == tx.user_id)
    may_edit and (old_lesson is not none or new_lesson?.teacher_id == tx.user_id)
  })
}

fn handovers_are_by_right(before: State, after: State, tx: Tx) -> Bool {
  after.lessons.all_changes(before.lessons, (_, old_lesson, new_lesson) => {
    (some(previous), some(new)) = (old_lesson, new_lesson) else return true
    new.teacher_id == previous.teacher_id
      or (roles.coordinates(tx.role)
        and can_open_lessons(tx, new.teacher_id)
        and new == Lesson { ..previous, teacher_id: new.teacher_id })
  })
}

fn can_open_lessons(tx: Tx, id: Str) -> Bool {
  tx.members.get(id) is some(member)
    and roles.teaches(member.role)
    and not member.invited
    and not member.disabled
}

fn past_lessons_stay(before: State, after: State, tx: Tx) -> Bool {
  after.lessons.all_old_rows(before.lessons, lesson => lesson.date >= today(tx.now))
    and after.lessons.all_new_values(
      before.lessons,
      lesson => lesson.date,
      date => date >= today(tx.now),
    )
}

fn listed_passages_exist(before: State, after: State) -> Bool {
  after.lessons.all_new_values(
    before.lessons,
    it => it.passage_ids,
    ids => ids.all(id => after.passages.has(id)),
  )
    and after.passages.all_changes(
      before.passages,
      (id, _, passage) => passage is not none or not after.is_in_a_lesson(id),
    )
}
