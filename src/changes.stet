// The edits that a mutation can make. Each refuses, in the person's own words, whatever would break
// a rule.
part of state

fn check_coordinates(tx: Tx) {
  if not roles.coordinates(tx.role) { fail calls.forbidden("Only a coordinator can do that.") }
}

fn State.record(edit self, edit tx: Tx, passage_id: Str, speaker_id: Str, event: Event) {
  entry = HistoryEntry { at: tx.now, author_id: tx.user_id, event }
  @history.insert((passage_id, tx.new_id()), Private(speaker_id, entry))
}

// ## Passages

pub fn State.add_passage(edit self, edit tx: Tx, passage: Passage) -> Text {
  check_coordinates(tx)
  id = tx.new_id()
  @check_passage(id, passage)
  @passages.insert(id, passage)
  for speaker_id in passage.speaker_ids { @record(edit tx, id, speaker_id, :listed) }
  id
}

pub fn State.put_passage(edit self, edit tx: Tx, id: Str, passage: Passage) {
  check_coordinates(tx)
  saved = @passages.get(id) else fail calls.not_found(passage_is_gone)
  @check_passage(id, passage)
  overruled =
    saved.speaker_ids.first_where(it => not passage.speaker_ids.has(it) and @has_decided(id, it))
  if overruled is some(speaker_id) {
    fail calls.invalid(
      "{@name_of(speaker_id)} has answered, so they stay on this passage unless they say that it isn't their voice.",
      field: "speaker_ids",
    )
  }

  @passages.put(id, passage)
  for (speaker_id, event) in events_between(saved, passage) {
    @record(edit tx, id, speaker_id, event)
  }
}

// What an edit to a passage means for each of its speakers.
fn events_between(saved: Passage, edited: Passage) -> List<(Text, Event)> {
  var events = List<(Text, Event)>()
  staying = saved.speaker_ids.filter(id => edited.speaker_ids.has(id))
  if saved.title != edited.title {
    events.extend(staying.map(id => (id, Event.retitled(saved.title))))
  }

  if saved.about != edited.about {
    events.extend(staying.map(id => (id, Event.described(saved.about))))
  }

  for id in saved.speaker_ids.filter(it => not staying.has(it)) { events.push((id, :taken_off)) }
  for id in edited.speaker_ids.filter(it => not staying.has(it)) { events.push((id, :listed)) }
  events
}

pub fn State.remove_passage(edit self, tx: Tx, id: Str) {
  check_coordinates(tx)
  saved = @passages.get(id) else fail calls.not_found(passage_is_gone)
  if saved.speaker_ids.any(speaker_id => @has_decided(id, speaker_id)) {
    fail calls.invalid("A speaker has answered about this passage, so it stays in the register.")
  }

  if @is_in_a_lesson(id) {
    fail calls.invalid("A lesson lists this passage, so it stays in the register.")
  }

  @passages.remove(id)
}

fn State.check_passage(self, id: Str, passage: Passage) {
  same_title = @passages.find(it => it.title, unicode.name_key(passage.title))
  if same_title is some((other_id, _)) and other_id != id {
    fail calls.invalid(
      "Another passage has that title. Add a year or a name to tell them apart.",
      field: "title",
    )
  }

  if not passage.speaker_ids.all(speaker_id => @names.has(speaker_id)) {
    fail calls.invalid("One of those people is no longer in the program.", field: "speaker_ids")
  }

  if Set.of(passage.speaker_ids).size < passage.speaker_ids.size {
    fail calls.invalid("List each person once.", field: "speaker_ids")
  }
}

// ## Answers

// Saves the answer of whoever is making this change.
pub fn State.answer(edit self, edit tx: Tx, passage_id: Str, answer: Answer) {
  // The rules would all hold if every answer were refused, so this claims that none is.
  claim succeeds == old @is_heard(passage_id, tx.user_id)
  claim if succeeds { @decisions.row((passage_id, tx.user_id))?.answer == answer }

  if not @is_heard(passage_id, tx.user_id) { fail calls.not_found(not_heard) }
  @put_answer(edit tx, passage_id, copy tx.user_id, answer)
}

// Writes down a withdrawal for a speaker. It does nothing if they have no permission to withdraw.
pub fn State.withdraw_for(edit self, edit tx: Tx, passage_id: Str, speaker_id: Str) {
  check_coordinates(tx)
  if @is_heard(passage_id, speaker_id) and @decision(passage_id, speaker_id).answer is :granted(_) {
    @put_answer(edit tx, passage_id, speaker_id, :withdrawn)
  }
}

pub fn State.withdraw_all_for(edit self, edit tx: Tx, speaker_id: Str) {
  for passage_id in @passages.all_with_key(it => it.speaker, speaker_id).keys() {
    @withdraw_for(edit tx, passage_id, speaker_id)
  }
}

fn State.put_answer(edit self, edit tx: Tx, passage_id: Str, speaker_id: Str, answer: Answer) {
  revision = @decision(passage_id, speaker_id).revision + 1
  @decisions.put((passage_id, speaker_id), Decision { answer, revision })
  @record(edit tx, passage_id, speaker_id, :answered(answer))
}

// ## Lessons

pub fn State.add_lesson(edit self, tx: Tx, id: Str, lesson: Lesson) {
  if not roles.teaches(tx.role) { fail calls.forbidden("Only a teacher can plan a lesson.") }
  @check_lesson(lesson, today(tx.now))
  @lessons.insert(id, lesson)
}

pub fn State.put_lesson(edit self, tx: Tx, id: Str, lesson: Lesson) {
  @check_lesson(lesson, today(tx.now))
  @lessons.put(id, lesson)
}

pub fn State.remove_lesson(edit self, id: Str) { @lessons.remove(id) }

fn State.check_lesson(self, lesson: Lesson, first_day: Date) {
  claim if succeeds { lesson.date >= first_day }
  claim if succeeds {
    every id in lesson.passage_ids { nobody_refuses(self, id, lesson.date) }
  }

  if lesson.date < first_day {
    fail calls.invalid("That day has passed. Choose today or a later day.", field: "date")
  }

  if Set.of(lesson.passage_ids).size < lesson.passage_ids.size {
    fail calls.invalid("List each passage once.", field: "passage_ids")
  }

  for id in lesson.passage_ids { @check_not_refused(id, lesson.date) }
}

fn State.check_not_refused(self, passage_id: Str, day: Date) {
  claim succeeds == nobody_refuses(self, passage_id, day)

  passage = @passages.get(passage_id) else fail calls.invalid(
    "One of those passages is no longer in the register.",
    field: "passage_ids",
  )
  refusers = @voices_in(passage_id).filter(voice => voice.answer.refuses(day))
  if refusers.is_empty() { return }
  why = permission.obstacles(refusers, day).map(it => wording.explain(it, day)).join(" ")
  fail calls.invalid(
    "“{passage.title}” kept the lesson from being saved. {why} Replace or remove it, and save again.",
    field: "passage_ids",
  )
}
