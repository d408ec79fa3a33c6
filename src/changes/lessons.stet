// The edits to lessons. access.stet says whose lessons a teacher may open.
part of state

pub fn State.add_lesson(edit self, tx: Tx, id: Str, lesson: Lesson) {
  if not roles.teaches(tx.role) { fail calls.forbidden("Only a teacher can plan a lesson.") }
  @check_lesson(lesson, today(tx.now))
  @lessons.insert(id, lesson)
  @ensure_last_call(tx, lesson)
}

pub fn State.put_lesson(edit self, tx: Tx, id: Str, lesson: Lesson) {
  @check_lesson(lesson, today(tx.now))
  is_replanned = has_new_day_or_passage(lesson, @lessons.get(id))
  @lessons.put(id, lesson)
  if is_replanned { @ensure_last_call(tx, lesson) }
}

fn has_new_day_or_passage(lesson: Lesson, saved: Lesson?) -> Bool {
  was = saved else return true
  lesson.date != was.date or lesson.passage_ids.any(id => not was.passage_ids.has(id))
}

pub fn State.remove_lesson(edit self, id: Str) { @lessons.remove(id) }

fn State.check_lesson(self, lesson: Lesson, first_day: Date) {
  // The rules would all hold if every lesson were refused, so this also says when one is accepted.
  claim succeeds
    == (lesson.date >= first_day
      and Set.of(lesson.passage_ids).size == lesson.passage_ids.size
      and every id in lesson.passage_ids { nobody_refuses(self, id, lesson.date) })

  if lesson.date < first_day {
    fail calls.invalid("That day has passed. Choose today or a later day.", field: "date")
  }

  if Set.of(lesson.passage_ids).size < lesson.passage_ids.size {
    fail calls.invalid("List each passage once.", field: "passage_ids")
  }

  for id in lesson.passage_ids { @check_not_refused(id, lesson.date) }
}

fn State.check_not_refused(self, passage_id: Str, day: Date) {
  claim succeeds == nobody_refuses(self, passage_id, day)

  (some(passage), some(voices)) = (@passages.get(passage_id), @voices_in(passage_id))
    else fail calls.invalid(
      "One of those passages is no longer in the register.",
      field: "passage_ids",
    )
  refusers = voices.filter(voice => voice.answer.refuses(day))
  if refusers.is_empty() { return }
  why = permission.obstacles(refusers, day).map(it => wording.explain(it, day)).join(" ")
  fail calls.invalid(
    "“{passage.title}” kept the lesson from being saved. {why} Replace or remove it, and save again.",
    field: "passage_ids",
  )
}
