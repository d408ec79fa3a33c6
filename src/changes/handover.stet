// The edit that gives a teacher's lessons to another.
part of state

// Why a lesson wasn't handed over. `taught_by` has the name of the teacher who has it now, and
// `refused` means that a speaker's answer keeps it from being saved.
pub type Hindrance = deleted | taught_by(Text) | passed | refused

pub data LeftOut { key id: Text, reason: Hindrance }
pub data Handover { handed: Int, left_out: List<LeftOut> }

// Hands over each of these lessons as it now stands, unless something hinders that one.
pub fn State.hand_over(edit self, tx: Tx, from_id: Str, to_id: Str, ids: [Text]) -> Handover {
  spec day = today(tx.now)
  claim succeeds
    == (to_id != from_id and is_open_to_lessons(tx, to_id) and Set.of(ids).size == ids.size)
  claim if fails { identical(self, old self) }
  claim if succeeds {
    every id: Text {
      @lessons.row(id) == (old self).lesson_after(id, ids, from_id, to_id, day)
    }
  }

  claim if succeeds {
    result.handed == ids.count(id => (old self).can_hand_over(id, from_id, day))
      and result.left_out.map(it => it.id)
        == ids.filter(id => not (old self).can_hand_over(id, from_id, day))
  }

  check_new_teacher(tx, from_id, to_id)
  if Set.of(ids).size < ids.size { fail calls.invalid("List each lesson once.") }

  var left_out = List<LeftOut>()
  for done, id in ids {
    invariant every it: Text {
      @lessons.row(it) == (old self).lesson_after(it, ids[..done], from_id, to_id, day)
    }

    invariant left_out.map(it => it.id)
      == ids[..done].filter(it => not (old self).can_hand_over(it, from_id, day))

    // No id is there twice, so the loop hasn't touched this lesson yet.
    prove not ids[..done].has(id)
    prove @can_hand_over(id, from_id, day) == (old self).can_hand_over(id, from_id, day)
    lesson = @lessons.get(id) else {
      left_out.push(LeftOut { id, reason: :deleted })
      continue
    }

    if @hindrance_to(lesson, from_id, today(tx.now)) is some(reason) {
      left_out.push(LeftOut { id, reason })
      continue
    }

    if @needs_changes(lesson) { @schedule_alert(tx, to_id) }
    @lessons.put(id, Lesson { ..lesson, teacher_id: to_id })
  }

  Handover { handed: ids.size - left_out.size, left_out }
}

// These three say again what's accepted and handed over, so that a mistake below would be noticed.
spec fn is_open_to_lessons(tx: Tx, id: Str) -> Bool {
  tx.members.get(id) is some(member)
    and member.role >= Role.teacher.rank()
    and not (member.invited or member.disabled)
}

spec fn State.can_hand_over(self, id: Str, from_id: Str, day: Date) -> Bool {
  @lessons.row(id) is some(lesson)
    and lesson.teacher_id == from_id
    and lesson.date >= day
    and every passage_id in lesson.passage_ids { nobody_refuses(self, passage_id, lesson.date) }
}

spec fn State.lesson_after(
  self,
  id: Str,
  ids: [Text],
  from_id: Str,
  to_id: Str,
  day: Date,
) -> Lesson? {
  lesson = try @lessons.row(id)
  if ids.has(id) and @can_hand_over(id, from_id, day) {
    Lesson { ..lesson, teacher_id: to_id }
  } else {
    lesson
  }
}

fn check_new_teacher(tx: Tx, from_id: Str, to_id: Str) {
  if to_id == from_id {
    fail calls.invalid("Choose someone other than their present teacher.")
  }

  member = tx.members.get(to_id) else fail calls.invalid("That person is no longer in the program.")
  if not roles.teaches(member.role) {
    fail calls.invalid("Only a teacher or a coordinator can take lessons.")
  }

  if member.invited {
    fail calls.invalid("That person hasn't accepted their invitation yet.")
  }

  if member.disabled { fail calls.invalid("That person's account is closed.") }
}

fn State.hindrance_to(self, lesson: Lesson, from_id: Str, day: Date) -> Hindrance? {
  if lesson.teacher_id != from_id { return :taught_by(@name_of(lesson.teacher_id)) }
  if lesson.date < day { return :passed }
  if not lesson.passage_ids.all(id => nobody_refuses(self, id, lesson.date)) { return :refused }
  none
}
