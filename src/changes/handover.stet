// The edit that gives a teacher's lessons to another.
part of state

// Why a lesson wasn't handed over. `taught_by` has the name of the teacher who has it now, and
// `refused` means that a speaker's answer keeps it from being saved.
pub type Hindrance = deleted | taught_by(Text) | passed | refused

pub data LeftOut { key id: Text, reason: Hindrance }
pub data Handover { handed: Int, left_out: List<LeftOut> }

// Hands over each of these lessons as it now stands, unless something hinders that one.
pub fn State.hand_over(edit self, tx: Tx, from_id: Str, to_id: Str, ids: [Text]) -> Handover {
  check_new_teacher(tx, from_id, to_id)
  if Set.of(ids).size < ids.size { fail calls.invalid("List each lesson once.") }

  var left_out = List<LeftOut>()
  for id in ids {
    lesson = @lessons.get(id) else {
      left_out.push(LeftOut { id, reason: :deleted })
      continue
    }

    if @hindrance_to(lesson, from_id, today(tx.now)) is some(reason) {
      left_out.push(LeftOut { id, reason })
      continue
    }

    if @needs_changes(lesson) { @alert_teacher(tx, to_id) }
    @lessons.put(id, Lesson { ..lesson, teacher_id: to_id })
  }

  Handover { handed: ids.size - left_out.size, left_out }
}

fn check_new_teacher(tx: Tx, from_id: Str, to_id: Str) {
  if to_id == from_id {
    fail calls.invalid("Choose someone other than their present teacher.")
  }

  member = tx.members.get(to_id) else fail calls.invalid("That person is no longer in the program.")
  if not roles.teaches(member.role) {
    fail calls.invalid("Only a teacher or a coordinator can take lessons.")
  }

  if member.invited {
    fail calls.invalid("That person hasn't accepted their invitation yet.")
  }

  if member.disabled { fail calls.invalid("That person's account is closed.") }
}

fn State.hindrance_to(self, lesson: Lesson, from_id: Str, day: Date) -> Hindrance? {
  if lesson.teacher_id != from_id { return :taught_by(@name_of(lesson.teacher_id)) }
  if lesson.date < day { return :passed }
  if not lesson.passage_ids.all(id => nobody_refuses(self, id, lesson.date)) { return :refused }
  none
}
