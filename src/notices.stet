// Who is due a mail, and about what. mailing.stet sends it. Nothing here changes an answer.
part of state

// ## For teachers

// A teacher is mailed at this time about their lessons.
pub data Alert { due: Moment }

pub data AlertIndexes { due: store.Due }

pub AlertIndexes is store.Indexes<Text, Alert> {
  fn add_keys(edit self, _teacher_id: Text, alert: Alert) { @due.add(alert.due) }
}

// The wait gathers a speaker's several withdrawals into one mail.
const alert_delay = 2m

// Alerts the teacher of each coming lesson that lists this passage on a day that has been lost.
fn State.alert_teachers(edit self, tx: Tx, passage_id: Str, is_lost: fn(Date) -> Bool) {
  for (_, lesson) in @lessons_listing(passage_id, today(tx.now)) {
    if is_lost(lesson.date) and not @alerts.has(lesson.teacher_id) {
      @alerts.insert(lesson.teacher_id, Alert { due: tx.now + alert_delay })
    }
  }
}

pub fn State.alert_times(self) -> store.Times<Text> { @alerts.times(it => it.due) }
pub fn State.clear_alert(edit self, teacher_id: Str) { @alerts.remove(teacher_id) }

// The days of a teacher's coming lessons that have a passage to replace.
pub fn State.days_needing_changes(self, teacher_id: Str, day: Date) -> List<Date> {
  coming = @lessons.all_by(it => it.date).from(day).values()
  affected = coming.filter(lesson => {
    lesson.teacher_id == teacher_id
      and lesson.passage_ids.any(
        id => not permission.obstacles(@voices_in(id), lesson.date).is_empty()
      )
  })

  affected.map(lesson => lesson.date)
}
