// Who is due a mail, and about what. mailing.stet sends it. Nothing here changes an answer.
part of state

// ## For teachers

// A teacher is mailed at this time about their lessons.
pub data Alert { due: Moment }

pub data AlertIndexes { due: store.Due }

pub AlertIndexes is store.Indexes<Text, Alert> {
  fn add_keys(edit self, _teacher_id: Text, alert: Alert) { @due.add(alert.due) }
}

// The wait gathers a speaker's several withdrawals into one mail.
const alert_delay = 2m

// Alerts the teacher of each coming lesson that lists this passage on a day that has been lost.
fn State.alert_about_passage(edit self, tx: Tx, passage_id: Str, is_lost: fn(Date) -> Bool) {
  var teacher_ids = Set<Text>()
  for row in @lessons_listing(passage_id, today(tx.now)) {
    (teacher_id, day) = row.read(lesson => (copy lesson.teacher_id, lesson.date))
    if is_lost(day) { teacher_ids.add(teacher_id) }
  }

  for teacher_id in teacher_ids { @schedule_alert(tx, teacher_id) }
}

// A lesson that was waiting for a speaker is affected by an answer that doesn't permit it, too.
fn State.alert_if_lost(edit self, tx: Tx, passage_id: Str, previous: Answer, answer: Answer) {
  @alert_about_passage(tx, passage_id, day => {
    not answer.permits(day) and answer.reason_against(day) != previous.reason_against(day)
  })
}

// A no whose teachers are yet to be alerted. That's a change of its own, which follows at once, so
// that the no doesn't depend on there being room for it.
pub data NewNo { at: Moment }

pub data NewNoIndexes { at: store.Due }

pub NewNoIndexes is store.Indexes<Text, NewNo> {
  fn add_keys(edit self, _passage_id: Text, no: NewNo) { @at.add(no.at) }
}

pub fn State.pass_on_no(edit self, tx: Tx, passage_id: Str) {
  @new_noes.remove(passage_id)
  @alert_about_passage(tx, passage_id, _ => true)
}

pub fn State.new_no_times(self) -> store.Times<Text> { @new_noes.times(it => it.at) }

fn State.schedule_alert(edit self, tx: Tx, teacher_id: Str) {
  if not @alerts.has(teacher_id) {
    @alerts.insert(teacher_id, Alert { due: tx.now + alert_delay })
  }
}

pub fn State.alert_times(self) -> store.Times<Text> { @alerts.times(it => it.due) }
pub fn State.clear_alert(edit self, teacher_id: Str) { @alerts.remove(teacher_id) }

fn State.needs_changes(self, lesson: Lesson) -> Bool {
  not lesson.passage_ids.all(
    id => @voices_in(id) is some(voices) and permission.is_usable(voices, lesson.date)
  )
}

// The days of a teacher's coming lessons that have a passage to replace, soonest first.
pub fn State.days_needing_changes(self, teacher_id: Str, day: Date) -> Set<Date> {
  var days = Set<Date>()
  for row in @lessons.all_by(it => it.date).from(day) {
    lesson = row.value()
    if lesson.teacher_id == teacher_id and @needs_changes(lesson) { days.add(lesson.date) }
  }

  days
}

// For someone who can open their lessons again, and got no mail while they couldn't.
pub fn State.alert_returning_teacher(edit self, tx: Tx, teacher_id: Str) {
  if not @days_needing_changes(teacher_id, today(tx.now)).is_empty() {
    @schedule_alert(tx, teacher_id)
  }
}

// ## Last calls
// A lesson may be waiting for a yes that never comes, so its teacher gets a last call.

pub const morning_hour = 9
const last_call_days = 3

// The last calls that are due by some morning, and those that have been made, each up to the
// lessons of a day. A new server has made none.
data LastCalls { due_through: Date, made_through: Date? }

fn State.last_calls_by(self, morning: Date) -> LastCalls? {
  LastCalls { due_through: try morning.plus_days(last_call_days), made_through: @last_called_day }
}

// Whether that morning has to call a lesson on this day. It makes up for any that were missed,
// unless the server is new, or its clock was once so far ahead that calls would be held up.
fn LastCalls.are_owed_for(self, day: Date) -> Bool {
  if @made_through is some(made) and made <= @due_through {
    made < day <= @due_through
  } else {
    day == @due_through
  }
}

// Whether a lesson that's put on this day after that morning is too late for its call. A morning
// that's made up for before 9 also makes that day's calls, ahead of the clock.
fn LastCalls.have_passed_for(self, day: Date) -> Bool {
  day <= max(@due_through, @made_through else @due_through)
}

// The day of the last morning that has come, whether or not the server was up for it.
fn latest_morning(now: Moment) -> Date? {
  today(now).plus_days(if local_zone.to_local(now).time.hour < morning_hour { -1 } else { 0 })
}

// Returns the teachers who are due a last call this morning, and notes that they've had it.
pub fn State.take_last_calls(edit self, morning: Date) -> Set<Text> {
  last_calls = @last_calls_by(morning) else return Set()
  @last_called_day = last_calls.due_through
  var teacher_ids = Set<Text>()
  for row in @lessons.all_by(it => it.date).from(morning).through(last_calls.due_through) {
    lesson = row.value()
    if last_calls.are_owed_for(lesson.date) and @needs_changes(lesson) {
      teacher_ids.add(lesson.teacher_id)
    }
  }

  teacher_ids
}

// Sees to it that a lesson that has just got its day or a passage has a last call, either on a
// morning to come or at once.
fn State.ensure_last_call(edit self, tx: Tx, lesson: Lesson) {
  morning = latest_morning(tx.now) else return
  last_calls = @last_calls_by(morning) else return
  @start_last_calls(last_calls)
  if last_calls.have_passed_for(lesson.date) and @needs_changes(lesson) {
    @schedule_alert(tx, lesson.teacher_id)
  }
}

// A new server's first morning may be missed too, so this gives it a day to make up from.
fn State.start_last_calls(edit self, last_calls: LastCalls) {
  if @last_called_day is none { @last_called_day = last_calls.due_through }
}

// ## For speakers

pub const reminder_days = 30

fn is_ending(answer: Answer, day: Date) -> Bool {
  answer is :granted(terms) and 0 <= time.days_between(day, terms.until) <= reminder_days
}

// Returns the speakers who have something new to be reminded of. Each answer, or lack of one, is
// only brought up once, since someone who stays silent may mean to. A closed account gets no mail,
// so its reminders wait until it's reopened.
pub fn State.take_reminders(edit self, day: Date, is_closed: fn(Str) -> Bool) -> Set<Text> {
  var speaker_ids = Set<Text>()
  for (passage_id, passage) in @passages.all().to_list() {
    for speaker_id in passage.speaker_ids {
      Decision { answer, revision } = @decision(passage_id, speaker_id)
      is_new = @reminded.get((passage_id, speaker_id)) != revision
      if is_new and (answer is :silent or is_ending(answer, day)) and not is_closed(speaker_id) {
        @reminded.put((passage_id, speaker_id), revision)
        speaker_ids.add(speaker_id)
      }
    }
  }

  speaker_ids
}

pub data Outstanding { unanswered: Int, ending: Int }

pub fn State.outstanding(self, speaker_id: Str, day: Date) -> Outstanding {
  answers = @passages_with(speaker_id).map(id => @decision(id, speaker_id).answer)
  Outstanding {
    unanswered: answers.count(answer => answer is :silent),
    ending: answers.count(answer => is_ending(answer, day)),
  }
}
