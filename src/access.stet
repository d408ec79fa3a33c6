// Who may see what. Queries and mutations get their rows from these functions, and don't test the
// user themselves.
part of state

pub fn State.name_of(self, id: Str) -> UserName {
  @names.get(id) else @former_names.get(id) else "Someone"
}

// ## Passages
// Teachers and coordinators see every passage, and each speaker's present answer.

fn check_teaches(user: User) {
  if not roles.teaches(user.role) {
    fail calls.forbidden("That's only for teachers and coordinators.")
  }
}

pub fn State.all_passages(self, user: User) -> List<(Text, Passage)> {
  check_teaches(user)
  @passages.all().to_list()
}

pub fn State.passage(self, user: User, id: Str) -> Passage {
  check_teaches(user)
  @passages.get(id) else fail calls.not_found(passage_is_gone)
}

pub fn State.passage_to_change(self, _: Staff, id: Str) -> Passage {
  @passages.get(id) else fail calls.not_found(passage_is_gone)
}

const passage_is_gone = "That passage is no longer in the register."

pub fn State.voices(self, user: User, passage_id: Str) -> Voices {
  claim succeeds == (roles.teaches(user.role) and @passages.row(passage_id) is not none)
  claim if succeeds { @are_saved_voices(passage_id, result) }

  check_teaches(user)
  @voices_in(passage_id) else fail calls.not_found(passage_is_gone)
}

// ## A speaker's own words
// A speaker sees the passages that they're heard in, and only their own answer to each.

pub fn State.own_passages(self, user: User) -> List<(Text, Passage)> {
  @passages.all_with_key(it => it.speaker, user.id).to_list()
}

pub fn State.own_passage(self, user: User, id: Str) -> Passage {
  claim if succeeds { result.speaker_ids.has(user.id) }

  @passage_heard(id, user.id)
}

fn State.passage_heard(self, id: Str, speaker_id: Str) -> Passage {
  if @passages.get(id) is some(passage) and passage.speaker_ids.has(speaker_id) { return passage }
  fail calls.not_found(not_heard)
}

const not_heard = "You aren't listed as heard in that passage."

// What a speaker was looking at when they answered. Their screen may be out of date, so the page
// sends this back, and a grant is refused if any of it has changed since.
pub data Question {
  passage_id: Text,
  title: Text,
  about: Text,
  answer: Answer,
  revision: Int,
  idle_withdrawals: Int,  // those that may have left the revision as it was
}

fn State.question(self, passage_id: Str, speaker_id: Str) -> Question {
  claim succeeds == @is_heard(passage_id, speaker_id)

  passage = @passage_heard(passage_id, speaker_id)
  Decision { answer, revision } = @decision(passage_id, speaker_id)
  idle_withdrawals = (@idle_withdrawals.get((passage_id, speaker_id)) else 0)
    + (@full_withdrawals.get(speaker_id) else 0)
  Question {
    passage_id,
    title: passage.title,
    about: passage.about,
    answer,
    revision,
    idle_withdrawals,
  }
}

pub fn State.own_question(self, user: User, passage_id: Str) -> Question {
  @question(passage_id, user.id)
}

// All that a speaker sees of a lesson. It leaves out the teacher's notes and the other passages.
pub data LessonSummary { title: Text, date: Date, teacher: Text }

pub LessonSummary is Json

fn State.summary_of(self, lesson: Lesson) -> LessonSummary {
  LessonSummary { title: lesson.title, date: lesson.date, teacher: @name_of(lesson.teacher_id) }
}

// Walks the lessons from `day` on that list one of the user's own passages, soonest first.
fn State.walk_as_speaker(self, user: User, passage_id: Str, day: Date) -> LessonsBy<(Text, Date)> {
  from self

  if not @is_heard(passage_id, user.id) { fail calls.not_found(not_heard) }
  @lessons_listing(passage_id, day)
}

// All of those, as the speaker may see them.
pub fn State.summaries_for_speaker(
  self,
  user: User,
  passage_id: Str,
  day: Date,
) -> List<LessonSummary> {
  @walk_as_speaker(user, passage_id, day).map(row => row.read(lesson => @summary_of(lesson)))
}

// ## Lessons
// A teacher sees and changes their own, and a coordinator everyone's.

// The queries' claims go by this, and not by `may_open`.
pub spec fn State.may_see_lesson(self, user: User, id: Str) -> Bool {
  user.role >= Role.coordinator.rank()
    or (user.role >= Role.teacher.rank() and @lessons.row(id)?.teacher_id == user.id)
}

fn may_open(user: User, lesson: Lesson) -> Bool {
  lesson.teacher_id == user.id or roles.coordinates(user.role)
}

pub fn State.lesson(self, user: User, id: Str) -> Lesson {
  check_teaches(user)
  if @lessons.get(id) is some(lesson) and may_open(user, lesson) { return lesson }
  fail calls.not_found("That lesson has been deleted, or isn't yours.")
}

// In order of date.
pub fn State.lessons_from(self, user: User, day: Date) -> List<(Text, Lesson)> {
  claim if succeeds {
    every it in result {
      @lessons.row(it.0) == some(it.1) and @may_see_lesson(user, it.0)
    }
  }

  check_teaches(user)
  lessons_among(user, @lessons.all_by(it => it.date).from(day))
}

pub fn State.lessons_before(self, user: User, day: Date) -> List<(Text, Lesson)> {
  claim if succeeds {
    every it in result { @may_see_lesson(user, it.0) }
  }

  check_teaches(user)
  lessons_among(user, @lessons.all_by(it => it.date).before(day))
}

// Those from `day` on that list a passage, in order of date.
pub fn State.lessons_with_passage(
  self,
  user: User,
  passage_id: Str,
  day: Date,
) -> List<(Text, Lesson)> {
  claim if succeeds {
    every it in result {
      @lessons.row(it.0) == some(it.1) and @may_see_lesson(user, it.0)
    }
  }

  check_teaches(user)
  lessons_among(user, @lessons_listing(passage_id, day))
}

// This keeps no copy of anyone else's, so one teacher's lessons can't crowd out another's list.
fn lessons_among<Key: store.SavedKey>(
  user: User,
  take rows: LessonsBy<Key>,
) -> List<(Text, Lesson)> {
  var found = List<(Text, Lesson)>()
  for row in take rows {
    lesson = row.value()
    if may_open(user, lesson) { found.push((row.key(), lesson)) }
  }

  found
}

// The ids of those who have a lesson from `day` on.
pub fn State.teachers_from(self, _: Staff, day: Date) -> Set<Text> {
  var ids = Set<Text>()
  for row in @lessons.all_by(it => it.date).from(day) { ids.add(row.value().teacher_id) }
  ids
}

pub data LessonHeading { key id: Text, title: Text, date: Date }

// One teacher's lessons from `day` on, in order of date.
pub fn State.headings_taught_by(self, _: Staff, teacher_id: Str, day: Date) -> List<LessonHeading> {
  var found = List<LessonHeading>()
  for row in @lessons.all_by(it => it.date).from(day) {
    lesson = row.value()
    if lesson.teacher_id == teacher_id {
      found.push(LessonHeading { id: row.key(), title: lesson.title, date: lesson.date })
    }
  }

  found
}

// ## History
// A speaker's changes of mind are only for them and the coordinators.

pub fn readable(user: User, stored: Private<HistoryEntry>) -> HistoryEntry? {
  claim (result is not none) == (stored.owner == user.id or user.role >= Role.coordinator.rank())

  stored.read(
    private_rows.read_as(if roles.coordinates(user.role) { stored.owner } else { user.id })
  )
}

// Gives each entry with its speaker's id, oldest first.
pub fn State.history_of(self, user: User, passage_id: Str) -> List<(Text, HistoryEntry)> {
  claim every it in result { it.0 == user.id or user.role >= Role.coordinator.rank() }

  stored = @history.all().under(passage_id).values()
  stored.filter_map(row => readable(user, row).map(entry => (row.owner, entry)))
}
