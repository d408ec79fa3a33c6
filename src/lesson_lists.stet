// The coming lessons that list a passage, as they're sent with its screens. A no is said on those,
// so they have to open however many lessons there are. access.stet says who may see which.
part of state

// A list that's too long comes as its count, and a query of its own gives all of it on request.
pub type Listing<T> = whole(List<T>) | too_long(count: Int)

// The bytes of lessons that come with one screen. Even a full server has room for that.
const room_for_lessons = 128_000

// ## For a speaker

// By passage. They share one screen's room, which goes to the shortest lists first.
pub fn State.speaker_listings(
  self,
  user: User,
  passage_ids: [Text],
  day: Date,
) -> Map<Text, Listing<LessonSummary>> {
  var listings = Map<Text, Listing<LessonSummary>>(), room = room_for_lessons
  for id in passage_ids.sorted_by(id => @lessons_listing(id, day).count()) {
    listings[id] = if @summaries_within(edit room, user, id, day) is some(summaries) {
      :whole(summaries)
    } else {
      :too_long(@walk_as_speaker(user, id, day).count())
    }
  }

  listings
}

// Takes each summary's size from `room`, and gives up once that has run out.
fn State.summaries_within(
  self,
  edit room: Int,
  user: User,
  passage_id: Str,
  day: Date,
) -> List<LessonSummary>? {
  if room < 0 { return none }
  var summaries = List<LessonSummary>()
  for row in @walk_as_speaker(user, passage_id, day) {
    summary = row.read(lesson => @summary_of(lesson))
    room -= json.encode(summary).size
    if room < 0 { return none }
    summaries.push(summary)
  }

  summaries
}

// Whether to bring up the renewal of the user's answer, because it ends soon or a lesson waits for
// it. That goes by all of the passage's lessons, and not just those that were sent.
pub fn State.has_renewal_coming(
  self,
  user: User,
  passage_id: Str,
  answer: Answer,
  day: Date,
) -> Bool {
  :granted(terms) = answer else return false
  if terms.end_soon(day) { return true }
  for row in @walk_as_speaker(user, passage_id, max(day, terms.until)) {
    (_, lesson_day) = row.walk_key()
    if answer.needs_renewal_for(lesson_day) { return true }
  }

  false
}

// ## For a teacher or a coordinator

// Roughly the bytes for a lesson's id, day and teacher, or for one passage's id, title and voices.
const bytes_per_part = 200

// A summary is measured, but a whole lesson is guessed at, since putting one together reads all of
// its passages and their answers.
fn Lesson.guessed_bytes(self) -> Int {
  @title.size + @notes.size + bytes_per_part * (1 + @passage_ids.size)
}

// How many of a passage's coming lessons the user may open, if they're too many for its screen.
pub fn State.count_if_too_long(self, user: User, passage_id: Str, day: Date) -> Int? {
  check_teaches(user)
  var count = 0, bytes = 0
  for row in @lessons_listing(passage_id, day) {
    if not row.read(lesson => may_open(user, lesson)) { continue }
    count += 1
    bytes += row.read(lesson => lesson.guessed_bytes())
  }

  if bytes > room_for_lessons { count } else { none }
}
