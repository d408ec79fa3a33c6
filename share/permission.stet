// What a speaker's answer means on a given day. The server and the page both decide by this.
import calls
import time
import time { Date }

pub type Months = List<time.Month> where 1 <= it.size <= 12, "Choose at least one month."
pub type Note = Text where it.char_count() <= 500, "Keep this to 500 characters."

// `until` is the last day that's covered, and `note` is for the teachers to read.
pub data Terms { until: Date, months: Months, note: Note = "" }

// `not_me` says that the coordinator is mistaken about whose voice it is.
pub type Answer = silent | granted(Terms) | withdrawn | not_me

pub fn Answer.last_day(self) -> Date? {
  if self is :granted(terms) { terms.until } else { none }
}

// Why a speaker doesn't permit a day.
pub type Reason = unanswered | ended(Date) | month_left_out | withdrawn | not_me

// Returns none if the answer permits that day.
pub fn Answer.reason_against(self, day: Date) -> Reason? {
  claim (result is none)
    == (self is :granted(terms) and day <= terms.until and terms.months.has(day.month))

  match self {
    :silent => :unanswered
    :withdrawn => :withdrawn
    :not_me => :not_me
    :granted(terms) if not terms.months.has(day.month) => :month_left_out
    :granted(terms) if day > terms.until => :ended(terms.until)
    :granted(_) => none
  }
}

pub fn Answer.permits(self, day: Date) -> Bool { @reason_against(day) is none }

// Whether this keeps a lesson on that day from being saved. A lesson may wait for an answer or a
// renewal. It can't wait on `not_me`, which may have replaced a no.
pub fn Answer.refuses(self, day: Date) -> Bool {
  claim result
    == (self is :withdrawn | :not_me
      or (self is :granted(terms) and not terms.months.has(day.month)))

  @reason_against(day) is some(:withdrawn | :not_me | :month_left_out)
}

pub const renewal_notice_days = 60

pub fn Terms.end_soon(self, today: Date) -> Bool {
  0 <= time.days_between(today, @until) <= renewal_notice_days
}

// Whether a renewal is all that a lesson on that day waits for.
pub fn Answer.needs_renewal_for(self, day: Date) -> Bool { @reason_against(day) is some(:ended(_)) }

// Someone who is heard in a passage, and their present answer.
pub data Voice { key speaker_id: Text, name: Text, answer: Answer }

// With no voices, nobody would stand in the way, and a passage would look usable on every day.
pub type Voices = List<Voice> where not it.is_empty()

pub data Obstacle { key speaker_id: Text, name: Text, reason: Reason }

// Who stands in the way of using a passage on that day. The passage is usable if nobody does.
pub fn obstacles(voices: [Voice], day: Date) -> List<Obstacle> {
  proved require not voices.is_empty()
  claim result.is_empty() == (every voice in voices { voice.answer.permits(day) })

  var found = List<Obstacle>()
  for Voice { speaker_id, name, answer } in voices {
    if answer.reason_against(day) is some(reason) {
      found.push(Obstacle { speaker_id, name, reason })
    }
  }

  found
}

pub fn is_usable(voices: [Voice], day: Date) -> Bool {
  proved require not voices.is_empty()
  claim result == (every voice in voices { voice.answer.permits(day) })

  obstacles(voices, day).is_empty()
}

// The harm that this app exists to prevent: someone's words are played on a day that they didn't
// agree to, whatever the others in the recording have said.
pub proof fn nobody_is_played_against_their_will(voices: [Voice], one: Size, day: Date) {
  require one < voices.size
  claim if voices[one].answer is :silent | :withdrawn | :not_me {
    not obstacles(voices, day).is_empty()
  }

  claim if voices[one].answer is :granted(terms)
      and (day > terms.until or not terms.months.has(day.month)) {
    not obstacles(voices, day).is_empty()
  }
}

pub fn check_not_passed(until: Date, today: Date) {
  if until < today {
    fail calls.invalid("That day has passed. Choose today or a later day.", field: "until")
  }
}

// Whether these terms cover any day from today on.
pub fn Terms.cover_a_day(self, today: Date) -> Bool {
  answer = Answer.granted(self)
  year_ahead(today).any(month => answer.permits(max(today, month.first_day())))
}

// This month and the eleven after it.
pub fn year_ahead(today: Date) -> List<time.YearMonth> {
  first = today.year_month()
  first.through(first.plus_months(11) else first)
}

// How much of a month is permitted. A permission can end in a month, but never begins in one.
pub type Cover = whole | through(time.Day) | nothing

// What all of these answers together permit of the month. Days before today don't count.
pub fn cover(answers: [Answer], month: time.YearMonth, today: Date) -> Cover {
  days = max(today, month.first_day()).through(month.last_day())
  last = days.last_where(day => answers.all(answer => answer.permits(day))) else return :nothing
  if last == month.last_day() { :whole } else { :through(last.day) }
}
