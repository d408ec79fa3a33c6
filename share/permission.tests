pub fn date(text: Str) -> Date { Date.parse(text) else panic("that isn't a date") }

pub const all_year: Months = [1, 2, 3, 4, 5, 6, 7, 8, 9, 10, 11, 12]
pub const winter: Months = [11, 12, 1, 2]

pub fn terms(until: Str, months: Months = all_year) -> Terms {
  Terms { until: date(until), months }
}

fn granted(until: Str, months: Months = all_year) -> Answer { :granted(terms(until, months)) }

fn month(text: Str) -> time.YearMonth { date("{text}-01").year_month() }

test "a permission covers its end date, and not the day after" {
  expect granted("2027-12-31").permits(date("2027-12-31"))
  expect granted("2027-12-31").reason_against(date("2028-01-01")) == :ended(date("2027-12-31"))
  expect granted("9999-12-31").permits(date("9999-12-31"))
}

test "its months come round every year until it ends" {
  answer = granted("2029-01-15", winter)
  expect answer.permits(date(each("2027-11-01", "2028-02-29", "2028-12-25", "2029-01-15")))
  expect answer.reason_against(date(each("2027-10-31", "2028-03-01"))) == :month_left_out
  expect not answer.permits(date("2029-01-16"))
}

test "a no, a wrong speaker or a month that's left out stops a lesson, and the rest is a wait" {
  july = date("2030-07-04")
  expect Answer.withdrawn.refuses(july) and granted("2028-01-01", winter).refuses(july)
  expect Answer.not_me.refuses(july)
  waiting = each(Answer.silent, granted("2028-01-01"))
  expect not waiting.refuses(july) and not waiting.permits(july)
}

test "everyone who stands in the way is named, with their own reason" {
  voices = [
    Voice { speaker_id: "1", name: "Ada", answer: :silent },
    Voice { speaker_id: "2", name: "Wil", answer: granted("2028-01-01") },
    Voice { speaker_id: "3", name: "Eva", answer: :withdrawn },
  ]
  found = obstacles(voices, date("2027-07-04"))
  expect found.map(it => "{it.name}") == ["Ada", "Eva"]
  expect found.map(it => it.reason) == [:unanswered, :withdrawn]
}

test "terms cover no day if they end before any of their months comes" {
  today = date("2027-03-10")
  expect terms("2027-03-10").cover_a_day(today) and terms("2027-11-01", winter).cover_a_day(today)
  expect terms("2028-02-01", [2]).cover_a_day(today)
  expect not terms("2027-03-09").cover_a_day(today)
  expect not terms("2027-10-31", winter).cover_a_day(today)
}

test "terms cover a day exactly when a walk through the days finds one" (
  start: u16,
  length: u16,
  months: Months,
) {
  today = date("2027-01-01").plus_days(start % 1_461) else never
  until = today.plus_days(Int(length % 400) - 5) else never
  expect Terms { until, months }.cover_a_day(today)
    == today.through(until).any(day => months.has(day.month))
}

test "a month is covered up to the earliest end date" {
  (answers, today) = ([granted("2027-12-20"), granted("2028-06-01", winter)], date("2027-03-10"))
  expect cover(answers, month("2027-11"), today) == :whole
  expect cover(answers, month("2027-12"), today) == :through(20)
  expect cover(answers, month(each("2027-10", "2028-01")), today) == :nothing
  expect cover([granted("2027-03-09")], month("2027-03"), today) == :nothing
}

test "a month's cover agrees with each of its days" (ends: List<u8>, months: Months) {
  today = date("2027-03-10")
  answers =
    ends.map(end => Answer.granted(Terms { until: today.plus_days(end) else today, months }))
  for day in today.through(date("2027-12-31")) {
    is_shown_as_covered = match cover(answers, day.year_month(), today) {
      :whole => true
      :through(last) => day.day <= last
      :nothing => false
    }

    expect is_shown_as_covered == answers.all(answer => answer.permits(day))
  }
}

test "a permission ends soon from 60 days before its end" {
  today = date("2027-03-01")
  expect terms(each("2027-03-01", "2027-04-30")).end_soon(today)
  expect not terms(each("2027-02-28", "2027-05-01", "2027-12-01")).end_soon(today)
}

test "a lesson waits for a renewal if it's after a permission's end, in a month that's covered" {
  expect granted(each("2027-02-28", "2027-12-01")).needs_renewal_for(date("2027-12-02"))
  expect not granted("2027-12-01").needs_renewal_for(date("2027-12-01"))
  expect not granted("2027-12-01", winter).needs_renewal_for(date("2028-07-01"))
  expect not Answer.withdrawn.needs_renewal_for(date("2027-03-01"))
}
