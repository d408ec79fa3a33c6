// The last calls' special cases, which a scene can't all reach. The morning is March 10.
import ../share/permission { date }

// The days from March 10 to 20 for which `is_so` holds, when calls have been made through `made`.
fn days_where(made: Str?, is_so: fn(LastCalls, Date) -> Bool) -> List<Int> {
  db = State { last_called_day: made.map(day => date(day)) }
  last_calls = db.last_calls_by(date("2027-03-10")) else never
  days = date("2027-03-10").through(date("2027-03-20"))
  days.filter(day => is_so(last_calls, day)).map(day => Int(day.day))
}

fn owed(made: Str?) -> List<Int> { days_where(made, (it, day) => it.are_owed_for(day)) }

fn last_too_late(made: Str?) -> Int? {
  days_where(made, (it, day) => it.have_passed_for(day)).max()
}

test "a morning calls the lessons that are three days off, and those of mornings that were missed" {
  expect owed("2027-03-12") == [13] and owed("2027-03-10") == [11, 12, 13]
  expect owed("2027-03-13").is_empty()
}

test "a new server makes up for no morning, and nor does one whose clock was once far ahead" {
  expect owed(none) == [13] and owed("2030-01-01") == [13]
}

test "a lesson is too late for its call once that's due, or has been made ahead of the clock" {
  expect last_too_late(none) == 13 and last_too_late(each("2027-03-10", "2027-03-13")) == 13
  expect last_too_late("2027-03-14") == 14
}

test "a morning begins at 9 in Oklahoma" {
  expect latest_morning(time.parse("2027-03-10T14:59:59Z") else never) == date("2027-03-09")
  expect latest_morning(time.parse("2027-03-10T15:00:00Z") else never) == date("2027-03-10")
}
