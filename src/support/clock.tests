// Oklahoma's clock in 2027, for scenes. It's worked out by hand and not by src/today.stet, so that
// a mistake there would be noticed.
import time { Date }
import server/scenarios { wait }
import ../../share/permission { date }

fn behind_utc(at: Moment) -> Duration {
  (spring, fall) = (date("2027-03-14").start_of_day() + 8h, date("2027-11-07").start_of_day() + 7h)
  if spring <= at < fall { 5h } else { 6h }
}

// The moment at which Oklahoma's clocks show that time, such as `9h + 5m`, on that day.
pub fn moment_on(day: Date, time_of_day: Duration) -> Moment {
  in_utc = day.start_of_day() + time_of_day
  in_utc + behind_utc(in_utc + 6h)
}

pub fn wait_until(day: Str, time_of_day: Duration) {
  wait(moment_on(date(day), time_of_day) - Clock.now())
}

// The day that's this many after today in Oklahoma.
pub fn days_off(days: Int) -> Date {
  time.date(Clock.now() - behind_utc(Clock.now())).plus_days(days) else never
}

expect moment_on(date("2027-03-13"), 9h) == time.parse("2027-03-13T15:00:00Z")
expect moment_on(date("2027-03-14"), 9h) == time.parse("2027-03-14T14:00:00Z")
