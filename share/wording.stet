// Dates, months and reasons in words, for the screens, the refusals and the mail.
import time
import time { Date }
import ./permission { Obstacle, Voice }

pub fn month_name(month: time.Month) -> Str { time.month_names[month - 1] }

pub fn long_date(day: Date) -> Text { "{month_name(day.month)} {day.day}, {day.year}" }

// Joins words as a sentence would, as in "Ada, Wil and Eva".
pub fn and_list(words: [Text]) -> Text {
  if words.size < 2 { return words.join("") }
  "{words[..words.size - 1].join(", ")} and {words[words.size - 1]}"
}

pub fn speaker_names(voices: [Voice]) -> Text { and_list(voices.map(voice => voice.name)) }

// Names months by their runs, as in "May and November to February".
pub fn season(months: [time.Month]) -> Text {
  starts = calendar.filter(month => months.has(month) and not months.has(month_after(month, 11)))
  if starts.is_empty() {
    return if months.is_empty() { "no month" } else { "every month" }
  }

  and_list(starts.map(first => run_from(first, months)))
}

pub const calendar: [time.Month] = [1, 2, 3, 4, 5, 6, 7, 8, 9, 10, 11, 12]

fn month_after(month: time.Month, count: Size) -> time.Month { (month - 1 + count % 12) % 12 + 1 }

fn run_from(first: time.Month, months: [time.Month]) -> Text {
  var last = first
  for _ in 1..12 {
    if months.has(month_after(last, 1)) { last = month_after(last, 1) }
  }

  if last == first { month_name(first) } else { "{month_name(first)} to {month_name(last)}" }
}

pub fn explain(obstacle: Obstacle, day: Date) -> Text {
  name = obstacle.name
  match obstacle.reason {
    :unanswered => "{name} hasn't answered yet."
    :ended(last_day) => "{name}'s permission only runs through {long_date(last_day)}."
    :month_left_out => "{name} doesn't permit it in {month_name(day.month)}."
    :withdrawn => "{name} has said no."
    :not_me => "{name} says that it isn't their voice. A coordinator has to correct the passage."
  }
}

expect season([1, 2, 11, 12]) == "November to February"
expect season([9, 5, 7, 8, 1]) == "January, May and July to September"
expect season(calendar) == "every month" and season(calendar[1..]) == "February to December"
