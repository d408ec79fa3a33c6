// One yes for several passages, and what it does to each. The server saves by this, and the page's
// review foretells by it.
import time { Date }
import ./permission { Answer, Terms }

// A renewal is only an end date, since each passage keeps its own months and note.
pub type Yes = renewal(Date) | grant(Terms)

pub fn Yes.until(self) -> Date {
  match self {
    :renewal(until) => until
    :grant(terms) => terms.until
  }
}

// Either of the last two refuses the yes for all of its passages.
pub type Effect = saves(Terms) | leaves_alone | wrong_kind | covers_no_day

pub fn Yes.effect_on(self, answer: Answer, today: Date) -> Effect {
  terms = match (self, answer) {
    (:renewal(until), :granted(present)) if until <= present.until => return :leaves_alone
    (:renewal(until), :granted(present)) => Terms { ..present, until }
    (:grant(chosen), :silent) => chosen
    else => return :wrong_kind
  }

  if terms.cover_a_day(today) { :saves(terms) } else { :covers_no_day }
}
