// A speaker's own passages, and what they decide about each.
import calls { Seen }
import time { Date }
import server/backend { Now, Tx, User }
import ../share/permission { Answer, Terms }
import ./state { Passage, State }
import ./today { today }

// What a speaker was looking at when they answered. Their screen may be out of date, so the page
// sends this back, and a grant is refused if any of it has changed since.
pub data Question { passage_id: Text, title: Text, about: Text, answer: Answer, revision: Int }

// `others` are the names of the rest who are heard in it. Their answers aren't shown.
pub data OwnPassage { question: Question, others: List<Text>, lessons: List<DependentLesson> }

pub type DependentLesson = state.LessonSummary

pub data OwnWords { today: Date, passages: List<OwnPassage> }
pub data OwnPassageToday { today: Date, passage: OwnPassage }

export query mine(user: User, db: State, now: Now) -> OwnWords {
  passages =
    db.own_passages(user).map(((id, passage)) => describe(db, user, id, passage, today(now)))
  OwnWords { today: today(now), passages }
}

export query one(user: User, db: State, now: Now, id: Text) -> OwnPassageToday {
  OwnPassageToday {
    today: today(now),
    passage: describe(db, user, id, db.own_passage(user, id), today(now)),
  }
}

fn describe(db: State, user: User, id: Str, passage: Passage, day: Date) -> OwnPassage {
  OwnPassage {
    question: question(db, user, id, passage),
    others: passage.speaker_ids.filter(it => it != user.id).map(it => Text(db.name_of(it))),
    lessons: db.lessons_with_own_words(user, id, day),
  }
}

fn question(db: State, user: User, id: Str, passage: Passage) -> Question {
  state.Decision { answer, revision } = db.own_decision(user, id)
  Question { passage_id: id, title: passage.title, about: passage.about, answer, revision }
}

// Returns the passage's id, if it's as the speaker saw it.
fn unchanged(db: State, user: User, seen: Seen<Question>) -> Text {
  id = seen.value.passage_id
  seen.check_unchanged(question(db, user, id, db.own_passage(user, id)))
  id
}

// Grants permission, or renews or changes it.
export mutation grant(user: User, edit db: State, edit tx: Tx, seen: Seen<Question>, terms: Terms) {
  id = unchanged(db, user, seen)
  if terms.until < today(tx.now) {
    fail calls.invalid("That day has passed. Choose today or a later day.", field: "until")
  }

  if not terms.cover_a_day(today(tx.now)) {
    fail calls.invalid(
      "Your permission would end before any of those months comes.",
      field: "until",
    )
  }

  db.answer(edit tx, id, :granted(terms))
}

// This takes no `Seen`, since a withdrawal has to work from any screen, however old.
export mutation withdraw(_: User, edit db: State, edit tx: Tx, id: Text) {
  db.answer(edit tx, id, :withdrawn)
}

// This also says no to the passages that are waiting for an answer.
export mutation withdraw_all(user: User, edit db: State, edit tx: Tx) {
  for (id, _) in db.own_passages(user) {
    if db.own_decision(user, id).answer is not :not_me { db.answer(edit tx, id, :withdrawn) }
  }
}

// This lets a coordinator take the speaker off the passage, so it mustn't undo a newer answer.
export mutation say_not_me(user: User, edit db: State, edit tx: Tx, seen: Seen<Question>) {
  db.answer(edit tx, unchanged(db, user, seen), :not_me)
}
