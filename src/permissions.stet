// A speaker's own passages, and what they decide about each.
import calls { Seen }
import time { Date }
import server/backend { Now, Request, Tx, User }
import server/http
import server/saved_state
import ../share/permission { Answer, Terms }
import ./short_of_room { Fallback, whole_or_by_passage }
import ./state { Listing, Passage, State, database }
import ./today { today }

pub type Question = state.Question

// `others` are the names of the rest who are heard in it. Their answers aren't shown.
pub data OwnPassage {
  question: Question,
  others: List<Text>,
  lessons: Listing<DependentLesson>,
  has_renewal_coming: Bool,
}

pub type DependentLesson = state.LessonSummary

pub data OwnWords { today: Date, passages: List<OwnPassage> }
pub data OwnPassageToday { today: Date, passage: OwnPassage }

export query mine(user: User, db: State, now: Now) -> OwnWords {
  claim if succeeds {
    every it in result.passages { db.is_up_to_date(it.question, user.id) }
  }

  (own, day) = (db.own_passages(user), today(now))
  listings = db.speaker_listings(user, own.map(((id, _)) => id), day)
  passages = own.map(((id, passage)) => describe(db, user, id, passage, listings, day))
  OwnWords { today: day, passages }
}

export query one(user: User, db: State, now: Now, id: Text) -> OwnPassageToday {
  claim if succeeds { db.is_up_to_date(result.passage.question, user.id) }

  (passage, day) = (db.own_passage(user, id), today(now))
  listings = db.speaker_listings(user, [id], day)
  OwnPassageToday { today: day, passage: describe(db, user, id, passage, listings, day) }
}

// All of the coming lessons that list one of the user's passages, however long a list that is.
export query lessons_of(user: User, db: State, now: Now, id: Text) -> List<DependentLesson> {
  db.summaries_for_speaker(user, id, today(now))
}

fn describe(
  db: State,
  user: User,
  id: Str,
  passage: Passage,
  listings: Map<Text, Listing<DependentLesson>>,
  day: Date,
) -> OwnPassage {
  question = db.own_question(user, id)
  OwnPassage {
    question,
    others: passage.speaker_ids.filter(it => it != user.id).map(it => Text(db.name_of(it))),
    lessons: listings.get(id) else panic("each passage has a listing"),
    has_renewal_coming: db.has_renewal_coming(user, id, question.answer, day),
  }
}

// Grants permission, or renews or changes it.
export mutation grant(_: User, edit db: State, edit tx: Tx, seen: Seen<Question>, terms: Terms) {
  claim if succeeds {
    db.saved_answer(seen.value.passage_id, tx.user_id) == :granted(terms)
  }

  claim succeeds
    == ((old db).is_up_to_date(seen.value, tx.user_id)
      and terms.until >= today(tx.now)
      and terms.cover_a_day(today(tx.now)))

  permission.check_not_passed(terms.until, today(tx.now))
  if not terms.cover_a_day(today(tx.now)) {
    fail calls.invalid(
      "Your permission would end before any of those months comes.",
      field: "until",
    )
  }

  db.answer(edit tx, seen, :granted(terms))
}

export mutation withdraw(_: User, edit db: State, edit tx: Tx, id: Text) {
  claim succeeds == (old db).lists_speaker(id, tx.user_id)
  claim not db.has_permission(id, tx.user_id)
  claim db.has_outdated(old db, id, tx.user_id)

  // The rules let a coordinator withdraw anyone's, so only this keeps theirs to their own.
  claim db.only_answered(old db, tx.user_id, [id])

  db.withdraw(edit tx, id)
}

// This makes its own transaction, so that it can go on if the store has no room for that.
export mutation withdraw_all(user: User, request: Request) {
  safe to repeat

  // It never reports success after only some of the passages.
  claim if succeeds {
    saved_state.Database.write returned _
      or State.withdraw_all(no: :everything_when_full) returned _
  }

  whole_or_by_passage(
    Fallback { user, no: :everything_when_full, speaker_id: user.id },
    whole: () => {
      _ = database.write(request, user, (db, tx) => {
        claim succeeds and every id: Text { not db.has_permission(id, tx.user_id) }
        claim every id: Text { db.has_outdated(old db, id, tx.user_id) }

        db.withdraw_all(edit tx, :everything, copy tx.user_id)
        http.empty(204)
      })
    },
    finish: _ => database.change(user, (db, tx) => {
      tx.allow_when_full()
      db.withdraw_all(edit tx, :everything_when_full, copy tx.user_id)
    }),
  )
}

// This lets a coordinator take the speaker off the passage, so it mustn't undo a newer answer.
export mutation say_not_me(_: User, edit db: State, edit tx: Tx, seen: Seen<Question>) {
  db.answer(edit tx, seen, :not_me)
}
