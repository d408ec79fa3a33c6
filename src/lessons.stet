// Teachers' dated lessons. A lesson saves only its passages' ids. Whether each is usable is worked
// out from the speakers' present answers whenever it's shown, so no save can bring back an old one.
import calls { Edit, Seen }
import fields
import time { Date }
import server/backend { Now, Tx, User }
import ../share/permission { Voices }
import ./state { Listing, Remarks, State, Title }
import ./today { today }

// What a teacher enters.
pub data Plan { title: Title, date: Date, notes: Remarks, passage_ids: List<Text> }

pub data ListedPassage { key id: Text, title: Text, kept_at: Text, voices: Voices }
pub data Lesson { key id: Text, plan: Plan, teacher: Text, passages: List<ListedPassage> }

pub data Schedule { today: Date, lessons: List<Lesson> }
pub data LessonToday { today: Date, lesson: Lesson }

pub data PastLesson { key id: Text, title: Text, date: Date, teacher: Text }

pub PastLesson is fields.Fields

fn Plan.new(saved: state.Lesson) -> Plan {
  state.Lesson { title, date, notes, passage_ids, .. } = saved
  Plan { title, date, notes, passage_ids }
}

fn Plan.taught_by(self, teacher_id: Str) -> state.Lesson {
  state.Lesson { teacher_id, title: @title, date: @date, notes: @notes, passage_ids: @passage_ids }
}

fn describe(db: State, user: User, id: Str, saved: state.Lesson) -> Lesson {
  proved require db.has_lesson(id, saved.date, saved.passage_ids)
  claim if succeeds { result.id == id and result.is_as_saved(db) }

  passages = saved.passage_ids.map(passage_id => {
    state.Passage { title, kept_at, .. } = db.passage(user, passage_id)
    ListedPassage { id: passage_id, title, kept_at, voices: db.voices(user, passage_id) }
  })

  Lesson { id, plan: Plan(saved), teacher: db.name_of(saved.teacher_id), passages }
}

// Whether a lesson is sent with its saved day and all of its passages, each with the saved answers.
spec fn Lesson.is_as_saved(self, db: State) -> Bool {
  db.has_lesson(@id, @plan.date, @plan.passage_ids)
    and @passages.size == @plan.passage_ids.size
    and every i in 0..@passages.size {
      @passages[i].id == @plan.passage_ids[i]
        and db.are_saved_voices(@plan.passage_ids[i], @passages[i].voices)
    }
}

// Today's lessons and those after, soonest first.
export query coming(user: User, db: State, now: Now) -> Schedule {
  claim if succeeds {
    result.today == today(now) and every it in result.lessons { it.is_as_saved(db) }
  }

  claim if succeeds {
    every it in result.lessons { db.may_see_lesson(user, it.id) }
  }

  lessons = db.lessons_from(user, today(now)).map(((id, saved)) => describe(db, user, id, saved))
  Schedule { today: today(now), lessons }
}

// The coming lessons that list a passage, soonest first.
export query listing(user: User, db: State, now: Now, passage_id: Text) -> Listing<Lesson> {
  claim if succeeds and result is :whole(lessons) {
    every it in lessons { it.is_as_saved(db) and db.may_see_lesson(user, it.id) }
  }

  match db.count_if_too_long(user, passage_id, today(now)) {
    some(count) => :too_long(count)
    none => :whole(of_passage(user, db, now, passage_id))
  }
}

// All of those, however long a list that is.
export query of_passage(user: User, db: State, now: Now, passage_id: Text) -> List<Lesson> {
  claim if succeeds {
    every it in result { it.is_as_saved(db) and db.may_see_lesson(user, it.id) }
  }

  saved = db.lessons_with_passage(user, passage_id, today(now))
  saved.map(((id, lesson)) => describe(db, user, id, lesson))
}

export query past(user: User, db: State, now: Now) -> List<PastLesson> {
  claim if succeeds {
    every it in result { db.may_see_lesson(user, it.id) }
  }

  db.lessons_before(user, today(now)).map(((id, saved)) => PastLesson {
    id,
    title: saved.title,
    date: saved.date,
    teacher: db.name_of(saved.teacher_id),
  })
}

export query one(user: User, db: State, now: Now, id: Text) -> LessonToday {
  claim if succeeds {
    result.today == today(now) and result.lesson.id == id and result.lesson.is_as_saved(db)
  }

  LessonToday { today: today(now), lesson: describe(db, user, id, db.lesson(user, id)) }
}

export mutation add(user: User, edit db: State, edit tx: Tx, plan: Plan) -> Text {
  id = tx.new_id()
  db.add_lesson(tx, id, plan.taught_by(user.id))
  id
}

export mutation update(
  user: User,
  edit db: State,
  edit tx: Tx,
  id: Text,
  change: Edit<Plan>,
) -> Plan {
  saved = db.lesson(user, id)
  check_not_past(saved, tx.now)
  plan = change.over(Plan(saved))
  db.put_lesson(tx, id, plan.taught_by(saved.teacher_id))
  plan
}

export mutation delete(user: User, edit db: State, edit tx: Tx, id: Text, seen: Seen<Plan>) {
  saved = db.lesson(user, id)
  check_not_past(saved, tx.now)
  seen.check_unchanged(Plan(saved))
  db.remove_lesson(id)
}

fn check_not_past(saved: state.Lesson, now: Moment) {
  if saved.date < today(now) {
    fail calls.invalid(
      "This lesson's day has passed, so it stays as it was. You can copy it to a new day."
    )
  }
}
