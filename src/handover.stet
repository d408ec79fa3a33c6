// A coordinator's handing one teacher's coming lessons to another.
import server/backend { Now, Staff, Tx, User }
import ./roles { Role }
import ./state { State }
import ./today { today }

pub type Handover = state.Handover
pub type Hindrance = state.Hindrance
pub type LessonHeading = state.LessonHeading

// The ids of those who have coming lessons, whatever has become of their accounts.
export query teachers(staff: Staff, db: State, now: Now) -> Set<Text> {
  db.teachers_from(staff, today(now))
}

// One teacher's coming lessons, soonest first.
export query lessons_of(staff: Staff, db: State, now: Now, id: Text) -> List<LessonHeading> {
  db.headings_taught_by(staff, id, today(now))
}

// `ids` are the lessons that the confirmation listed. This takes no `Seen`, since they go as they
// now stand.
export mutation confirm(
  _: Staff,
  edit db: State,
  edit tx: Tx,
  from_id: Text,
  to_id: Text,
  ids: List<Text>,
) -> Handover {
  // These are the harms: a lesson that's lost or rewritten, one that's taken without being listed,
  // or one that its earlier teacher can still open.
  claim every id: Text { db.has_same_plan(old db, id) }
  claim every id: Text {
    db.teacher_of(id) == (old db).teacher_of(id)
      or (ids.has(id) and (old db).teacher_of(id) == from_id)
  }

  claim every id: Text, user: User {
    if db.teacher_of(id) != (old db).teacher_of(id) and user.id == from_id {
      db.may_see_lesson(user, id) == (user.role >= Role.coordinator.rank())
    }
  }

  db.hand_over(tx, from_id, to_id, ids)
}
