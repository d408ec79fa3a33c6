// A coordinator's handing one teacher's coming lessons to another.
import server/backend { Now, Staff, Tx }
import ./state { State }
import ./today { today }

pub type Handover = state.Handover
pub type Hindrance = state.Hindrance
pub type LessonHeading = state.LessonHeading

// The ids of those who have coming lessons, whatever has become of their accounts.
export query teachers(staff: Staff, db: State, now: Now) -> Set<Text> {
  db.teachers_from(staff, today(now))
}

// One teacher's coming lessons, soonest first.
export query lessons_of(staff: Staff, db: State, now: Now, id: Text) -> List<LessonHeading> {
  db.lessons_of(staff, id, today(now))
}

// `ids` are the lessons that the confirmation listed. This takes no `Seen`, since they go as they
// now stand.
export mutation confirm(
  _: Staff,
  edit db: State,
  edit tx: Tx,
  from_id: Text,
  to_id: Text,
  ids: List<Text>,
) -> Handover {
  db.hand_over(tx, from_id, to_id, ids)
}
