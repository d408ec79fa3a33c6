// A coordinator's handing one teacher's coming lessons to another.
import server/backend { Staff, Tx }
import ./state { State }

pub type Handover = state.Handover
pub type Hindrance = state.Hindrance

// `ids` are the lessons that the confirmation listed. This takes no `Seen`, since they go as they
// now stand.
export mutation confirm(
  _: Staff,
  edit db: State,
  edit tx: Tx,
  from_id: Text,
  to_id: Text,
  ids: List<Text>,
) -> Handover {
  db.hand_over(tx, from_id, to_id, ids)
}
