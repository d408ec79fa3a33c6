// A speaker's one answer for several of their passages.
import calls { Seen }
import server/backend { Tx, User }
import ../share/one_yes { Yes }
import ./state { State }

pub type Tally = state.Tally
pub type Ticked = state.Ticked

// Renews permissions, or gives them where there was no answer.
export mutation say_yes(
  _: User,
  edit db: State,
  edit tx: Tx,
  seen: Seen<Ticked>,
  yes: Yes,
) -> Tally {
  db.say_yes(edit tx, seen, yes)
}
