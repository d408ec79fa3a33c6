// What has happened to a passage. Coordinators see all of it, and a speaker their own part.
import time { Date }
import server/backend { User }
import ./state { State }
import ./today { today }

pub type Event = state.Event

// `speaker` is whom it concerns, and `author` is who did it, unless that was the speaker.
pub data Entry { day: Date, speaker: Text, author: Text?, event: Event }

// Newest first.
export query of_passage(user: User, db: State, id: Text) -> List<Entry> {
  db.history_of(user, id).reversed().map(((speaker_id, saved)) => Entry {
    day: today(saved.at),
    speaker: db.name_of(speaker_id),
    author: if saved.author_id != speaker_id { Text(db.name_of(saved.author_id)) } else { none },
    event: saved.event,
  })
}
