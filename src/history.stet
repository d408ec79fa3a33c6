// What has happened to a passage. Coordinators see all of it, and a speaker their own part.
import time { Date }
import server/backend { User }
import ../share/permission { Answer }
import ./state { HistoryEntry, State }
import ./today { today }

pub type Event = state.Event

// `speaker` is whom it concerns, and `author` is who did it, unless that was the speaker.
// `had_permission` says whether the speaker had one that was still running when this happened.
pub data Entry { day: Date, speaker: Text, author: Text?, event: Event, had_permission: Bool }

// Newest first.
export query of_passage(user: User, db: State, id: Text) -> List<Entry> {
  var entries = List<Entry>(), answers = Map<Text, Answer>()
  for (speaker_id, saved) in with_corrections_once(db.history_of(user, id)) {
    day = today(saved.at)
    entries.push(Entry {
      day,
      speaker: db.name_of(speaker_id),
      author: if saved.author_id != speaker_id { Text(db.name_of(saved.author_id)) } else { none },
      event: saved.event,
      had_permission: answers.get(speaker_id) is some(:granted(terms)) and day <= terms.until,
    })

    if saved.event is :answered(answer) { answers[speaker_id] = answer }
  }

  entries.reversed()
}

// A correction is written in each speaker's history, and a coordinator only needs to read it once.
// Its copies are next to each other, and have the same moment and author.
fn with_corrections_once(entries: [(Text, HistoryEntry)]) -> List<(Text, HistoryEntry)> {
  var kept = List<(Text, HistoryEntry)>()
  for (speaker_id, entry) in entries {
    is_correction = entry.event is :retitled(_) | :described(_) | :moved
    if is_correction and kept.last() is some((_, previous)) and previous == entry { continue }
    kept.push((speaker_id, entry))
  }

  kept
}
