// The register of passages, which coordinators keep and teachers choose from.
import calls { Edit, Seen }
import time { Date }
import server/backend { Now, Staff, Tx, User }
import ../share/permission { Voices }
import ./roles
import ./state { Remarks, SpeakerIds, State, Title }
import ./today { today }

// What a coordinator enters.
pub data Details { title: Title, about: Remarks, kept_at: Remarks, speaker_ids: SpeakerIds }

pub data Passage { key id: Text, details: Details, voices: Voices }

pub data Register { today: Date, passages: List<Passage> }
pub data PassageToday { today: Date, passage: Passage }

fn Details.new(saved: state.Passage) -> Details {
  state.Passage { title, about, kept_at, speaker_ids } = saved
  Details { title, about, kept_at, speaker_ids }
}

fn Details.to_save(self) -> state.Passage {
  state.Passage { title: @title, about: @about, kept_at: @kept_at, speaker_ids: @speaker_ids }
}

fn describe(db: State, user: User, id: Str, saved: state.Passage) -> Passage {
  claim if succeeds { result.id == id and db.are_saved_voices(id, result.voices) }

  Passage { id, details: Details(saved), voices: db.voices(user, id) }
}

export query list(user: User, db: State, now: Now) -> Register {
  claim if succeeds {
    result.today == today(now)
      and every it in result.passages { db.are_saved_voices(it.id, it.voices) }
  }

  passages = db.all_passages(user).map(((id, saved)) => describe(db, user, id, saved))
  Register { today: today(now), passages }
}

export query one(user: User, db: State, now: Now, id: Text) -> PassageToday {
  claim if succeeds {
    result.today == today(now) and db.are_saved_voices(id, result.passage.voices)
  }

  PassageToday { today: today(now), passage: describe(db, user, id, db.passage(user, id)) }
}

export mutation add(_: Staff, edit db: State, edit tx: Tx, details: Details) -> Text {
  db.add_passage(edit tx, details.to_save())
}

export mutation update(
  staff: Staff,
  edit db: State,
  edit tx: Tx,
  id: Text,
  change: Edit<Details>,
) -> Details {
  details = change.over(Details(db.passage_to_change(staff, id)))
  db.put_passage(edit tx, id, details.to_save())
  details
}

export mutation delete(staff: Staff, edit db: State, edit tx: Tx, id: Text, seen: Seen<Details>) {
  seen.check_unchanged(Details(db.passage_to_change(staff, id)))
  db.remove_passage(tx, id)
}

// For a speaker who says no by phone or in person. Only they can give permission again.
export mutation withdraw_for(
  staff: Staff,
  edit db: State,
  edit tx: Tx,
  id: Text,
  speaker_id: Text,
) {
  claim succeeds == (roles.coordinates(tx.role) and (old db).lists_speaker(id, speaker_id))
  claim if roles.coordinates(tx.role) { not db.has_permission(id, speaker_id) }
  claim if succeeds { db.saved_answer(id, speaker_id) is :withdrawn }
  claim if succeeds { db.has_outdated(old db, id, speaker_id) }

  if not db.passage_to_change(staff, id).speaker_ids.has(speaker_id) {
    fail calls.not_found("They're no longer listed as heard in this passage.")
  }

  db.withdraw_for(edit tx, id, speaker_id)
}
