// The register of passages, which coordinators keep and teachers choose from.
import server/backend { Staff, Tx, User }
import ./state { Remarks, SpeakerIds, State, Title }

// What a coordinator enters.
pub data Details { title: Title, about: Remarks, kept_at: Remarks, speaker_ids: SpeakerIds }

pub data Passage { key id: Text, details: Details, speaker_names: List<Text> }

fn Details.new(saved: state.Passage) -> Details {
  state.Passage { title, about, kept_at, speaker_ids } = saved
  Details { title, about, kept_at, speaker_ids }
}

fn Details.to_save(self) -> state.Passage {
  state.Passage { title: @title, about: @about, kept_at: @kept_at, speaker_ids: @speaker_ids }
}

export query list(user: User, db: State) -> List<Passage> {
  db.all_passages(user).map(((id, saved)) => Passage {
    id,
    details: Details(saved),
    speaker_names: saved.speaker_ids.map(speaker_id => db.name_of(speaker_id)),
  })
}

export mutation add(_: Staff, edit db: State, edit tx: Tx, details: Details) -> Text {
  db.add_passage(edit tx, details.to_save())
}
