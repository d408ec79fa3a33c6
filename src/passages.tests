import server/scenarios { TestClient, anonymous }
import ./account { signed_in }
import ./main { play }
import ./people { invited }

pub fn details(title: Title, speaker_ids: SpeakerIds) -> Details {
  Details { title, about: "", kept_at: "", speaker_ids }
}

// Has the coordinator list a passage, and returns its id.
pub fn listed(coordinator: TestClient, title: Title, speaker_ids: SpeakerIds) -> Text {
  coordinator.send(Server.passages.add(details(title, speaker_ids)))
}

test "only a coordinator lists a passage, and only they and teachers see the register"
    with scenarios {
  play(() => {
    ((ada, ada_id), (tom, _)) = (invited("Ada"), invited("Tom", :teacher))
    _ = listed(signed_in("admin"), "First Fire", [ada_id])
    expect tom.send(Server.passages.list()).map(it => it.speaker_names) == [["Ada"]]
    expect ada.send(Server.passages.list()) fails e and e.kind is :forbidden
    expect anonymous().send(Server.passages.list()) fails e and e.kind is :signed_out
    expect listed(tom, "Corn", [ada_id]) fails e and e.kind is :forbidden
    expect listed(ada, "Corn", [ada_id]) fails e and e.kind is :forbidden
  })
}

test "a passage needs a title of its own, and real speakers who are each listed once"
    with scenarios {
  play(() => {
    (admin, (_, ada_id)) = (signed_in("admin"), invited("Ada"))
    _ = listed(admin, "First Fire", [ada_id])
    expect listed(admin, " first fire", [ada_id]) fails e and e.field == "title"
    expect listed(admin, "Corn", [ada_id, "nobody"]) fails e and e.field == "speaker_ids"
    expect listed(admin, "Corn", [ada_id, ada_id]) fails e and e.message == "List each person once."
  })
}
