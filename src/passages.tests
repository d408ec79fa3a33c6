import server/scenarios { TestClient, anonymous }
import ./account { signed_in }
import ./main { play }
import ./people { invited }
import ./permissions { allow, granting, question_for }

pub fn details(title: Title, speaker_ids: SpeakerIds) -> Details {
  Details { title, about: "", kept_at: "", speaker_ids }
}

// Has the coordinator list a passage, and returns its id.
pub fn listed(coordinator: TestClient, title: Title, speaker_ids: SpeakerIds) -> Text {
  coordinator.send(Server.passages.add(details(title, speaker_ids)))
}

pub fn change_passage(coordinator: TestClient, id: Str, changed: Details) {
  saved = coordinator.send(Server.passages.one(id)).passage.details
  _ = coordinator.send(Server.passages.update(id, Edit.of(saved, changed)))
}

pub fn delete_passage(coordinator: TestClient, id: Str) {
  saved = coordinator.send(Server.passages.one(id)).passage.details
  coordinator.send(Server.passages.delete(id, Seen.of(saved)))
}

test "only a coordinator lists a passage, and only they and teachers see the register"
    with scenarios {
  play(() => {
    ((ada, ada_id), (tom, _)) = (invited("Ada"), invited("Tom", :teacher))
    _ = listed(signed_in("admin"), "First Fire", [ada_id])
    expect tom.send(Server.passages.list()).passages.map(it => it.details.title) == ["First Fire"]
    expect ada.send(Server.passages.list()) fails e and e.kind is :forbidden
    expect anonymous().send(Server.passages.list()) fails e and e.kind is :signed_out
    expect listed(tom, "Corn", [ada_id]) fails e and e.kind is :forbidden
    expect listed(ada, "Corn", [ada_id]) fails e and e.kind is :forbidden
  })
}

test "a passage needs a title of its own, and real speakers who are each listed once"
    with scenarios {
  play(() => {
    (admin, (_, ada_id)) = (signed_in("admin"), invited("Ada"))
    _ = listed(admin, "First Fire", [ada_id])
    expect listed(admin, " first fire", [ada_id]) fails e and e.field == "title"
    expect listed(admin, "Corn", [ada_id, "nobody"]) fails e and e.field == "speaker_ids"
    expect listed(admin, "Corn", [ada_id, ada_id]) fails e and e.message == "List each person once."
  })
}

test "titles that differ only in runs of spaces are the same title" with scenarios {
  play(() => {
    (admin, (_, ada_id)) = (signed_in("admin"), invited("Ada"))
    _ = listed(admin, "The First Fire", [ada_id])
    expect listed(admin, "The First  Fire", [ada_id]) fails e
      and e.message.starts_with("Another passage has that title.")
    other = listed(admin, "TheFirst Fire", [ada_id])
    expect change_passage(admin, other, details("The First  Fire", [ada_id])) fails e
      and e.field == "title"
  })
}

test "a coordinator can't get round a withdrawal by taking its speaker off, or by deleting"
    with scenarios {
  play(() => {
    (admin, (ada, ada_id), (_, wil_id)) = (signed_in("admin"), invited("Ada"), invited("Wil"))
    fire = listed(admin, "First Fire", [ada_id, wil_id])
    ada.send(Server.permissions.withdraw(fire))
    expect change_passage(admin, fire, details("First Fire", [wil_id])) fails e
      and e.message.starts_with("Ada has answered")
    expect delete_passage(admin, fire) fails e and e.message.starts_with("A speaker has answered")

    // Wil hasn't answered, so listing him was a mistake that can still be put right.
    change_passage(admin, fire, details("First Fire", [ada_id]))
    ada.send(Server.permissions.say_not_me(Seen.of(question_for(ada, fire))))
    change_passage(admin, fire, details("First Fire", [wil_id]))
    delete_passage(admin, fire)
    expect admin.send(Server.passages.list()).passages.is_empty()
  })
}

test "a speaker doesn't agree to a passage that was changed while they read it" with scenarios {
  play(() => {
    (admin, (ada, ada_id)) = (signed_in("admin"), invited("Ada"))
    id = listed(admin, "Greetings", [ada_id])
    old_screen = question_for(ada, id)
    change_passage(admin, id, details("A healing song", [ada_id]))
    expect ada.send(granting(old_screen, "2027-12-31")) fails e and e.code == "changed_elsewhere"
  })
}

test "an invitation isn't canceled while its speaker is heard in a passage" with scenarios {
  play(() => {
    admin = signed_in("admin")
    admin.send(Server.people.invite("Ada", "ada@example.com", :speaker))
    ada_id = copy admin.send(Server.people.list())[1].id
    fire = listed(admin, "First Fire", [ada_id])
    expect admin.send(Server.people.cancel_invitation(ada_id)) fails e and e.kind is :invalid
    delete_passage(admin, fire)
    admin.send(Server.people.cancel_invitation(ada_id))
  })
}
