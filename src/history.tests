import calls { Edit, Seen }
import test_tabs { css }
import server/scenarios { TestClient, wait }
import ../share/permission { Note, Terms, terms, winter }
import ./account { signed_in }
import ./main { play }
import ./passages { Details, change_passage, details, listed }
import ./people { id_of, invited }
import ./permissions { allow, question_for }
import ./support/samples { Duet, duet }

with scenarios, test_tabs

fn allow_with_note(speaker: TestClient, id: Str, note: Note) {
  seen = Seen.of(question_for(speaker, id))
  speaker.send(Server.permissions.grant(seen, Terms { ..terms("2027-12-31"), note }))
}

test "a speaker reads their own history, a coordinator everyone's, and a teacher nobody's" {
  play(() => {
    (admin, (ada, ada_id), (wil, wil_id)) = (signed_in("admin"), invited("Ada"), invited("Wil"))
    fire = listed(admin, "Frist Fire", [ada_id, wil_id])
    allow(ada, fire, "2027-12-31", winter)
    allow(wil, fire, "2028-12-31")
    wait(24h)
    change_passage(admin, fire, details("First Fire", [ada_id, wil_id]))
    ada.send(Server.permissions.withdraw(fire))

    expect ada.open_tab("/my-words/{fire}").texts(css(".history li > *")) == [
      "Mar 2, 2027",
      "Ada said no to its use.",
      "Mar 2, 2027",
      "Coordinator changed the title from “Frist Fire”.",
      "Mar 1, 2027",
      "Ada permitted it November to February, through December 31, 2027.",
      "Mar 1, 2027",
      "Coordinator noted that Ada is heard in it.",
    ]
    expect admin.open_tab("/passages/{fire}").texts(css(".history span")) == [
      "Ada said no to its use.",
      "Coordinator changed the title from “Frist Fire”.",
      "Wil permitted it every month, through December 31, 2028.",
      "Ada permitted it November to February, through December 31, 2027.",
      "Coordinator noted that Wil is heard in it.",
      "Coordinator noted that Ada is heard in it.",
    ]
    expect invited("Tom", :teacher).0.send(Server.history.of_passage(fire)).is_empty()
  })
}

test "taking a silent speaker off a passage leaves a trace" {
  play(() => {
    (admin, (_, ada_id), (_, wil_id)) = (signed_in("admin"), invited("Ada"), invited("Wil"))
    fire = listed(admin, "First Fire", [ada_id])
    change_passage(admin, fire, details("First Fire", [wil_id]))
    entries = admin.send(Server.history.of_passage(fire))
    expect entries.map(it => it.speaker) == ["Wil", "Ada", "Ada"]
    expect entries.map(it => it.event) == [:listed, :taken_off, :listed]
  })
}

test "the history still says who was taken off once their invitation has been canceled" {
  play(() => {
    (admin, (_, ada_id)) = (signed_in("admin"), invited("Ada"))
    admin.send(Server.people.invite("Wil", "wil@example.com", :speaker))
    wil_id = id_of(admin, "wil")
    fire = listed(admin, "First Fire", [ada_id, wil_id])
    change_passage(admin, fire, details("First Fire", [ada_id]))
    admin.send(Server.people.cancel_invitation(wil_id))
    expect admin.open_tab("/passages/{fire}").texts(css(".history span"))[..2]
      == ["Coordinator took Wil off it.", "Coordinator noted that Wil is heard in it."]
    expect listed(admin, "Corn", [wil_id]) fails e and e.field == "speaker_ids"
  })
}

test "a speaker can tell if their passage is described or filed differently" {
  play(() => {
    (admin, (ada, ada_id)) = (signed_in("admin"), invited("Ada"))
    fire = listed(admin, "Fire", [ada_id])
    change_passage(admin, fire, Details {
      ..details("Fire", [ada_id]),
      about: "Sung",
      kept_at: "Tape 9",
    })

    expect ada.open_tab("/my-words/{fire}").texts(css(".history span"))[..2]
      == ["Coordinator changed where the recording is kept.", "Coordinator added a description."]
  })
}

test "two speakers with the same name each get a line for their no" {
  play(() => {
    (admin, (ada, ada_id), (wil, wil_id)) = (signed_in("admin"), invited("Ada"), invited("Wil"))
    _ = wil.send(Server.account.rename(Edit.of("Wil", "Ada")))
    fire = listed(admin, "Fire", [ada_id, wil_id])
    for speaker in [ada, wil] { speaker.send(Server.permissions.withdraw(fire)) }
    lines = admin.open_tab("/passages/{fire}").texts(css(".history span"))
    expect lines.count(line => line == "Ada said no to its use.") == 2
  })
}

test "a grant's note can still be read after a renewal, by its speaker and the coordinators" {
  play(() => {
    Duet { admin, ada, wil, fire, .. } = duet()
    for note in ["Not for the radio", ""] { allow_with_note(wil, fire, note) }
    grant = "Wil permitted it every month, through December 31, 2027."
    for tab in [wil.open_tab("/my-words/{fire}"), admin.open_tab("/passages/{fire}")] {
      expect tab.texts(css(".history :is(span, .wish)"))[..3]
        == [grant, grant, "“Not for the radio”"]
      expect tab.count(css(".history .wish")) == 1
    }

    expect not ada.open_tab("/my-words/{fire}").has_text(css("body"), "radio")
  })
}

type Earlier = silent | permitting | ended | not_me

// Ada's permission is the entry just before, and mustn't be taken for Wil's.
test "a coordinator's no is only called a withdrawal if it ended a permission" {
  earlier = each(Earlier.silent, :permitting, :ended, :not_me)
  play(() => {
    Duet { admin, ada, wil, wil_id, fire, .. } = duet()
    if earlier is not :silent {
      allow(wil, fire, if earlier is :ended { "2027-03-01" } else { "2027-03-02" })
    }

    if earlier is :not_me {
      wil.send(Server.permissions.say_not_me(Seen.of(question_for(wil, fire))))
    }

    allow(ada, fire, "2031-12-31")
    wait(24h)
    admin.send(Server.passages.withdraw_for(fire, wil_id))
    wait(24h)
    deed = if earlier is :permitting { "withdrew permission" } else { "wrote down a no" }
    for tab in [admin.open_tab("/passages/{fire}"), wil.open_tab("/my-words/{fire}")] {
      expect tab.texts(css(".history span"))[0] == "Coordinator {deed} on Wil's behalf."
    }
  })
}

type Deed = grant | grant_with_note | withdraw | move_tape
type Deeds = List<(Deed, Bool)> where it.size <= 8

// A deed's Bool picks one of two speakers, who have the same name.
test "the history shows one line for each thing that was done, with any note under it" (
  deeds: Deeds,
) {
  set_time_limit(2m)
  play(() => {
    (admin, (ada, ada_id), (wil, wil_id)) = (signed_in("admin"), invited("Ada"), invited("Wil"))
    _ = wil.send(Server.account.rename(Edit.of("Wil", "Ada")))
    fire = listed(admin, "Fire", [ada_id, wil_id])
    var lines = List.filled(2, Text("Coordinator noted that Ada is heard in it."))
    for i, (deed, is_first) in deeds {
      speaker = if is_first { ada } else { wil }
      match deed {
        :grant => allow(speaker, fire, "2027-12-31")
        :grant_with_note => allow_with_note(speaker, fire, "Wish {i}")
        :withdraw => speaker.send(Server.permissions.withdraw(fire))
        :move_tape => change_passage(admin, fire, Details {
          ..details("Fire", [ada_id, wil_id]),
          kept_at: "{i}",
        })
      }

      if deed is :grant_with_note { lines.push("“Wish {i}”") }
      lines.push(match deed {
        :grant | :grant_with_note => "Ada permitted it every month, through December 31, 2027."
        :withdraw => "Ada said no to its use."
        :move_tape => "Coordinator changed where the recording is kept."
      })
    }

    expect admin.open_tab("/passages/{fire}").texts(css(".history :is(span, .wish)"))
      == lines.reversed()
  })
}
