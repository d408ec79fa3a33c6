import calls { Edit, Seen }
import test_tabs { css }
import server/scenarios { anonymous, checkpoint, kill, start, wait }
import ../share/permission { terms }
import ./account { signed_in }
import ./lessons { changing, plan_for, planned }
import ./main { play }
import ./passages { Details, change_passage, details, listed }
import ./people { id_of, invited }
import ./permissions { allow, question_for }
import ./reset
import ./several { saying_no, seeing }
import ./support/clock { wait_until }
import ./support/inbox { days_mailed, last_mail, mail_count }
import ./support/samples { Duet, Outset, Program, ada_and_her_story, duet, outset, program, term }

with scenarios, test_tabs

test "withdrawals bring one mail to each teacher whom they affect, even after a crash" {
  play(() => {
    (Program { ada, tom, corn, beans, fire }, (una, _)) = (program(), invited("Una", :teacher))
    _ = planned(tom, "2027-04-01", [corn, beans])
    _ = planned(tom, "2027-05-03", [beans])
    _ = planned(tom, "2027-12-01", [fire])
    _ = planned(una, "2027-12-02", [fire])
    since = checkpoint()
    for id in [corn, beans] { ada.send(Server.permissions.withdraw(id)) }
    kill()
    start([])
    wait(5m)
    expect days_mailed("tom", since) == [["April 1, 2027", "May 3, 2027"]]
    expect mail_count("una", since) == 0
    expect not last_mail("tom", since).contains("Ada")
  })
}

type Loss = withdrawal | everything | several | written_down | closing | not_me | yes_for_several

test "every kind of answer that loses a lesson its passage brings its teacher one mail" {
  loss = each(Loss.all)
  play(() => {
    (it, since) = (term(), checkpoint())
    cane = question_for(it.ada, it.cane)
    match loss {
      :withdrawal => it.ada.send(Server.permissions.withdraw(it.cane))
      :everything => it.ada.send(Server.permissions.withdraw_all())
      :several => _ = it.ada.send(saying_no([it.cane]))
      :written_down => it.admin.send(Server.passages.withdraw_for(it.cane, it.ada_id))
      :closing => it.admin.send(Server.people.set_disabled(it.ada_id, true))
      :not_me => it.ada.send(Server.permissions.say_not_me(Seen.of(cane)))
      :yes_for_several =>
        _ = it.ada.send(Server.several.say_yes(seeing([cane]), :grant(terms("2027-03-19"))))
    }

    wait(110s)
    expect mail_count("tom", since) == 0
    wait(20s)
    expect mail_count("tom", since) == 1
    wait(1h)
    expect mail_count("tom", since) == 1 and mail_count("una", since) == 0
  })
}

test "a teacher's mail lists a day once, however many lessons it has" {
  play(() => {
    Duet { ada, wil, tom, fire, .. } = duet()
    allow(wil, fire, "2030-12-31")
    for day in ["2027-04-01", "2027-05-03", "2027-04-01"] { _ = planned(tom, day, [fire]) }
    since = checkpoint()
    ada.send(Server.permissions.withdraw(fire))
    wait(5m)
    expect days_mailed("tom", since) == [["April 1, 2027", "May 3, 2027"]]
  })
}

test "a teacher is mailed if a permission is shortened or a speaker is added, but not for a renewal" {
  play(() => {
    (Program { ada, tom, corn, beans, .. }, admin) = (program(), signed_in("admin"))
    (_, wil_id) = invited("Wil")
    _ = planned(tom, "2027-04-01", [corn, beans])
    since = checkpoint()
    allow(ada, corn, "2028-01-01")
    wait(5m)
    expect mail_count("tom", since) == 0

    allow(ada, corn, "2027-03-31")
    wait(5m)
    expect mail_count("tom", since) == 1

    speaker_ids = admin.send(Server.passages.one(beans)).passage.details.speaker_ids
    change_passage(admin, beans, details("Beans", speaker_ids + [wil_id]))
    wait(5m)
    expect mail_count("tom", since) == 2
  })
}

test "a speaker is reminded once of a question and once of an end date, and silence renews nothing" {
  play(() => {
    (ada, fire) = ada_and_her_story()
    since = checkpoint()
    wait(72h)
    expect mail_count("ada", since) == 1
    expect last_mail("ada", since).contains("waiting for your answer: 1")

    // It's early on March 4, so tomorrow morning is 30 days before the end.
    allow(ada, fire, "2027-04-04")
    granted = question_for(ada, fire)
    wait(24h)
    expect mail_count("ada", since) == 1
    wait(24h)
    expect mail_count("ada", since) == 2 and last_mail("ada", since).contains("within 30 days: 1")

    wait(24h * 40)
    expect mail_count("ada", since) == 2 and question_for(signed_in("Ada"), fire) == granted
  })
}

test "a speaker who is taken off a passage and listed again is asked on their screen, and not by mail" {
  play(() => {
    (Outset { admin, wil, ada_id, wil_id, .. }, since) = (outset(), checkpoint())
    song = listed(admin, "Song", [ada_id, wil_id])
    wait_until("2027-03-01", 8h + 59m)
    expect mail_count("wil", since) == 0
    wait(2m)
    expect mail_count("wil", since) == 1

    wait_until("2027-03-01", 10h)
    change_passage(admin, song, details("Song", [ada_id]))
    wait(24h)
    change_passage(admin, song, details("Song", [ada_id, wil_id]))
    tab = wil.open_tab("/my-words")
    expect tab.texts(css("h2, h3")) == ["Waiting for your answer 1", "Song"]
    tab.close()
    wait(72h)
    expect mail_count("wil", since) == 1
  })
}

test "a teacher gets a last call three days before a lesson that's still waiting for a yes" {
  play(() => {
    (Program { tom, beans, .. }, (_, wil_id)) = (program(), invited("Wil"))
    _ = planned(tom, "2027-03-04", [beans])
    _ = planned(tom, "2027-03-05", [listed(signed_in("admin"), "Song", [wil_id])])
    since = checkpoint()
    wait(24h)
    expect mail_count("tom", since) == 0
    wait(24h)
    expect days_mailed("tom", since) == [["March 5, 2027"]]
  })
}

test "a lesson that's moved or planned too late for its last call brings a mail, and a title doesn't" {
  play(() => {
    it = term()
    wait_until("2027-03-01", 10h)
    since = checkpoint()
    _ = it.admin.send(changing(it.admin, it.baskets, plan_for("2027-03-04", [it.cane], "Baskets")))
    _ = planned(it.una, "2027-03-02", [it.cane])
    wait(110s)
    expect since.outgoing_calls("MAIL").is_empty()
    wait(190s)
    expect days_mailed("tom", since) == [["March 4, 2027"]]
    expect days_mailed("una", since) == [["March 2, 2027"]]

    _ = it.tom.send(changing(it.tom, it.baskets, plan_for("2027-03-04", [it.cane], "Weaving")))
    wait_until("2027-03-06", 0h)
    expect mail_count("tom", since) == 1 and mail_count("una", since) == 1
  })
}

test "a lesson that's planned for the same night brings a mail, unless its day is over by then" {
  minute = each(57, 59)
  days: List<List<Text>> = if minute == 57 { [["March 1, 2027"]] } else { [] }
  play(() => {
    Outset { tom, cane, .. } = outset()
    wait_until("2027-03-01", 23h + 1m * minute)
    since = checkpoint()
    _ = planned(tom, "2027-03-01", [cane])
    wait(130s)
    expect days_mailed("tom", since) == days
    wait(24h)
    expect days_mailed("tom", since) == days
  })
}

type Revision = notes | order | one_fewer | one_more | next_day

test "a late lesson's teacher is only mailed again if it gets a new day or passage" {
  revision = each(Revision.all)
  play(() => {
    it = term()
    beans = listed(it.admin, "Beans", [it.ada_id])
    allow(it.ada, beans, "2027-12-31")
    id = planned(it.una, "2027-03-02", [it.cane, it.corn])
    wait(5m)
    since = checkpoint()
    _ = it.una.send(changing(it.una, id, match revision {
      :notes => lessons.Plan { ..plan_for("2027-03-02", [it.cane, it.corn]), notes: "Go slowly." }
      :order => plan_for("2027-03-02", [it.corn, it.cane])
      :one_fewer => plan_for("2027-03-02", [it.cane])
      :one_more => plan_for("2027-03-02", [it.cane, it.corn, beans])
      :next_day => plan_for("2027-03-03", [it.cane, it.corn])
    }))

    wait(72h)
    expect mail_count("una", since) == if revision is :one_more | :next_day { 1 } else { 0 }
  })
}

test "a lesson whose last call is still to come, or that needs no change, brings no mail at once" {
  play(() => {
    it = term()
    wait_until("2027-03-01", 10h)
    since = checkpoint()
    _ = (planned(it.una, "2027-03-05", [it.cane]), planned(it.una, "2027-03-02", [it.corn]))
    wait_until("2027-03-02", 8h + 59m)
    expect mail_count("una", since) == 0
    wait(5m)
    expect days_mailed("una", since) == [["March 5, 2027"]]
  })
}

test "a teacher who is reopened is mailed if a coming lesson needs a change" {
  play(() => {
    (it, since) = (term(), checkpoint())
    for id in [copy it.tom_id, copy it.una_id] {
      it.admin.send(Server.people.set_disabled(id, true))
    }

    it.ada.send(Server.permissions.withdraw(it.corn))
    wait_until("2027-03-06", 10h)
    expect mail_count("tom", since) == 0
    for id in [copy it.tom_id, copy it.una_id] {
      it.admin.send(Server.people.set_disabled(id, false))
    }

    wait(5m)
    expect days_mailed("tom", since) == [["March 8, 2027", "March 20, 2027"]]

    // An account that's already open isn't reopened.
    it.admin.send(Server.people.set_disabled(it.tom_id, false))
    wait(5m)
    expect mail_count("tom", since) == 1 and mail_count("una", since) == 0
  })
}

test "a last call that falls on a day when the server is down comes the next day" {
  play(() => {
    ((_, fire), (tom, _)) = (ada_and_her_story(), invited("Tom", :teacher))
    _ = planned(tom, "2027-03-05", [fire])
    wait(24h)
    since = checkpoint()
    kill()
    wait(24h)
    start([])
    wait(24h)
    expect mail_count("tom", since) == 1
  })
}

test "a speaker whose account is reopened is told of a passage that was listed meanwhile" {
  play(() => {
    (admin, (_, ada_id)) = (signed_in("admin"), invited("Ada"))
    admin.send(Server.people.set_disabled(ada_id, true))
    _ = listed(admin, "Song", [ada_id])
    wait(24h)
    admin.send(Server.people.set_disabled(ada_id, false))
    since = checkpoint()
    wait(48h)
    expect mail_count("ada", since) == 1
  })
}

type Morning = usual | server_down | account_closed

// Each day here runs from 3 in the morning, so a server that was down starts before the mail is
// due.
test "each of the morning's mails comes just once, whichever mornings are missed" {
  set_time_limit(3m)
  mornings = List.filled_by(3, _ => each(Morning.usual, :server_down, :account_closed))
  play(() => {
    (admin, (_, ada_id)) = (signed_in("admin"), invited("Ada"))
    wait(24h)
    fire = listed(admin, "First Fire", [ada_id])
    for (name, day) in [("tom", "2027-03-05"), ("una", "2027-03-06")] {
      _ = planned(invited(name, :teacher).0, day, [fire])
    }

    since = checkpoint()
    for morning in mornings {
      admin.send(Server.people.set_disabled(ada_id, morning is :account_closed))
      if morning is :server_down { kill() }
      wait(24h)
      if morning is :server_down { start([]) }
      wait(1m)
    }

    admin.send(Server.people.set_disabled(ada_id, false))
    wait(24h)
    expect ["ada", "tom", "una"].map(name => mail_count(name, since)) == [1, 1, 1]
  })
}

test "no mail goes to a closed account" {
  play(() => {
    (admin, (_, ada_id)) = (signed_in("admin"), invited("Ada"))
    _ = listed(admin, "Song", [ada_id])
    admin.send(Server.people.set_disabled(ada_id, true))
    since = checkpoint()
    wait(24h)
    expect mail_count("ada", since) == 0
  })
}

test "no kind of mail names a speaker or a passage, in its subject or anywhere else" {
  play(() => {
    (admin, (ada, ada_id), (tom, _)) =
      (signed_in("admin"), invited("Ada"), invited("Tom", :teacher))
    _ = ada.send(Server.account.rename(Edit.of("Ada", "Walkingstick")))  // Her address has "ada".
    since = checkpoint()
    admin.send(Server.people.invite("Mankiller", "wil@example.com", :speaker))
    wil_id = id_of(admin, "wil")
    [ending, withdrawn, _] = ["Strawberries", "Milky Way", "Possum"].map(title => {
      admin.send(Server.passages.add(Details {
        ..details(title, [ada_id]),
        about: "Lullaby",
        kept_at: "Cassette",
      }))
    }) else never

    for id in [copy ending, copy withdrawn] { allow(ada, id, "2027-03-20") }
    _ = planned(tom, "2027-03-05", [ending, withdrawn], "Strawberries and the Milky Way")
    ada.send(Server.permissions.withdraw(withdrawn))
    wait(5m)
    change_passage(admin, ending, details("Strawberries", [ada_id, wil_id]))
    anonymous().send(Server.reset.send_link("ada@example.com"))
    wait(48h)

    // Tom is told of the withdrawal, of the new speaker, and then gets his last call.
    subjects = ["ada", "wil", "tom"].map(
      name => since.outgoing_calls("MAIL {name}@example.com").map(it => it.header("Subject"))
    )
    expect subjects[0] == ["Reset your password", "Your recorded words"]
    expect subjects[1] == ["You're invited to the Speakers' Register", "Your recorded words"]
    expect subjects[2] == List.filled(3, Text("A passage needs replacing"))
    expect last_mail("ada", since).contains("answer: 1")
      and last_mail("ada", since).contains("30 days: 1")

    private: [Str] = [
      "walkingstick", "mankiller", "strawberries", "milky", "possum", "lullaby", "cassette",
    ]
    for mail in since.outgoing_calls("MAIL") {
      expect private.filter(word => mail.text.lower_ascii().contains(word)).is_empty()
    }

    for mail in since.outgoing_calls("MAIL tom@example.com") {
      expect not mail.contains("ada@") and not mail.contains("wil@")
    }
  })
}
