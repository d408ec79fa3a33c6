// The ways in which a speaker's no reaches the register, and what it then stops. A scene starts on
// March 1, 2027.
import calls { Seen }
import test_tabs { css }
import server/scenarios { becomes_true, checkpoint, set_disk_fault, wait }
import ../history
import ../lessons { planned }
import ../main { play }
import ../passages { change_passage, delete_passage, details, listed }
import ../people { invited }
import ../permissions { allow, granting, question_for }
import ../support/inbox { mail_count }
import ../support/samples { Duet, Outset, duet, outset }

with scenarios, test_tabs

test "a no that's written down for someone who hasn't answered holds as their own would" {
  play(() => {
    Duet { admin, ada, wil, tom, ada_id, wil_id, fire } = duet()
    _ = planned(tom, "2027-04-01", [fire])
    (old_screen, since) = (question_for(wil, fire), checkpoint())
    for other in [copy tom, ada] {
      expect other.send(Server.passages.withdraw_for(fire, wil_id)) fails e and e.kind is :forbidden
    }

    tab = admin.open_tab("/passages/{fire}")
    tab.click("Write down a no for Wil")
    expect tab.has_text(css("dialog"), "Wil then can't be taken off this passage")
    tab.click("Write it down")
    wait(5m)
    expect wil.open_tab("/").texts(css("h2, h3")) == ["Not in use 1", "The First Fire"]
    expect planned(tom, "2027-04-02", [fire]) fails e and e.field == "passage_ids"
    expect change_passage(admin, fire, details("The First Fire", [ada_id])) fails e
      and e.message.starts_with("Wil has answered")
    expect delete_passage(admin, fire) fails e and e.message.starts_with("A speaker has answered")
    expect wil.send(granting(old_screen, "2030-12-31")) fails e and e.code == "changed_elsewhere"

    // Writing it down again only stops a grant that's on its way.
    on_its_way = granting(question_for(wil, fire), "2030-12-31")
    tab.click("Write down a no for Wil")
    expect tab.has_text(css("dialog"), "gets no new entry")
    tab.click("Write it down")
    wait(5m)
    expect wil.send(on_its_way) fails e and e.code == "changed_elsewhere"
    expect mail_count("tom", since) == 1
    expect wil.open_tab("/my-words/{fire}").texts(css(".history span")) == [
      "Coordinator wrote down a no on Wil's behalf.",
      "Coordinator noted that Wil is heard in it.",
    ]

    allow(wil, fire, "2030-12-31")
    expect tom.open_tab("/passages/{fire}").is_visible("Usable today")
  })
}

test "a coordinator who withdraws their own permission leaves the other speaker's as it was" {
  play(() => {
    (Outset { ada, tom, ada_id, admin, .. }, (gil, gil_id)) =
      (outset(), invited("Gil", :coordinator))
    fire = listed(admin, "Fire", [gil_id, ada_id])
    for speaker in [copy gil, copy ada] { allow(speaker, fire, "2027-12-31") }
    her_screen = question_for(ada, fire)

    his = gil.open_tab("/my-words/{fire}")
    for label in ["Withdraw permission", "Don't use it"] { his.click(label) }
    verdict = css(".together .verdict > *")
    expect tom.open_tab("/passages/{fire}").texts(verdict)
      == ["Not usable today", "Gil has said no."]
    expect question_for(ada, fire) == her_screen
    expect ada.send(Server.history.of_passage(fire)).size == 2

    allow(gil, fire, "2027-12-31")
    expect tom.open_tab("/passages/{fire}").texts(verdict) == ["Usable today"]
    ada.send(granting(her_screen, "2028-12-31"))
  })
}

test "a no from someone who never said yes isn't called a withdrawal" {
  play(() => {
    Duet { wil, tom, fire, .. } = duet()
    wil.send(Server.permissions.withdraw(fire))
    expect wil.open_tab("/my-words/{fire}").texts(css(".present .badge, .answer"))
      == ["Said no", "You've said no. Nobody may use it."]
    expect tom.open_tab("/passages/{fire}").texts(css(".verdict .hint, article .row .badge"))
      == ["Wil has said no.", "Permission given", "Said no"]
  })
}

test "saying that it isn't my voice after a no lets no lesson in until I'm taken off" {
  play(() => {
    Duet { admin, wil, tom, ada_id, wil_id, fire, .. } = duet()
    form = tom.open_tab("/lessons/new")
    form.type("Title", "Stories")
    form.type("Date", "2027-04-01")
    form.click("Add a passage")
    form.click(css("[role=option]"))

    his = wil.open_tab("/my-words/{fire}")
    for label in ["Say no", "Don't use it", "This isn't my voice"] { his.click(label) }
    warning = copy his.texts(css("dialog"))[0]
    his.click("It isn't me")

    refusal = "“The First Fire” kept the lesson from being saved. Wil says that it isn't their voice. A coordinator has to correct the passage. Replace or remove it, and save again."
    expect planned(tom, "2027-04-01", [fire]) fails e and e.message == refusal
    form.click("Save the lesson")
    expect form.is_visible(refusal)
    expect warning.contains("It may then be used despite your no.")

    change_passage(admin, fire, details("The First Fire", [ada_id]))
    wait(5s)
    form.click("Save the lesson")
    expect form.is_visible("Ready")

    change_passage(admin, fire, details("The First Fire", [ada_id, wil_id]))
    wait(5s)
    expect question_for(wil, fire).answer == :not_me and form.is_visible("Needs replacing")
  })
}

test "a passage with a wrong speaker can't be chosen for a lesson, and isn't called a no" {
  play(() => {
    Duet { wil, tom, fire, .. } = duet()
    his = wil.open_tab("/my-words/{fire}")
    his.click("This isn't my voice")
    expect not his.has_text(css("dialog"), "despite")
    his.click("It isn't me")

    form = tom.open_tab("/lessons/new")
    form.type("Date", "2027-04-01")
    form.click("Add a passage")
    expect form.texts(css(".picker-group, [role=option][aria-disabled=true] strong"))
      == ["Waiting for a coordinator's correction", "The First Fire"]
  })
}

// A scene's full disk refuses even a single withdrawal. test/no_room.mjs has the other case.
test "if there's no room to withdraw everything, the screen says that permissions still stand" {
  play(() => {
    Duet { admin, ada, fire, .. } = duet()
    (hers, office) = (ada.open_tab("/my-words"), admin.open_tab("/people"))
    set_disk_fault(:full)
    for label in ["Withdraw everything", "Yes, withdraw everything"] { hers.click(label) }
    for label in ["Change Ada", "Close account", "Close the account"] { office.click(label) }
    wait(45s)
    for tab in [copy hers, office] { expect tab.has_text(css("body"), "permissions still stand.") }
    expect question_for(ada, fire).answer is :granted(_)

    set_disk_fault(:ok)
    wait(1m)
    for label in ["Withdraw everything", "Yes, withdraw everything"] { hers.click(label) }
    expect question_for(ada, fire).answer == :withdrawn
    expect not hers.has_text(css("body"), "still stand")
  })
}

test "withdrawing everything is saved once if its reply is lost" {
  play(() => {
    Duet { ada, fire, .. } = duet()
    tab = ada.open_tab("/my-words")
    tab.click("Withdraw everything")
    tab.set_network(:lost_reply(1))
    tab.click("Yes, withdraw everything")
    allow(ada, fire, "2027-12-31")
    expect becomes_true(45s, () => tab.is_visible("You've said no to everything."))
    expect question_for(ada, fire).revision == 3 and question_for(ada, fire).answer is :granted(_)
  })
}

test "a grant is refused if everything was withdrawn since its screen, though its answer stayed" {
  play(() => {
    Duet { admin, wil, wil_id, fire, .. } = duet()
    allow(wil, listed(admin, "Corn", [wil_id]), "2030-12-31")
    wil.send(Server.permissions.say_not_me(Seen.of(question_for(wil, fire))))
    (laptop, phone) = (wil.open_tab("/my-words/{fire}"), wil.open_tab("/", browser: "phone"))
    for label in ["1 year", "All year"] { laptop.click(label) }
    laptop.set_network(:late_request(10s))
    laptop.click("I give permission")
    for label in ["Withdraw everything", "Yes, withdraw everything"] { phone.click(label) }
    wait(30s)
    expect question_for(wil, fire).answer == :not_me
    expect laptop.has_text(css("body"), "changed since you saw it")
  })
}
