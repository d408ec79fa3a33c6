// The register's screens, through the page. A scene starts on March 1, 2027.
import calls { Seen }
import test_tabs { BrowserTab, css }
import server/scenarios { becomes_true, wait }
import ../../share/permission { date, winter }
import ../account { signed_in }
import ../main { play }
import ../passages { change_passage, details, listed }
import ../people { id_of, invited }
import ../permissions { allow, question_for }
import ./my_words { permitted_months }
import ../support/clock { wait_until }
import ../support/samples { Duet, Program, duet, program }

with scenarios, test_tabs

fn choose_speaker(tab: BrowserTab, name: Str) {
  tab.type(css("input[role=combobox]"), name)
  tab.click(css("[role=option]"))
}

test "a coordinator lists a passage, corrects who is heard, and deletes it" {
  play(() => {
    _ = (invited("Ada"), invited("Wil"))
    tab = signed_in("admin").open_tab("/passages")
    expect tab.is_visible("No passages have been listed yet.")
    tab.click("List a passage")
    tab.type("Title", "ᎠᏥᎸ The First Fire")
    tab.click("Add to the register")
    expect tab.is_visible("Choose everyone who is heard in it.")
    choose_speaker(tab, "ada")
    tab.click("Add to the register")
    expect tab.texts(css("h1, h3, .badge")) == ["ᎠᏥᎸ The First Fire", "Ada", "No answer yet"]

    tab.click("Edit")
    choose_speaker(tab, "wil")
    tab.click("Save")
    expect tab.texts(css("h3")) == ["Ada", "Wil"]

    tab.click("Edit")
    tab.click("Delete")
    tab.click("Delete it")
    expect tab.is_visible("No passages have been listed yet.")
  })
}

test "a coordinator is asked before someone who hasn't answered is taken off" {
  is_closed = each(false, true)
  play(() => {
    Duet { admin, wil_id, fire, .. } = duet()
    admin.send(Server.people.set_disabled(wil_id, is_closed))
    saved = admin.send(Server.passages.one(fire)).passage
    expect saved.voices[1].answer == :silent

    tab = admin.open_tab("/passages/{fire}/edit")
    for label in ["Remove: Wil", "Save"] { tab.click(label) }
    expect tab.is_visible("Take Wil off this passage?")
    expect tab.has_text(css("dialog"), "the passage may then be used without their answer")
    tab.click(css("dialog button", text: "Cancel"))
    expect admin.send(Server.passages.one(fire)).passage == saved

    for label in ["Save", "Take them off"] { tab.click(label) }
    expect tab.texts(css("h3")) == ["Ada"] and tab.is_visible("Usable today")
  })
}

test "the question names only those who are leaving without an answer" {
  play(() => {
    Duet { admin, ada_id, wil_id, fire, .. } = duet()
    ((eva, eva_id), (_, gil_id), (_, una_id)) = (invited("Eva"), invited("Gil"), invited("Una"))
    change_passage(admin, fire, details("Fire", [ada_id, wil_id, eva_id, gil_id, una_id]))
    eva.send(Server.permissions.say_not_me(Seen.of(question_for(eva, fire))))
    tab = admin.open_tab("/passages/{fire}/edit")
    for label in ["Remove: Wil", "Remove: Eva", "Remove: Una", "Save"] { tab.click(label) }
    expect tab.is_visible("Take Wil and Una off this passage?")
  })
}

test "confirming doesn't take off someone who has said no, or been listed, since it asked" {
  is_a_no = each(false, true)
  play(() => {
    (Duet { admin, wil, ada_id, wil_id, fire, .. }, (_, eva_id)) = (duet(), invited("Eva"))
    tab = admin.open_tab("/passages/{fire}/edit")
    for label in ["Remove: Wil", "Save"] { tab.click(label) }
    if is_a_no {
      wil.send(Server.permissions.withdraw(fire))
    } else {
      change_passage(admin, fire, details("The First Fire", [ada_id, wil_id, eva_id]))
    }

    saved = admin.send(Server.passages.one(fire)).passage
    wait(5s)
    tab.click("Take them off")
    expect admin.send(Server.passages.one(fire)).passage == saved
    expect tab.has_text(css("form"), if is_a_no { "Wil has answered" } else { "changed" })
  })
}

test "a chosen speaker whose invitation is canceled isn't left off the passage unnoticed" {
  play(() => {
    (admin, _) = (signed_in("admin"), invited("Ada"))
    admin.send(Server.people.invite("Wil", "wil@example.com", :speaker))
    tab = admin.open_tab("/passages/new")
    tab.type("Title", "Fire")
    choose_speaker(tab, "wil")
    admin.send(Server.people.cancel_invitation(id_of(admin, "wil")))
    wait(5s)
    choose_speaker(tab, "ada")
    tab.click("Add to the register")
    expect admin.send(Server.passages.list()).passages.is_empty()
    expect tab.is_visible("One of those people is no longer in the program.")
    tab.click("Remove: Someone whose invitation was canceled")
    tab.click("Add to the register")
    expect tab.texts(css("h1, h3")) == ["Fire", "Ada"]
  })
}

test "a passage's form has a chip for each choice until it's removed, whoever is canceled" {
  is_canceled = [each(false, true), each(false, true)]
  play(() => {
    (admin, _) = (signed_in("admin"), invited("Ada"))
    (tab, chips) = (admin.open_tab("/passages/new"), css("fieldset [aria-label^=Remove]"))
    names: [Str] = ["wil", "eva"]
    for name in names {
      admin.send(Server.people.invite(name, "{name}@example.com", :speaker))
      wait(5s)
      choose_speaker(tab, name)
    }

    for i, name in names {
      if is_canceled[i] {
        admin.send(Server.people.cancel_invitation(id_of(admin, name)))
      }
    }

    wait(5s)
    expect tab.count(chips) == 2
    choose_speaker(tab, "ada")
    expect tab.count(chips) == 3
  })
}

test "a teacher sees only the days that everyone permits, and a withdrawal as it's made" {
  play(() => {
    (admin, (ada, ada_id), (wil, wil_id)) = (signed_in("admin"), invited("Ada"), invited("Wil"))
    (fire, corn) = (listed(admin, "Fire", [ada_id, wil_id]), listed(admin, "Corn", [wil_id]))
    allow(ada, fire, "2028-06-30", winter)
    allow(wil, fire, "2027-12-20")
    allow(wil, corn, "2027-03-01")

    tab = invited("Tom", :teacher).0.open_tab("/passages")
    verdicts = css(".verdict > *")
    expect not tab.is_visible("List a passage")
    expect tab.texts(verdicts) == ["Usable", "Not usable", "Ada doesn't permit it in March."]
    expect permitted_months(tab, "tr:has(a[href='/passages/{corn}'])")
      == ["March 2027: through day 1"]
    tab.type("Check a day", "2027-12-20")
    expect tab.texts(verdicts)
      == ["Not usable", "Wil's permission only runs through March 1, 2027.", "Usable"]

    tab.type("Check a day", "2027-02-01")
    expect tab.is_visible("That day has passed, so this shows today.")
      and tab.texts(verdicts)[0] == "Usable"

    tab.click("Fire")
    expect permitted_months(tab, ".together")
      == ["November 2027: yes", "December 2027: through day 20"]
    expect tab.texts(css(".terms")) == [
      "Chose November to February, through June 30, 2028.",
      "Chose every month, through December 20, 2027.",
    ]
    wil.send(Server.permissions.withdraw(fire))
    expect becomes_true(5s, () => tab.is_visible("Wil has said no."))
    expect permitted_months(tab, ".together").is_empty()
  })
}

test "screens that are left open turn at midnight in Oklahoma, when a permission's last day ends" {
  play(() => {
    Program { ada, tom, corn, .. } = program()
    allow(ada, corn, "2027-03-01")
    wait_until("2027-03-01", 24h - 2m)
    (one, all, hers) = (
      tom.open_tab("/passages/{corn}"),
      tom.open_tab("/passages"),
      ada.open_tab("/my-words/{corn}"),
    )
    (verdict, in_list) =
      (css(".together .verdict > *"), css("tr:has(a[href='/passages/{corn}']) .verdict strong"))
    wait_until("2027-03-01", 24h - 5s)
    expect one.texts(verdict) == ["Usable today"] and all.texts(in_list) == ["Usable"]
    expect hers.texts(css(".present .badge")) == ["Permission given"]

    // Nobody touches the screens, or saves anything.
    wait(10s)
    expect one.texts(verdict)
      == ["Not usable today", "Ada's permission only runs through March 1, 2027."]
    expect one.texts(css("article .row .badge")) == ["Ended"]
      and permitted_months(one, ".together").is_empty()
    expect all.texts(in_list) == ["Not usable"]
    expect hers.texts(css(".present .badge")) == ["Ended"]
  })
}

test "a coordinator writes down a withdrawal for a speaker, and a teacher can't" {
  play(() => {
    (admin, (ada, ada_id), (tom, _)) =
      (signed_in("admin"), invited("Ada"), invited("Tom", :teacher))
    fire = listed(admin, "Fire", [ada_id])
    allow(ada, fire, "2027-12-31")
    expect not tom.open_tab("/passages/{fire}").is_visible("Record a withdrawal")
    expect tom.send(Server.passages.withdraw_for(fire, ada_id)) fails e and e.kind is :forbidden

    tab = admin.open_tab("/passages/{fire}")
    tab.click("Record a withdrawal for Ada")
    tab.click("Withdraw it")
    expect tab.is_visible("Ada has said no.")
    expect ada.open_tab("/my-words/{fire}")
      .is_visible("Coordinator withdrew permission on Ada's behalf.")
  })
}

test "the register can be narrowed to what's usable, or searched by speaker" {
  play(() => {
    Program { tom, .. } = program()
    _ = listed(signed_in("admin"), "Song", [invited("Wil").1])
    tab = tom.open_tab("/passages")
    tab.type(css("input[type=search]"), "ada")
    wait(1s)
    expect tab.texts(css(".passage-title")) == ["Beans", "Corn", "Fire"]
    tab.click(css("button:not(th *)", showing: "Usable on"))
    tab.click(css("label", showing: "Not usable"))
    expect tab.texts(css(".passage-title")) == ["Fire"]
  })
}
