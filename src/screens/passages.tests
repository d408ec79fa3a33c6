// The register's screens, through the page. A scene starts on March 1, 2027.
import test_tabs { BrowserTab, css }
import server/scenarios { becomes_true, wait }
import ../../share/permission { date, winter }
import ../account { signed_in }
import ../main { play }
import ../passages { listed }
import ../people { id_of, invited }
import ../permissions { allow }
import ./my_words { permitted_months }
import ./sample { Program, program }

with scenarios, test_tabs

fn choose_speaker(tab: BrowserTab, name: Str) {
  tab.type(css("input[role=combobox]"), name)
  tab.click(css("[role=option]"))
}

test "a coordinator lists a passage, corrects who is heard, and deletes it" {
  play(() => {
    _ = (invited("Ada"), invited("Wil"))
    tab = signed_in("admin").open_tab("/passages")
    expect tab.is_visible("No passages have been listed yet.")
    tab.click("List a passage")
    tab.type("Title", "ᎠᏥᎸ The First Fire")
    tab.click("Add to the register")
    expect tab.is_visible("Choose everyone who is heard in it.")
    choose_speaker(tab, "ada")
    tab.click("Add to the register")
    expect tab.texts(css("h1, h3, .badge")) == ["ᎠᏥᎸ The First Fire", "Ada", "No answer yet"]

    tab.click("Edit")
    choose_speaker(tab, "wil")
    tab.click("Save")
    expect tab.texts(css("h3")) == ["Ada", "Wil"]

    tab.click("Edit")
    tab.click("Delete")
    tab.click("Delete it")
    expect tab.is_visible("No passages have been listed yet.")
  })
}

test "a chosen speaker whose invitation is canceled isn't left off the passage unnoticed" {
  play(() => {
    (admin, _) = (signed_in("admin"), invited("Ada"))
    admin.send(Server.people.invite("Wil", "wil@example.com", :speaker))
    tab = admin.open_tab("/passages/new")
    tab.type("Title", "Fire")
    choose_speaker(tab, "wil")
    admin.send(Server.people.cancel_invitation(id_of(admin, "wil")))
    wait(5s)
    choose_speaker(tab, "ada")
    tab.click("Add to the register")
    expect admin.send(Server.passages.list()).passages.is_empty()
    expect tab.is_visible("One of those people is no longer in the program.")
    tab.click("Remove: Someone whose invitation was canceled")
    tab.click("Add to the register")
    expect tab.texts(css("h1, h3")) == ["Fire", "Ada"]
  })
}

test "a passage's form has a chip for each choice until it's removed, whoever is canceled" {
  is_canceled = [each(false, true), each(false, true)]
  play(() => {
    (admin, _) = (signed_in("admin"), invited("Ada"))
    (tab, chips) = (admin.open_tab("/passages/new"), css("fieldset [aria-label^=Remove]"))
    names: [Str] = ["wil", "eva"]
    for name in names {
      admin.send(Server.people.invite(name, "{name}@example.com", :speaker))
      wait(5s)
      choose_speaker(tab, name)
    }

    for i, name in names {
      if is_canceled[i] {
        admin.send(Server.people.cancel_invitation(id_of(admin, name)))
      }
    }

    wait(5s)
    expect tab.count(chips) == 2
    choose_speaker(tab, "ada")
    expect tab.count(chips) == 3
  })
}

test "a teacher sees only the days that everyone permits, and a withdrawal as it's made" {
  play(() => {
    (admin, (ada, ada_id), (wil, wil_id)) = (signed_in("admin"), invited("Ada"), invited("Wil"))
    (fire, corn) = (listed(admin, "Fire", [ada_id, wil_id]), listed(admin, "Corn", [wil_id]))
    allow(ada, fire, "2028-06-30", winter)
    allow(wil, fire, "2027-12-20")
    allow(wil, corn, "2027-03-01")

    tab = invited("Tom", :teacher).0.open_tab("/passages")
    verdicts = css(".verdict > *")
    expect not tab.is_visible("List a passage")
    expect tab.texts(verdicts) == ["Usable", "Not usable", "Ada doesn't permit it in March."]
    expect permitted_months(tab, "tr:has(a[href='/passages/{corn}'])")
      == ["March 2027: through day 1"]
    tab.type("Check a day", "2027-12-20")
    expect tab.texts(verdicts)
      == ["Not usable", "Wil's permission only runs through March 1, 2027.", "Usable"]

    tab.type("Check a day", "2027-02-01")
    expect tab.is_visible("That day has passed, so this shows today.")
      and tab.texts(verdicts)[0] == "Usable"

    tab.click("Fire")
    expect permitted_months(tab, ".together")
      == ["November 2027: yes", "December 2027: through day 20"]
    expect tab.texts(css(".terms")) == [
      "Chose November to February, through June 30, 2028.",
      "Chose every month, through December 20, 2027.",
    ]
    wil.send(Server.permissions.withdraw(fire))
    expect becomes_true(5s, () => tab.is_visible("Wil has withdrawn permission."))
    expect permitted_months(tab, ".together").is_empty()
  })
}

test "screens that are left open turn at midnight in Oklahoma, when a permission's last day ends" {
  play(() => {
    Program { ada, tom, corn, .. } = program()
    allow(ada, corn, "2027-03-01")
    midnight = date("2027-03-02").start_of_day() + 6h
    wait(midnight - Clock.now() - 2m)
    (one, all, hers) = (
      tom.open_tab("/passages/{corn}"),
      tom.open_tab("/passages"),
      ada.open_tab("/my-words/{corn}"),
    )
    (verdict, in_list) =
      (css(".together .verdict > *"), css("tr:has(a[href='/passages/{corn}']) .verdict strong"))
    wait(midnight - Clock.now() - 5s)
    expect one.texts(verdict) == ["Usable today"] and all.texts(in_list) == ["Usable"]
    expect hers.texts(css(".present .badge")) == ["Permission given"]

    // Nobody touches the screens, or saves anything.
    wait(10s)
    expect one.texts(verdict)
      == ["Not usable today", "Ada's permission only runs through March 1, 2027."]
    expect one.texts(css("article .row .badge")) == ["Ended"]
      and permitted_months(one, ".together").is_empty()
    expect all.texts(in_list) == ["Not usable"]
    expect hers.texts(css(".present .badge")) == ["Ended"]
  })
}

test "a coordinator writes down a withdrawal for a speaker, and a teacher can't" {
  play(() => {
    (admin, (ada, ada_id), (tom, _)) =
      (signed_in("admin"), invited("Ada"), invited("Tom", :teacher))
    fire = listed(admin, "Fire", [ada_id])
    allow(ada, fire, "2027-12-31")
    expect not tom.open_tab("/passages/{fire}").is_visible("Record a withdrawal")
    expect tom.send(Server.passages.withdraw_for(fire, ada_id)) fails e and e.kind is :forbidden

    tab = admin.open_tab("/passages/{fire}")
    tab.click("Record a withdrawal for Ada")
    tab.click("Withdraw it")
    expect tab.is_visible("Ada has withdrawn permission.")
    expect ada.open_tab("/my-words/{fire}")
      .is_visible("Coordinator withdrew permission on Ada's behalf.")
  })
}

test "the register can be narrowed to what's usable, or searched by speaker" {
  play(() => {
    Program { tom, .. } = program()
    _ = listed(signed_in("admin"), "Song", [invited("Wil").1])
    tab = tom.open_tab("/passages")
    tab.type(css("input[type=search]"), "ada")
    wait(1s)
    expect tab.texts(css(".passage-title")) == ["Beans", "Corn", "Fire"]
    tab.click(css("button:not(th *)", showing: "Usable on"))
    tab.click(css("label", showing: "Not usable"))
    expect tab.texts(css(".passage-title")) == ["Fire"]
  })
}
