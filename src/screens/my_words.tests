// A speaker's screens, through the page. A scene starts on March 1, 2027.
import test_tabs { BrowserTab, css }
import server/scenarios { wait }
import ../../share/permission { terms, winter }
import ../account { signed_in }
import ../lessons { planned }
import ../main { play }
import ../passages { listed }
import ../people { invited }
import ../permissions { allow, question_for }
import ../support/samples { Program, ada_and_her_story, program }

with scenarios, test_tabs

// The months that a strip shows as permitted, in the words that a screen reader is given.
pub fn permitted_months(tab: BrowserTab, strip: Str = "main") -> List<Text> {
  tab.texts(css("{strip} .year .sr-only")).filter(month => not month.ends_with(": no"))
}

test "a speaker chooses an end date and months, and sees what that means before saving" {
  play(() => {
    (ada, fire) = ada_and_her_story()
    tab = ada.open_tab("/")
    tab.click("Answer First Fire")
    tab.type("Last day that it may be used", "2028-01-15")
    tab.click("November to February")
    tab.click("May")
    expected: List<Text> = [
      "May 2027: yes",
      "November 2027: yes",
      "December 2027: yes",
      "January 2028: through day 15",
    ]
    expect permitted_months(tab) == expected
    expect question_for(ada, fire).answer == :silent

    tab.click("I give permission")
    expect tab.texts(css(".answer"))
      == ["You permit it May and November to February, through January 15, 2028."]
    expect permitted_months(tab) == expected
  })
}

test "nothing is agreed to by default, and each mistake is explained" {
  play(() => {
    (ada, fire) = ada_and_her_story()
    tab = ada.open_tab("/my-words/{fire}")
    expect tab.value("Last day that it may be used") == "" and not tab.is_checked("January")
    tab.type("Last day that it may be used", "2027-02-28")
    tab.click("I give permission")
    expect tab.is_visible("Choose at least one month.")
    tab.click("All year")
    tab.click("I give permission")
    expect tab.is_visible("That day has passed. Choose today or a later day.")
    expect question_for(ada, fire).answer == :silent
  })
}

test "a renewal keeps the months, and is saved once if its reply is lost" {
  play(() => {
    (ada, fire) = ada_and_her_story()
    allow(ada, fire, "2027-12-31", winter)
    tab = ada.open_tab("/my-words/{fire}")
    tab.click("2 years")
    tab.set_network(:lost_reply(1))
    tab.click("Save my permission")
    wait(45s)
    expect question_for(ada, fire).answer == :granted(terms("2029-03-01", winter))
    expect question_for(ada, fire).revision == 2 and tab.address() == "/my-words"
  })
}

test "the form says that a permission won't last any longer, until its date is a later one" {
  play(() => {
    (ada, fire) = ada_and_her_story()
    tab = ada.open_tab("/my-words/{fire}")
    tab.click("1 year")
    expect not tab.has_text(css("form"), "won't last any longer")

    allow(ada, fire, "2027-12-15", winter)
    renewal = ada.open_tab("/my-words/{fire}")
    expect renewal.has_text(css("form"), "your permission won't last any longer.")
    for (day, is_said) in [("2027-12-16", false), ("2027-12-14", true), ("2027-12-15", true)] {
      renewal.type("Last day that it may be used", day)
      expect renewal.has_text(css("form"), "won't last any longer") == is_said
    }
  })
}

test "a renewal that was left open doesn't undo a withdrawal from another device" {
  play(() => {
    (ada, fire) = ada_and_her_story()
    allow(ada, fire, "2027-12-31")
    (laptop, phone) =
      (ada.open_tab("/my-words/{fire}"), ada.open_tab("/my-words/{fire}", browser: "phone"))
    laptop.click("5 years")
    laptop.set_network(:late_request(10s))
    laptop.click("Save my permission")
    phone.click("Withdraw permission")
    phone.click("Don't use it")
    wait(30s)
    expect question_for(ada, fire).answer == :withdrawn
    expect laptop.has_text(css("body"), "changed since you saw it")
  })
}

test "each passage is under the heading for its answer" {
  play(() => {
    (admin, (ada, ada_id)) = (signed_in("admin"), invited("Ada"))
    tab = ada.open_tab("/")
    expect tab.is_visible("When the coordinator lists a recording of you, it will be here.")
    [fire, corn, _, bear] =
      ["Fire", "Corn", "Beans", "Bear"].map(title => listed(admin, title, [ada_id])) else never
    for id in [fire, corn] { allow(ada, id, "2027-12-31") }
    tab.visit("/my-words/{bear}")
    tab.click("This isn't my voice")
    tab.click("It isn't me")
    expect tab.texts(css("h2, h3")) == [
      "Waiting for your answer 1",
      "Beans",
      "Permitted 2",
      "Corn",
      "Fire",
      "Not in use 1",
      "Bear",
    ]

    tab.click("Withdraw everything")
    tab.click("Yes, withdraw everything")
    expect tab.texts(css("h2")) == ["Not in use 4"]
  })
}

test "a speaker sees coming renewals, soonest first, and the lessons that depend on each" {
  play(() => {
    Program { ada, tom, corn, beans, fire } = program()
    _ = planned(tom, "2031-01-06", [beans], "Far off")
    _ = planned(tom, "2027-04-12", [corn], "Hoeing")
    _ = planned(tom, "2027-04-10", [corn], "Planting")
    _ = planned(tom, "2027-03-01", [corn], "Yesterday's")
    wait(24h)
    tab = ada.open_tab("/")
    expect tab.texts(css("h2, h3, .badge, .dependent li > div > *")) == [
      "Coming renewals 2",
      "Corn",
      "Ends in 1 month",
      "Apr 10, 2027: Planting, with Tom",
      "You permit that day.",
      "Apr 12, 2027: Hoeing, with Tom",
      "It will only be used if you renew.",
      "Beans",
      "Ends in 3 years",
      "Jan 6, 2031: Far off, with Tom",
      "It will only be used if you renew.",
      "Permitted 1",
      "Fire",
    ]

    tab.click("Renew Corn")
    tab.click("1 year")
    expect tab.texts(css(".preview .hint")) == ["You permit that day.", "You permit that day."]
    expect tab.texts(css(".present .hint"))[1] == "It will only be used if you renew."
    tab.click("Save my permission")
    expect tab.texts(css("h2")) == ["Coming renewals 1", "Permitted 2"]
  })
}

test "a permission that nobody renews ends, even with a lesson waiting on it" {
  play(() => {
    Program { ada, tom, corn, .. } = program()
    allow(ada, corn, "2027-03-02")
    lesson = planned(tom, "2027-03-04", [corn])
    wait(48h)
    expect ada.open_tab("/")
      .is_visible("Your permission ended on March 2, 2027. Nobody may use it unless you renew.")
    expect tom.open_tab("/lessons/{lesson}").is_visible("Needs replacing")
    expect tom.open_tab("/passages/{corn}").texts(css("article .row .badge")) == ["Ended"]

    // With no lesson left to wait on it, it's no longer brought up as a renewal.
    wait(48h)
    expect ada.open_tab("/").texts(css("h2, h3"))
      == ["Permitted 2", "Beans", "Fire", "Not in use 1", "Corn"]
  })
}

test "a speaker whose open form has been overtaken by a withdrawal is told before it's sent" {
  play(() => {
    (ada, fire) = ada_and_her_story()
    allow(ada, fire, "2027-12-31")
    tab = ada.open_tab("/my-words/{fire}")
    tab.click("5 years")
    ada.send(Server.permissions.withdraw(fire))
    wait(5s)
    tab.press_in("Last day that it may be used", "enter")
    expect tab.has_text(css("body"), "changed since")
      and question_for(ada, fire).answer == :withdrawn
  })
}
