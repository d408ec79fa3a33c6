// Answering for several passages, through the page. Each scene with `elder` is on April 1, 2027.
import test_tabs { BrowserTab, css }
import server/scenarios { checkpoint, set_disk_fault, wait }
import ../../share/permission { Answer, terms, winter }
import ../account { signed_in }
import ../history
import ../lessons { planned }
import ../main { play }
import ../passages { Details, change_passage, details, listed }
import ../people { invited }
import ../permissions { allow, question_for }
import ../several { answers_in, changes_since, renewal, saying_yes, seeing }
import ../state { Title }
import ../support/inbox { days_mailed }
import ../support/samples { Elder, Outset, corn_terms, elder, outset }

with scenarios, test_tabs

// ## Helpers

fn opened(scene: Elder, offer: Str) -> BrowserTab {
  tab = scene.ada.open_tab("/my-words")
  tab.click(offer)
  tab
}

fn press(tab: BrowserTab, labels: [Str]) {
  for label in labels { tab.click(label) }
}

fn press_keys(tab: BrowserTab, keys: [Str]) {
  for key in keys { tab.press(key) }
}

fn titles(tab: BrowserTab) -> List<Text> { tab.texts(css(".tick")) }

fn ticked_titles(tab: BrowserTab) -> List<Text> { titles(tab).filter(it => tab.is_checked(it)) }

fn review(tab: BrowserTab) -> List<Text> {
  tab.texts(css(".review :is(h3, .prospect, .wish, .dependent span)"))
}

fn outcome(tab: BrowserTab) -> List<Text> { tab.texts(css(".saved p")) }

fn refusals(tab: BrowserTab) -> List<Text> { tab.texts(css(".refusals li")) }

const end_date = "Last day that it may be used"

// ## Choosing

test "each way is offered only when some passage qualifies" {
  play(() => {
    (admin, (ada, ada_id)) = (signed_in("admin"), invited("Ada"))
    expect ada.open_tab("/my-words").count(css(".several a")) == 0
    fire = listed(admin, "Fire", [ada_id])
    expect ada.open_tab("/my-words").texts(css(".several a"))
      == ["Give permission for several", "Say no to several"]
    allow(ada, fire, "2027-03-01")
    wait(48h)
    expect ada.open_tab("/my-words").texts(css(".several a"))
      == ["Renew several", "Say no to several"]
    ada.send(Server.permissions.withdraw(fire))
    expect ada.open_tab("/my-words").count(css(".several a")) == 0
  })
}

test "each row shows its passage and the speaker's own answer, and none is ticked at first" {
  play(() => {
    scene = elder()
    fire = Details { ..details("Fire", [scene.ada_id, scene.wil_id]), about: "Told in 1974." }
    change_passage(scene.admin, scene.id("Fire"), fire)
    tab = opened(scene, "Say no to several")
    expect titles(tab) == ["Beans", "Cane", "Corn", "Fire", "Hymn", "Ramps"]
    expect ticked_titles(tab).is_empty()
    tab.click("Review")
    expect tab.is_visible("Tick at least one passage.") and not tab.is_visible("Don't use them")

    tab.type("Search by title", "FI")
    expect tab.texts(css("tbody :is(.tick, p)")) == [
      "Fire",
      "Told in 1974.",
      "Also heard: Wil",
      "You permit it November to February, through December 15, 2027.",
    ]
    tab.type("Search by title", each("1974", "Wil", "November"))
    expect titles(tab).is_empty()
  })
}

test "one press ticks or unticks those that are shown, and the review names the hidden ones too" {
  play(() => {
    scene = elder()
    tab = opened(scene, "Say no to several")
    tab.click("Tick all that are shown")
    tab.type("Search by title", "n")
    tab.click("Untick all that are shown")
    tab.type("Search by title", "an")
    tab.click("Tick all that are shown")
    _ = listed(scene.admin, "Pecans", [scene.ada_id])
    wait(5s)
    expect titles(tab) == ["Beans", "Cane", "Pecans"] and ticked_titles(tab) == ["Beans", "Cane"]
    tab.click("Review")
    expect tab.texts(css(".review h3")) == ["Beans", "Cane", "Fire", "Ramps"]

    if each(false, true) { tab.back() } else { tab.click("Go back") }
    expect ticked_titles(tab) == ["Beans", "Cane"] and tab.is_visible("4 of 7 ticked")
  })
}

test "no tick comes back by itself, since its passage may have changed" {
  play(() => {
    tab = opened(elder(), "Say no to several")
    tab.click("Corn")
    if each(false, true) {
      tab.reload()
    } else {
      tab.click("Your account")
      tab.back()
    }

    expect titles(tab).size == 6 and ticked_titles(tab).is_empty()
  })
}

test "on a phone's screen, the keys alone get through a refusal to a renewal" {
  play(() => {
    scene = elder()
    (tab, earlier) = (opened(scene, "Renew several"), answers_in(scene))
    tab.resize(360, 640)
    tab.focus("Search by title")
    press_keys(tab, ["tab", "enter", "tab", "enter", "tab"])
    expect tab.is_focused(end_date) and not tab.overflows_horizontally(css("html"))
    tab.type(end_date, "2027-10-01")
    tab.press("enter")
    expect tab.is_focused(css("h2")) and not tab.overflows_horizontally(css("html"))
    press_keys(tab, ["tab", "enter", "tab"])
    expect tab.is_focused(end_date)

    press_keys(tab, ["enter", "tab", "tab", "enter"])
    expect tab.is_focused(css(".refusals"))
    expect 0.0 < tab.bounding_box(css(".refusals")).y < 500.0
    tab.press_in("Ramps", "space")
    tab.press_in(end_date, "enter")
    press_keys(tab, ["tab", "tab", "enter"])
    expect tab.is_focused(css(".saved h2"))
    expect changes_since(scene, earlier) == [("Corn", :granted(corn_terms("2027-10-01")))]
  })
}

// ## Saying yes

test "a renewal keeps each passage's months and note, and leaves a longer one alone" {
  play(() => {
    scene = elder()
    first = planned(scene.tom, "2027-04-12", [scene.id("Corn")])
    second = planned(scene.tom, "2028-01-10", [scene.id("Fire")])
    (tab, earlier) = (opened(scene, "Renew several"), answers_in(scene))
    expect titles(tab) == ["Ramps", "Corn", "Fire", "Beans"]
    expect ticked_titles(tab).is_empty() and tab.value(end_date) == ""
    tab.click("Tick all that are shown")
    tab.type(end_date, "2028-03-31")
    tab.click("Review")
    expect review(tab) == [
      "Ramps",
      "You'll permit it March, through March 31, 2028.",
      "Corn",
      "You'll permit it every month, through March 31, 2028.",
      "“Play it whole”",
      "Fire",
      "You'll permit it November to February, through March 31, 2028.",
      "Beans",
      "It will be left alone. You permit it every month, through December 31, 2030.",
    ]
    expect changes_since(scene, earlier).is_empty()

    tab.click("Save my renewal")
    expect outcome(tab) == ["3 passages were changed.", "1 passage was left alone."]
    expect changes_since(scene, earlier) == [
      ("Corn", :granted(corn_terms("2028-03-31"))),
      ("Fire", :granted(terms("2028-03-31", winter))),
      ("Ramps", :granted(terms("2028-03-31", [3]))),
    ]
    expect scene.tom.open_tab("/lessons/{first}").is_visible("Ready")
    expect scene.tom.open_tab("/lessons/{second}").texts(css(".verdict > *"))
      == ["Needs replacing", "Wil's permission only runs through December 31, 2027."]
    tab.click("Go to my words")
    expect not tab.received_text().contains("2027-12-31")
  })
}

test "the review judges the lessons of a passage that's left alone by its own end date" {
  play(() => {
    scene = elder()
    for day in ["2029-05-01", "2031-05-01"] {
      _ = planned(scene.tom, day, [scene.id("Beans"), scene.id("Corn")])
    }

    tab = opened(scene, "Renew several")
    press(tab, ["Beans", "Corn", "1 year", "Review"])
    expect tab.texts(css(".review :is(h3, .dependent span)")) == [
      "Corn",
      "May 1, 2029: Stories, with Tom",
      "May 1, 2031: Stories, with Tom",
      "Beans",
      "May 1, 2031: Stories, with Tom",
    ]
  })
}

test "the review of a yes says that a lesson comes after the end date, and not to renew" {
  (offer, title) = each(("Renew several", "Corn"), ("Give permission for several", "Cane"))
  play(() => {
    scene = elder()
    _ = planned(scene.tom, "2028-05-01", [scene.id(title)])
    tab = opened(scene, offer)
    tab.click(title)
    tab.type(end_date, "2028-03-31")
    if title == "Cane" { tab.click("All year") }
    tab.click("Review")
    expect tab.texts(css(".review .dependent li > div > *"))
      == ["May 1, 2028: Stories, with Tom", "This lesson comes after the end date."]
    expect not tab.screen().contains("if you renew")
  })
}

test "a renewal is refused if its date has passed, or none of a passage's months comes by then" {
  play(() => {
    scene = elder()
    (tab, earlier) = (opened(scene, "Renew several"), answers_in(scene))
    press(tab, ["Ramps", "Corn"])
    tab.type(end_date, "2027-03-31")
    tab.click("Review")
    expect tab.is_visible("That day has passed. Choose today or a later day.")

    tab.type(end_date, "2027-10-01")
    tab.click("Review")
    expect review(tab)[1]
      == "None of its months comes by that day, so nothing can be saved with it."
    tab.click("Save my renewal")
    expect refusals(tab)
      == ["Your permission for “Ramps” would end before any of its months comes."]
    expect ticked_titles(tab) == ["Ramps", "Corn"] and changes_since(scene, earlier).is_empty()

    press(tab, ["Ramps", "Review", "Save my renewal"])
    expect changes_since(scene, earlier) == [("Corn", :granted(corn_terms("2027-10-01")))]
  })
}

type Meanwhile = no_for_fire | fire_described | no_for_beans

test "a renewal is refused if a ticked passage has changed, and the rest of the form is kept" {
  set_time_limit(5m)
  (meanwhile, is_on_its_way) =
    (each(Meanwhile.no_for_fire, :fire_described, :no_for_beans), each(true, false))
  play(() => {
    scene = elder()
    tab = opened(scene, "Renew several")
    press(tab, ["Corn", "Fire", "1 year", "Review"])
    if is_on_its_way {
      tab.set_network(:late_request(10s))
      tab.click("Save my renewal")
    }

    if meanwhile is :fire_described {
      fire = Details { ..details("Fire", [scene.ada_id, scene.wil_id]), about: "Told in 1974." }
      change_passage(scene.admin, scene.id("Fire"), fire)
    } else {
      id = scene.id(if meanwhile is :no_for_fire { "Fire" } else { "Beans" })
      scene.admin.send(Server.passages.withdraw_for(id, scene.ada_id))
    }

    earlier = answers_in(scene)
    wait(45s)
    tab.set_network(:ok)
    if not is_on_its_way {
      expect tab.has_text(css(".review li", showing: "Fire"), "It has changed")
        == (meanwhile is not :no_for_beans)
      tab.click("Save my renewal")
    }

    if meanwhile is :no_for_beans {
      expect outcome(tab) == ["2 passages were changed.", "None was left alone or skipped."]
      return
    }

    expect refusals(tab) == ["“Fire” has changed since you ticked it, and is now unticked."]
    expect ticked_titles(tab) == ["Corn"] and tab.value(end_date) == "2028-04-01"
    expect changes_since(scene, earlier).is_empty()
    wait(1s)
    press(tab, ["Review", "Save my renewal"])
    expect changes_since(scene, earlier) == [("Corn", :granted(corn_terms("2028-04-01")))]
  })
}

test "permission is given for those that were ticked, and the teacher gets one mail" {
  play(() => {
    scene = elder()
    _ = planned(scene.tom, "2027-05-03", [scene.id("Cane")])
    _ = planned(scene.tom, "2027-06-07", [scene.id("Hymn")])
    tab = opened(scene, "Give permission for several")
    expect titles(tab) == ["Cane", "Hymn"]
    expect tab.value(end_date) == "" and not tab.is_checked("January")
    tab.click("Tick all that are shown")
    _ = listed(scene.admin, "Pottery", [scene.ada_id])
    wait(5s)
    (earlier, since) = (answers_in(scene), checkpoint())
    tab.type(end_date, "2028-02-29")
    tab.click("Review")
    expect tab.is_visible("Choose at least one month.")
    press(tab, ["November to February", "Review"])
    expect review(tab) == [
      "Cane",
      "You'll permit it November to February, through February 29, 2028.",
      "May 3, 2027: Stories, with Tom",
      "Hymn",
      "You'll permit it November to February, through February 29, 2028.",
      "Jun 7, 2027: Stories, with Tom",
    ]

    tab.click("I give permission")
    expect outcome(tab) == ["2 passages were changed.", "None was left alone or skipped."]
    given = Answer.granted(terms("2028-02-29", winter))
    expect changes_since(scene, earlier) == [("Cane", given), ("Hymn", given)]
    wait(5m)
    expect days_mailed("tom", since) == [["May 3, 2027", "June 7, 2027"]]
  })
}

test "the browser's Forward returns to the earlier review, which saves just what it shows" {
  play(() => {
    Outset { ada, cane, .. } = outset()
    tab = ada.open_tab("/my-words")
    press(tab, ["Give permission for several", "Cane", "2 years", "All year", "Review"])
    press(tab, ["Go back", "6 months"])
    tab.forward()
    expect review(tab) == ["Cane", "You'll permit it every month, through March 1, 2029."]
    tab.click("I give permission")
    expect question_for(ada, cane).answer == :granted(terms("2029-03-01"))
  })
}

test "once a yes is saved, the screen says so, even if a second that was on its way is refused" {
  play(() => {
    Outset { ada, cane, .. } = outset()
    tab = ada.open_tab("/my-words/several/give")
    press(tab, ["Cane", "2 years", "All year", "Review"])
    tab.set_network(:late_request(5s))
    tab.click("I give permission")
    tab.back()
    press(tab, ["6 months", "Review", "I give permission"])
    wait(45s)
    expect outcome(tab) == ["1 passage was changed.", "None was left alone or skipped."]
    expect question_for(ada, cane).answer == :granted(terms("2029-03-01"))
  })
}

test "if there's no room for a renewal, the screen says that none was saved" {
  play(() => {
    scene = elder()
    (tab, earlier) = (opened(scene, "Renew several"), answers_in(scene))
    press(tab, ["Corn", "Fire", "1 year", "Review"])
    set_disk_fault(:full)
    tab.click("Save my renewal")
    wait(45s)
    set_disk_fault(:ok)
    wait(2m)
    expect tab.has_text(css("form"), "None of them was saved.") and outcome(tab).is_empty()
    expect changes_since(scene, earlier).is_empty()
  })
}

// ## Saying no

test "a no for several goes through from an old screen, and skips a passage that's no longer hers" {
  play(() => {
    scene = elder()
    lessons = ["Cane", "Corn"].map(it => planned(scene.tom, "2027-04-05", [scene.id(it)]))
    tab = opened(scene, "Say no to several")
    press(tab, ["Cane", "Corn", "Hymn", "Review"])
    expect review(tab) == [
      "Cane",
      "Your answer will be no. Nobody may use it.",
      "Apr 5, 2027: Stories, with Tom",
      "Corn",
      "Your answer will be no. Nobody may use it.",
      "Apr 5, 2027: Stories, with Tom",
      "Hymn",
      "Your answer will be no. Nobody may use it.",
    ]

    tab.set_network(:late_request(10s))
    tab.click("Don't use them")
    allow(scene.ada, scene.id("Corn"), "2028-03-31")
    change_passage(scene.admin, scene.id("Hymn"), details("Hymn", [scene.wil_id]))
    (earlier, too_late) =
      (answers_in(scene), saying_yes(scene, ["Corn", "Beans"], renewal("2031-12-31")))
    wait(45s)
    expect outcome(tab) == [
      "2 passages were changed.",
      "1 passage was skipped, since you're no longer listed as heard there.",
    ]
    for id in lessons {
      expect scene.tom.open_tab("/lessons/{id}").is_visible("Ada has said no.")
    }

    expect scene.ada.send(too_late) fails e and e.field == scene.id("Corn")
    expect changes_since(scene, earlier) == [("Cane", :withdrawn), ("Corn", :withdrawn)]
  })
}

test "a ticked passage that no longer qualifies stays until it's unticked" {
  play(() => {
    scene = elder()
    tab = opened(scene, "Say no to several")
    press(tab, ["Corn", "Hymn"])
    scene.ada.send(Server.permissions.withdraw(scene.id("Corn")))
    change_passage(scene.admin, scene.id("Hymn"), details("Hymn", [scene.wil_id]))
    wait(5s)
    expect ticked_titles(tab) == ["Corn", "Hymn"]
    expect tab.is_visible("It has changed since you ticked it.")
    tab.click("Corn")
    expect not titles(tab).has("Corn")
    tab.click("Review")
    expect review(tab) == ["Hymn", "You're no longer listed as heard in it, so it will be skipped."]
  })
}

test "a no for several is saved once if its reply is lost, and is still counted" {
  play(() => {
    scene = elder()
    (tab, earlier) = (opened(scene, "Say no to several"), answers_in(scene))
    press(tab, ["Cane", "Corn", "Review"])
    tab.set_network(:lost_reply(1))
    tab.click("Don't use them")
    wait(45s)
    expect outcome(tab) == ["2 passages were changed.", "None was left alone or skipped."]
    expect changes_since(scene, earlier) == [("Cane", :withdrawn), ("Corn", :withdrawn)]
  })
}

// A scene's full disk refuses even a single withdrawal. test/no_room_for_several.mjs has the other
// case.
test "if there's no room for a no, the screen says that permissions still stand" {
  play(() => {
    scene = elder()
    (tab, earlier) = (opened(scene, "Say no to several"), answers_in(scene))
    press(tab, ["Beans", "Corn", "Review"])
    set_disk_fault(:full)
    tab.click("Don't use them")
    wait(45s)
    expect tab.has_text(css("form"), "permissions still stand.") and outcome(tab).is_empty()
    expect changes_since(scene, earlier).is_empty()

    set_disk_fault(:ok)
    wait(1m)
    tab.click("Don't use them")
    expect outcome(tab) == ["2 passages were changed.", "None was left alone or skipped."]
    expect not tab.has_text(css("body"), "still stand")
  })
}

// ## At full size

test "a thousand passages are searched, reviewed and renewed, once though the reply is lost" {
  set_time_limit(5m)
  play(() => {
    (admin, (eva, eva_id)) = (signed_in("admin"), invited("Eva"))
    names = List.filled_by(
      1_000,
      i => "{if i % 100 == 99 { "The river" } else { "Story" }} {i.zero_pad(3)}",
    )
    ids = names.map(name => admin.send(Server.passages.add(Details {
      ..details(Title.of(name) else never, [eva_id]),
      about: "Ꭰ".repeat(200),
    })))

    waiting = eva.send(Server.permissions.mine()).passages.map(it => copy it.question)
    _ = eva.send(Server.several.say_yes(seeing(waiting), :grant(terms("2027-04-10"))))

    tab = eva.open_tab("/my-words/several/renew")
    tab.type("Search by title", "river")
    tab.click("Tick all that are shown")
    tab.type("Search by title", "")
    tab.type(end_date, "2027-12-31")
    tab.click("Review")
    expect tab.texts(css(".review h3")) == names.filter(name => name.contains("river"))

    // Only the rows in view are drawn, and the Tab key has to get past those.
    tab.click("Go back")
    tab.focus("Story 000")
    for _ in 0..40 { tab.press("tab") }
    expect tab.is_focused("Story 040")

    press(tab, ["Tick all that are shown", "Review"])
    expect tab.count(css(".review h3")) == 1_000
    tab.set_network(:lost_reply(1))
    tab.click("Save my renewal")
    wait(15s)
    expect outcome(tab) == ["1,000 passages were changed.", "None was left alone or skipped."]
    tab.close()
    renewed = Answer.granted(terms("2027-12-31"))
    for id in ids {
      events = eva.send(Server.history.of_passage(id)).map(it => copy it.event)
      expect events == [:answered(renewed), :answered(:granted(terms("2027-04-10"))), :listed]
    }
  })
}

// A control character takes six bytes in JSON, and it still takes well over a thousand passages.
test "a yes that's too large saves nothing, and the screen says so" {
  set_time_limit(5m)
  play(() => {
    (admin, (eva, eva_id)) = (signed_in("admin"), invited("Eva"))
    for i in 0..1_700 {
      plain = details("Story {i}", [eva_id])
      _ = admin.send(Server.passages.add(Details { ..plain, about: "\u{1}".repeat(2_000) }))
    }

    tab = eva.open_tab("/my-words/several/give")
    press(tab, ["Tick all that are shown", "1 year", "All year", "Review", "I give permission"])
    expect refusals(tab) == ["That's too much for one save. Tick fewer passages, and try again."]
    expect tab.is_visible("1,700 of 1,700 ticked")
    expect eva.send(Server.permissions.mine()).passages.all(it => it.question.answer is :silent)
  })
}
