// Answering for several passages, through the page. Each scene with `elder` is on April 1, 2027.
import test_tabs { BrowserTab, css }
import server/scenarios { set_disk_fault, wait }
import ../lessons { planned }
import ../main { play }
import ../passages { Details, change_passage, details, listed }
import ../permissions { allow }
import ../several { answers_in, changes_since, renewal, saying_yes }
import ./sample { Elder, elder }

with scenarios, test_tabs

// ## Helpers

fn opened(scene: Elder, offer: Str) -> BrowserTab {
  tab = scene.ada.open_tab("/my-words")
  tab.click(offer)
  tab
}

fn press(tab: BrowserTab, labels: [Str]) {
  for label in labels { tab.click(label) }
}

fn titles(tab: BrowserTab) -> List<Text> { tab.texts(css(".tick")) }

fn ticked_titles(tab: BrowserTab) -> List<Text> { titles(tab).filter(it => tab.is_checked(it)) }

fn review(tab: BrowserTab) -> List<Text> {
  tab.texts(css(".review :is(h3, .prospect, .wish, .dependent span)"))
}

fn outcome(tab: BrowserTab) -> List<Text> { tab.texts(css(".saved p")) }

// ## Choosing

test "each row shows its passage and the speaker's own answer, and none is ticked at first" {
  play(() => {
    scene = elder()
    fire = Details { ..details("Fire", [scene.ada_id, scene.wil_id]), about: "Told in 1974." }
    change_passage(scene.admin, scene.id("Fire"), fire)
    tab = opened(scene, "Say no to several")
    expect titles(tab) == ["Beans", "Cane", "Corn", "Fire", "Hymn", "Ramps"]
    expect ticked_titles(tab).is_empty()
    tab.click("Review")
    expect tab.is_visible("Tick at least one passage.") and not tab.is_visible("Don't use them")

    tab.type("Search by title", "FI")
    expect tab.texts(css("tbody :is(.tick, p)")) == [
      "Fire",
      "Told in 1974.",
      "Also heard: Wil",
      "You permit it November to February, through December 15, 2027.",
    ]
    tab.type("Search by title", each("1974", "Wil", "November"))
    expect titles(tab).is_empty()
  })
}

test "one press ticks or unticks those that are shown, and the review names the hidden ones too" {
  play(() => {
    scene = elder()
    tab = opened(scene, "Say no to several")
    tab.click("Tick all that are shown")
    tab.type("Search by title", "n")
    tab.click("Untick all that are shown")
    tab.type("Search by title", "an")
    tab.click("Tick all that are shown")
    _ = listed(scene.admin, "Pecans", [scene.ada_id])
    wait(5s)
    expect titles(tab) == ["Beans", "Cane", "Pecans"] and ticked_titles(tab) == ["Beans", "Cane"]
    tab.click("Review")
    expect tab.texts(css(".review h3")) == ["Beans", "Cane", "Fire", "Ramps"]

    if each(false, true) { tab.back() } else { tab.click("Go back") }
    expect ticked_titles(tab) == ["Beans", "Cane"] and tab.is_visible("4 of 7 ticked")
  })
}

test "no tick comes back by itself, since its passage may have changed" {
  play(() => {
    tab = opened(elder(), "Say no to several")
    tab.click("Corn")
    if each(false, true) {
      tab.reload()
    } else {
      tab.click("Your account")
      tab.back()
    }

    expect titles(tab).size == 6 and ticked_titles(tab).is_empty()
  })
}

// ## Saying no

test "a no for several goes through from an old screen, and skips a passage that's no longer hers" {
  play(() => {
    scene = elder()
    lessons = ["Cane", "Corn"].map(it => planned(scene.tom, "2027-04-05", [scene.id(it)]))
    tab = opened(scene, "Say no to several")
    press(tab, ["Cane", "Corn", "Hymn", "Review"])
    expect review(tab) == [
      "Cane",
      "Your answer will be no. Nobody may use it.",
      "Apr 5, 2027: Stories, with Tom",
      "Corn",
      "Your answer will be no. Nobody may use it.",
      "Apr 5, 2027: Stories, with Tom",
      "Hymn",
      "Your answer will be no. Nobody may use it.",
    ]

    tab.set_network(:late_request(10s))
    tab.click("Don't use them")
    allow(scene.ada, scene.id("Corn"), "2028-03-31")
    change_passage(scene.admin, scene.id("Hymn"), details("Hymn", [scene.wil_id]))
    (earlier, too_late) =
      (answers_in(scene), saying_yes(scene, ["Corn", "Beans"], renewal("2031-12-31")))
    wait(45s)
    expect outcome(tab) == [
      "2 passages were changed.",
      "1 passage was skipped, since you're no longer listed as heard there.",
    ]
    for id in lessons {
      expect scene.tom.open_tab("/lessons/{id}").is_visible("Ada has said no.")
    }

    expect scene.ada.send(too_late) fails e and e.field == scene.id("Corn")
    expect changes_since(scene, earlier) == [("Cane", :withdrawn), ("Corn", :withdrawn)]
  })
}

test "a ticked passage that no longer qualifies stays until it's unticked" {
  play(() => {
    scene = elder()
    tab = opened(scene, "Say no to several")
    press(tab, ["Corn", "Hymn"])
    scene.ada.send(Server.permissions.withdraw(scene.id("Corn")))
    change_passage(scene.admin, scene.id("Hymn"), details("Hymn", [scene.wil_id]))
    wait(5s)
    expect ticked_titles(tab) == ["Corn", "Hymn"]
    expect tab.is_visible("It has changed since you ticked it.")
    tab.click("Corn")
    expect not titles(tab).has("Corn")
    tab.click("Review")
    expect review(tab) == ["Hymn", "You're no longer listed as heard in it, so it will be skipped."]
  })
}

test "a no for several is saved once if its reply is lost, and is still counted" {
  play(() => {
    scene = elder()
    (tab, earlier) = (opened(scene, "Say no to several"), answers_in(scene))
    press(tab, ["Cane", "Corn", "Review"])
    tab.set_network(:lost_reply(1))
    tab.click("Don't use them")
    wait(45s)
    expect outcome(tab) == ["2 passages were changed."]
    expect changes_since(scene, earlier) == [("Cane", :withdrawn), ("Corn", :withdrawn)]
  })
}

// A scene's full disk refuses even a single withdrawal. test/no_room_for_several.mjs has the other
// case.
test "if there's no room for a no, the screen says that permissions still stand" {
  play(() => {
    scene = elder()
    (tab, earlier) = (opened(scene, "Say no to several"), answers_in(scene))
    press(tab, ["Beans", "Corn", "Review"])
    set_disk_fault(:full)
    tab.click("Don't use them")
    wait(45s)
    expect tab.has_text(css("form"), "permissions still stand.") and outcome(tab).is_empty()
    expect changes_since(scene, earlier).is_empty()

    set_disk_fault(:ok)
    wait(1m)
    tab.click("Don't use them")
    expect outcome(tab) == ["2 passages were changed."]
    expect not tab.has_text(css("body"), "still stand")
  })
}
