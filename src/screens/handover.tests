// Handing lessons over, through the page. A scene starts on March 1, 2027.
import calls { Seen }
import test_tabs { BrowserTab, css }
import server/scenarios { kill, start, wait }
import ../account { signed_in }
import ../handover { titles_for }
import ../lessons { Plan, changing, planned, saved_plan }
import ../main { play }
import ../people { id_of, invited }
import ../permissions
import ../support/samples { Term, planting_plan, term }

with scenarios, test_tabs

// ## Helpers

fn begin(tab: BrowserTab, giver: Str) {
  tab.click("Change {giver}")
  tab.click("Hand over lessons")
}

fn choose(tab: BrowserTab, taker: Str) {
  tab.click(css("label span span", text: taker))
  tab.click("Review")
}

// Opens the confirmation for handing Tom's lessons to Una.
fn confirming(scene: Term) -> BrowserTab {
  tab = scene.admin.open_tab("/people")
  begin(tab, "Tom")
  choose(tab, "Una")
  tab
}

fn confirmation(tab: BrowserTab) -> List<Text> { tab.texts(css(".handover :is(h2, li)")) }

fn outcome(tab: BrowserTab) -> List<Text> { tab.texts(css(".handover :is(h2, li > div > *)")) }

fn menu_of(scene: Term, name: Str) -> List<Text> {
  tab = scene.admin.open_tab("/people")
  tab.click("Change {name}")
  tab.texts(css("[role=menuitem]"))
}

const toms_two: List<Text> = [
  "Hand 2 lessons from Tom to Una?",
  "Mar 8, 2027: Planting",
  "Mar 20, 2027: Baskets",
]

// ## Tests

test "lessons that are handed over are the new teacher's on every screen, even after a restart" {
  play(() => {
    scene = term()
    tab = confirming(scene)
    expect confirmation(tab) == toms_two and titles_for(scene.una) == ["Greetings"]
    tab.click("Hand them over")
    expect outcome(tab) == ["2 lessons were handed over to Una."]
    if each(false, true) {
      kill()
      start([])
    }

    hers = scene.una.open_tab("/lessons")
    expect hers.texts(css("h3, .badge"))
      == ["Planting", "Ready", "Greetings", "No passages yet", "Baskets", "1 passage to replace"]
    hers.click("Planting")
    expect hers.is_visible("Bring seed") and hers.texts(css(".verdict strong")) == ["Usable"]
    hers.visit("/lessons/{scene.baskets}")
    expect hers.is_visible("Replace Cane") and hers.is_visible("Saturday, March 20, 2027 · Una")
    expect scene.ada.open_tab("/my-words").texts(css(".dependent li span")).sorted()
      == ["Mar 20, 2027: Baskets, with Una", "Mar 8, 2027: Planting, with Una"]
    expect scene.tom.open_tab("/lessons").is_visible("No lessons are planned yet.")
    expect menu_of(scene, "Tom") == ["Make a speaker", "Make a coordinator", "Close account"]
  })
}

test "it's offered for a closed account, a former teacher, and the coordinator themselves" {
  is_closed = each(false, true)
  play(() => {
    scene = term()
    scene.admin.send(
      if is_closed {
        Server.people.set_disabled(scene.tom_id, true)
      } else {
        Server.people.set_role(scene.tom_id, :speaker)
      }
    )

    tab = scene.admin.open_tab("/people")
    expect not tab.is_visible("Change Coordinator")
    begin(tab, "Tom")
    choose(tab, "Coordinator")
    tab.click("Hand them over")
    expect menu_of(scene, "Coordinator") == ["Hand over lessons"]

    tab.click("Go to People")
    begin(tab, "Coordinator")
    choose(tab, "Una")
    expect confirmation(tab)[0] == "Hand 2 lessons from Coordinator to Una?"
    tab.click("Hand them over")
    expect titles_for(scene.una) == ["Planting", "Greetings", "Baskets"]
  })
}

test "only those who could open the lessons are offered them, and nobody is chosen at first" {
  play(() => {
    (scene, (_, vic_id)) = (term(), invited("Vic", :teacher))
    scene.admin.send(Server.people.set_disabled(vic_id, true))
    scene.admin.send(Server.people.invite("Cy", "cy@example.com", :teacher))
    tab = scene.admin.open_tab("/people")
    begin(tab, "Tom")
    expect tab.texts(css("label span > *"))
      == ["Coordinator", "admin@example.com", "Una", "una@example.com"]
    tab.click("Review")
    expect tab.is_visible("Choose the new teacher.")

    tab.click(css("label span span", text: "Una"))
    expect tab.count(css("input:checked")) == 1
    tab.click("Your account")
    tab.back()
    expect tab.count(css("input")) == 2 and tab.count(css("input:checked")) == 0
  })
}

test "the lessons that were listed go as they now stand, and one that's planned since stays" {
  play(() => {
    scene = term()
    (tab, tom) = (confirming(scene), copy scene.tom)
    _ = planned(tom, "2027-09-07", [], "Harvest")
    tom.send(Server.lessons.delete(scene.baskets, Seen.of(saved_plan(tom, scene.baskets))))
    _ = tom.send(changing(tom, scene.planting, Plan {
      ..planting_plan(scene.corn),
      title: "Sowing",
    }))

    wait(5s)
    expect confirmation(tab) == toms_two
    tab.click("Hand them over")
    expect outcome(tab)
      == ["1 lesson was handed over to Una.", "Mar 20, 2027: Baskets", "It has been deleted."]
    expect titles_for(scene.una) == ["Sowing", "Greetings"] and titles_for(tom) == ["Harvest"]
  })
}

test "the screen names each lesson that has passed, been handed on, or been refused by a speaker" {
  play(() => {
    scene = term()
    _ = planned(scene.tom, "2027-03-01", [], "Welcome")
    wait(20h + 58m)  // It's just before midnight in Oklahoma.
    tab = confirming(scene)
    admin_id = id_of(scene.admin, "admin")
    _ = scene.admin.send(Server.handover.confirm(scene.tom_id, admin_id, [scene.planting]))
    scene.ada.send(Server.permissions.withdraw(scene.cane))
    wait(3m)
    tab.click("Hand them over")
    expect outcome(tab) == [
      "0 lessons were handed over to Una.",
      "Mar 1, 2027: Welcome",
      "Its day has passed, so it stays as it was.",
      "Mar 8, 2027: Planting",
      "It has already been handed to Coordinator.",
      "Mar 20, 2027: Baskets",
      "A speaker's answer rules out one of its passages. Replace or remove that passage, and then hand the lesson over.",
    ]
    tab.click("Mar 20, 2027: Baskets")
    expect tab.is_visible("Ada has said no.") and tab.is_visible("Replace Cane")
  })
}

test "a lesson that has passed is neither offered nor listed" {
  play(() => {
    scene = term()
    wait(24h * 10)
    expect not menu_of(scene, "Una").has("Hand over lessons")
    expect confirmation(confirming(scene))
      == ["Hand 1 lesson from Tom to Una?", "Mar 20, 2027: Baskets"]

    tab = scene.admin.open_tab("/people/{scene.una_id}/hand-over")
    choose(tab, "Tom")
    expect tab.is_visible("Una has no coming lessons.")
  })
}

test "if the new teacher's account is closed meanwhile, another can be chosen" {
  play(() => {
    scene = term()
    tab = confirming(scene)
    scene.admin.send(Server.people.set_disabled(scene.una_id, true))
    tab.click("Hand them over")
    expect tab.is_visible("That person's account is closed.")
    tab.click("Go back")
    expect tab.texts(css("label span span")) == ["Coordinator"]
    expect titles_for(scene.tom) == ["Planting", "Baskets"]
  })
}

test "a handover whose reply is lost is still counted" {
  play(() => {
    tab = confirming(term())
    tab.set_network(:lost_reply(1))
    tab.click("Hand them over")
    wait(45s)
    expect outcome(tab) == ["2 lessons were handed over to Una."]
  })
}

test "going back while a handover is on its way doesn't hide what it did" {
  play(() => {
    tab = confirming(term())
    tab.set_network(:late_request(5s))
    tab.click("Hand them over")
    tab.click("Go back")
    wait(20s)
    expect outcome(tab) == ["2 lessons were handed over to Una."]
  })
}

test "a save from the earlier teacher's open form is refused, and the lesson leaves their screen" {
  play(() => {
    scene = term()
    tab = scene.tom.open_tab("/lessons/{scene.planting}/edit")
    tab.type("Title", "Sowing")
    tab.set_network(:late_request(5s))
    tab.click("Save the lesson")
    _ = scene.admin.send(scene.handing_to(scene.una_id))
    tab.set_network(:ok)
    wait(20s)
    expect tab.texts(css("h1")) == ["That lesson has been deleted, or isn't yours."]
    expect saved_plan(scene.una, scene.planting) == planting_plan(scene.corn)
  })
}
