// Planning a lesson, through the page. A scene starts on March 1, 2027.
import test_tabs { BrowserTab, css }
import server/scenarios { wait }
import ../account { signed_in }
import ../lessons { plan_for, planned, saved_plan }
import ../main { play }
import ../passages { delete_passage, listed }
import ../people { invited }
import ../permissions
import ../state { Title }
import ../support/samples { Outset, Program, ada_and_her_story, outset, program }

with scenarios, test_tabs

fn pick(tab: BrowserTab, title: Str) { tab.click(css("[role=option] strong", text: title)) }

test "a teacher plans a lesson from what's usable on its day" {
  play(() => {
    Program { tom, corn, beans, .. } = program()
    tab = tom.open_tab("/")
    tab.click("Plan a lesson")
    expect tab.is_disabled("Add a passage")
    tab.type("Title", "Stories")
    tab.type("Date", "2027-05-03")
    tab.click("Add a passage")
    expect tab.texts(css(".picker-group, [role=option] strong")) == [
      "Usable that day",
      "Beans",
      "Only if its speakers say yes first",
      "Corn",
      "A speaker has said no",
      "Fire",
    ]
    expect tab.texts(css("[role=option][aria-disabled=true] strong")) == ["Fire"]
    pick(tab, "Corn")
    tab.click("Add a passage")
    tab.type("Search by title or speaker", "no such thing")
    tab.press("enter")
    tab.type("Search by title or speaker", "bea")
    tab.press("enter")
    expect tab.texts(css(".verdict strong")) == ["Needs replacing", "Usable"]
    tab.type("Date", "2027-04-10")
    expect tab.texts(css(".verdict strong")) == ["Usable", "Usable"]

    tab.set_network(:lost_reply(1))
    tab.click("Save the lesson")
    wait(45s)
    expect tom.send(Server.lessons.coming()).lessons.map(it => it.plan)
      == [plan_for("2027-04-10", [corn, beans])]
  })
}

test "a replacement takes the old passage's place, and passages can be moved" {
  play(() => {
    Program { ada, tom, corn, beans, fire } = program()
    id = planned(tom, "2027-12-01", [corn, beans])
    tab = tom.open_tab("/lessons/{id}")
    tab.click("Replace Corn")
    pick(tab, "Fire")
    tab.click("Save the lesson")
    expect saved_plan(tom, id).passage_ids == [fire, beans] and tab.is_visible("Ready")

    tab.click("Edit")
    tab.focus("Move Fire")
    for key in ["space", "down", "space"] { tab.press(key) }
    tab.click("Save the lesson")
    expect saved_plan(tom, id).passage_ids == [beans, fire]
  })
}

test "the dialog for a replacement names the passage that's being replaced" {
  play(() => {
    (admin, (_, ada_id), (tom, _)) = (signed_in("admin"), invited("Ada"), invited("Tom", :teacher))
    [corn, cane, owl] = ["Corn", "Cane", "Owl"].map(it => listed(admin, it, [ada_id])) else never
    tab = tom.open_tab("/lessons/{planned(tom, "2027-03-20", [corn, cane], "Baskets")}")
    heading = css(".picker h2")
    tab.click("Replace Cane")
    expect tab.texts(heading) == ["Choose a replacement for “Cane”"]
    tab.click("Close")
    tab.click("Replace Corn")
    expect tab.texts(heading) == ["Choose a replacement for “Corn”"]
    tab.click("Close")
    tab.click("Add a passage")
    expect tab.texts(heading) == ["Add a passage"]

    pick(tab, "Owl")
    delete_passage(admin, owl)
    wait(5s)
    tab.click("Replace A passage that has been deleted")
    expect tab.texts(heading) == ["Choose a replacement for the deleted passage"]
  })
}

test "a save that a withdrawal overtakes is refused, and what was typed stays" {
  play(() => {
    Program { ada, tom, corn, beans, .. } = program()
    id = planned(tom, "2027-04-01", [corn, beans])
    tab = tom.open_tab("/lessons/{id}/edit")
    tab.type("Title", "Planting")
    tab.set_network(:late_request(5s))
    tab.click("Save the lesson")
    ada.send(Server.permissions.withdraw(corn))
    tab.set_network(:ok)
    wait(20s)
    expect tab.is_visible(
      "“Corn” kept the lesson from being saved. Ada has said no. Replace or remove it, and save again."
    )
    expect saved_plan(tom, id).title == "Stories"

    tab.click("Remove Corn")
    tab.click("Save the lesson")
    expect saved_plan(tom, id) == plan_for("2027-04-01", [beans], "Planting")
  })
}

test "a copy is checked for its own day" {
  play(() => {
    Program { tom, beans, fire, .. } = program()
    tab = tom.open_tab("/lessons/{planned(tom, "2027-12-01", [fire, beans])}")
    tab.click("Copy to a new day")
    tab.type("Date", "2028-03-01")
    tab.click("Save the lesson")
    expect tab.has_text(css(".field-error"), "Ada doesn't permit it in March.")
    tab.type("Date", "2028-02-01")
    tab.click("Save the lesson")
    expect tom.send(Server.lessons.coming()).lessons.map(it => it.plan)
      == [plan_for("2027-12-01", [fire, beans]), plan_for("2028-02-01", [fire, beans])]
  })
}

test "a chosen passage that's deleted can be removed, so that the lesson can be saved" {
  play(() => {
    ((_, fire), (tom, _)) = (ada_and_her_story(), invited("Tom", :teacher))
    tab = tom.open_tab("/lessons/new")
    tab.type("Title", "Stories")
    tab.type("Date", "2027-05-03")
    tab.click("Add a passage")
    pick(tab, "First Fire")
    delete_passage(signed_in("admin"), fire)
    wait(5s)
    tab.click("Save the lesson")
    expect tab.is_visible("One of those passages is no longer in the register.")
    tab.click("Remove A passage that has been deleted")
    tab.click("Save the lesson")
    expect tom.send(Server.lessons.coming()).lessons.map(it => it.plan)
      == [plan_for("2027-05-03", [])]
  })
}

test "a lesson's form has a row for each choice until the teacher removes it, whatever is deleted" {
  is_deleted = [each(false, true), each(false, true)]
  play(() => {
    (admin, (_, ada_id)) = (signed_in("admin"), invited("Ada"))
    ids = ["Corn", "Beans", "Fire"].map(title => listed(admin, title, [ada_id]))
    (tab, rows) = (admin.open_tab("/lessons/new"), css(".chosen"))
    tab.type("Date", "2027-05-03")
    for title in ["Corn", "Beans"] {
      tab.click("Add a passage")
      pick(tab, title)
    }

    for i in 0..2 {
      if is_deleted[i] { delete_passage(admin, ids[i]) }
    }

    wait(5s)
    expect tab.count(rows) == 2
    tab.click("Add a passage")
    pick(tab, "Fire")
    expect tab.count(rows) == 3
    tab.click("Remove Fire")
    expect tab.count(rows) == 2
  })
}

test "a long register is offered 100 passages at a time, and typing finds the rest" {
  play(() => {
    Outset { admin, tom, wil_id, .. } = outset()
    stories = List.filled_by(120, i => Text("Story {1_001 + i}"))
    for story in stories { _ = listed(admin, Title.of(story) else never, [wil_id]) }
    tab = tom.open_tab("/lessons/new")
    tab.type("Date", "2027-03-08")
    tab.click("Add a passage")
    offered = css("[role=option] strong")
    expect tab.texts(offered) == [Text("Corn"), "Cane"] + stories[..98]
    expect tab.is_visible("Type to find the rest.")

    tab.type("Search by title or speaker", "Story 1120")
    expect tab.texts(offered) == ["Story 1120"] and not tab.is_visible("Type to find the rest.")
  })
}
