// A teacher's screens, through the page. A scene starts on March 1, 2027.
import calls { Seen }
import test_tabs { css }
import server/scenarios { becomes_true, wait }
import ../../share/permission { Terms, terms }
import ../account { signed_in }
import ../lessons { planned }
import ../main { play }
import ../passages { listed }
import ../people { invited }
import ../permissions { allow, question_for }
import ../support/samples { Program, program }

with scenarios, test_tabs

test "lessons are listed by date, and each says which passages need replacing" {
  play(() => {
    Program { ada, tom, corn, beans, .. } = program()
    tab = tom.open_tab("/")
    expect tab.is_visible("No lessons are planned yet.")
    _ = planned(tom, "2027-04-11", [beans, corn], "After")
    _ = planned(tom, "2027-04-10", [corn, beans], "Last day")
    _ = planned(tom, "2027-03-01", [], "Blank")
    tab.reload()
    expect tab.texts(css("h3, .badge"))
      == ["Blank", "No passages yet", "Last day", "Ready", "After", "1 passage to replace"]
    expect tab.texts(css(".hint")) == ["Ada's permission only runs through April 10, 2027."]
    expect tab.texts(css(".date-tile > *"))[3..6] == ["Apr", "10", "2027"]

    tab.click("Need changes (1)")
    expect tab.texts(css("h3")) == ["After"]
    ada.send(Server.permissions.withdraw(beans))
    expect becomes_true(5s, () => tab.is_visible("Need changes (2)"))
    expect tab.texts(css(".badge")) == ["1 passage to replace", "2 passages to replace"]
  })
}

test "a lesson shows its speakers' wishes, and can be deleted" {
  play(() => {
    Program { ada, tom, corn, beans, .. } = program()
    wish = Terms { ..terms("2030-12-31"), note: "Play it whole." }
    ada.send(Server.permissions.grant(Seen.of(question_for(ada, beans)), wish))
    tab = tom.open_tab("/lessons/{planned(tom, "2027-05-03", [corn, beans])}")
    expect tab.is_visible("Monday, May 3, 2027 · Tom")
    expect tab.texts(css("h3, .verdict strong, .wish"))
      == ["Corn", "Needs replacing", "Beans", "Usable", "Ada: “Play it whole.”"]
    tab.click("Delete")
    tab.click("Delete it")
    expect tab.is_visible("No lessons are planned yet.")
  })
}

test "a past lesson isn't judged by today's answers" {
  play(() => {
    Program { ada, tom, corn, .. } = program()
    _ = planned(tom, "2027-03-01", [corn], "Planting")
    wait(24h)
    ada.send(Server.permissions.withdraw(corn))
    tab = tom.open_tab("/lessons")
    expect tab.is_visible("Need changes (0)")
    tab.click("Past")
    expect tab.texts(css("tbody td")) == ["Planting", "Mar 1, 2027", "Tom"]
    tab.click("Planting")
    expect tab.texts(css("h3, .verdict, .badge")) == ["Corn"] and not tab.is_visible("Delete")
  })
}

test "a passage's screen has the lessons that list it" {
  play(() => {
    Program { tom, corn, beans, .. } = program()
    _ = planned(tom, "2027-04-01", [beans, corn], "Both")
    _ = planned(tom, "2027-04-02", [beans], "Only beans")
    expect tom.open_tab("/passages/{corn}").texts(css(".lesson h3")) == ["Both"]
  })
}

test "today's lesson is still checked, against the last of a passage's speakers too" {
  play(() => {
    (admin, (ada, ada_id), (wil, wil_id)) = (signed_in("admin"), invited("Ada"), invited("Wil"))
    talk = listed(admin, "Talk", [ada_id, wil_id])
    for speaker in [copy ada, copy wil] { allow(speaker, talk, "2027-12-31") }
    tab = admin.open_tab("/lessons/{planned(admin, "2027-03-01", [talk])}")
    expect tab.is_visible("Ready")
    wil.send(Server.permissions.withdraw(talk))
    expect becomes_true(5s, () => tab.is_visible("1 passage to replace"))
    expect tab.texts(css(".verdict > *")) == ["Needs replacing", "Wil has said no."]

    // Ada sees that Wil is heard and that there's a lesson, but not what he has said.
    hers = ada.open_tab("/my-words/{talk}")
    expect hers.has_text(css("hgroup"), "Also heard: Wil.")
    expect hers.texts(css(".present .badge, .present li span"))
      == ["Permission given", "Mar 1, 2027: Stories, with Coordinator"]
  })
}
