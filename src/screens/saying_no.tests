// The ways in which a speaker's no reaches the register, and what it then stops. A scene starts on
// March 1, 2027.
import test_tabs { css }
import server/scenarios { checkpoint, wait }
import ../lessons { planned }
import ../main { play }
import ../passages { change_passage, delete_passage, details }
import ../permissions { allow, granting, question_for }
import ./sample { Duet, duet }

with scenarios, test_tabs

test "a no that's written down for someone who hasn't answered holds as their own would" {
  play(() => {
    Duet { admin, ada, wil, tom, ada_id, wil_id, fire } = duet()
    _ = planned(tom, "2027-04-01", [fire])
    (old_screen, since) = (question_for(wil, fire), checkpoint())
    for other in [copy tom, ada] {
      expect other.send(Server.passages.withdraw_for(fire, wil_id)) fails e and e.kind is :forbidden
    }

    tab = admin.open_tab("/passages/{fire}")
    tab.click("Write down a no for Wil")
    expect tab.has_text(css("dialog"), "Wil then can't be taken off this passage")
    tab.click("Write it down")
    wait(5m)
    expect wil.open_tab("/").texts(css("h2, h3")) == ["Not in use 1", "The First Fire"]
    expect planned(tom, "2027-04-02", [fire]) fails e and e.field == "passage_ids"
    expect change_passage(admin, fire, details("The First Fire", [ada_id])) fails e
      and e.message.starts_with("Wil has answered")
    expect delete_passage(admin, fire) fails e and e.message.starts_with("A speaker has answered")
    expect wil.send(granting(old_screen, "2030-12-31")) fails e and e.code == "changed_elsewhere"

    // Writing it down again only stops a grant that's on its way.
    on_its_way = granting(question_for(wil, fire), "2030-12-31")
    tab.click("Write down a no for Wil")
    tab.click("Write it down")
    wait(5m)
    expect wil.send(on_its_way) fails e and e.code == "changed_elsewhere"
    expect since.outgoing_calls("MAIL tom@example.com").size == 1
    expect wil.open_tab("/my-words/{fire}").texts(css(".history span")) == [
      "Coordinator wrote down a no on Wil's behalf.",
      "Coordinator noted that Wil is heard in it.",
    ]

    allow(wil, fire, "2030-12-31")
    expect tom.open_tab("/passages/{fire}").is_visible("Usable today")
  })
}
