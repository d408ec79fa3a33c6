// The coordinator's overview, through the page. A scene starts on March 1, 2027.
import calls { Seen }
import test_tabs { css }
import server/scenarios
import ../account { signed_in }
import ../lessons { planned }
import ../main { play }
import ../passages { listed }
import ../people { invited }
import ../permissions { allow, question_for }
import ../support/samples { Program, program }

with scenarios, test_tabs

test "a new program is shown where to begin" {
  play(() => {
    tab = signed_in("admin").open_tab("/")
    expect tab.texts(css("h2"))
      == ["1. Invite people", "2. List the passages", "3. Speakers decide"]
  })
}

test "the overview counts and lists what needs attention" {
  play(() => {
    Program { tom, corn, beans, .. } = program()
    (admin, (wil, wil_id), (_, eva_id)) = (signed_in("admin"), invited("Wil"), invited("Eva"))
    allow(wil, listed(admin, "Hymn", [wil_id, eva_id]), "2027-03-20")
    marbles = listed(admin, "Marbles", [wil_id, eva_id])
    wil.send(Server.permissions.say_not_me(Seen.of(question_for(wil, marbles))))
    _ = listed(admin, "Onions", [wil_id])
    _ = planned(tom, "2027-04-01", [corn, beans], "Fine")
    _ = planned(tom, "2027-05-01", [corn, beans], "Too late")

    tab = admin.open_tab("/")
    expect tab.texts(css(".stats dd")) == ["2 of 6", "1", "2", "3"]
    expect tab.texts(css("h3")) == ["Too late"]
    expect tab.texts(css("[aria-label^=Listed] :is(a, small)")) == ["Marbles", "Wil"]
    expect tab.texts(css("[aria-label^=Ending] :is(a, small, .badge)"))
      == ["Hymn", "Wil", "Mar 20", "Corn", "Ada", "Apr 10"]
    expect tab.texts(css("[aria-label^=Waiting] :is(a, small)"))
      == ["Hymn", "Eva", "Marbles", "Eva", "Onions", "Wil"]
    expect tom.open_tab("/overview").count(css(".stats")) == 0
  })
}
