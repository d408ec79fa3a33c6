// The screens where a no is said or written down, when a passage has too many lessons to list.
import test_tabs { css }
import server/scenarios { TestClient, becomes_true, kill, start, wait }
import ../lessons { Plan, plan_for, planned }
import ../main { play }
import ../permissions { allow, question_for }
import ../state { Remarks, Title }
import ../support/samples { Outset, Term, outset, term }

with scenarios, test_tabs

fn plan_with_longest_title(teacher: TestClient, passage_id: Text, count: Int) {
  title = Title.of("🌽".repeat(200)) else never
  for _ in 0..count { _ = planned(teacher, "2027-09-01", [passage_id], title) }
}

// Tom also plans 160 lessons with Corn and the longest title, and then one for after Ada's end
// date.
fn crowded_term() -> Term {
  it = term()
  plan_with_longest_title(it.tom, it.corn, 160)
  _ = planned(it.tom, "2028-01-05", [it.corn], "Next year")
  it
}

test "a speaker is shown their short lists of lessons, and a long one when they ask" {
  play(() => {
    tab = crowded_term().ada.open_tab("/my-words")
    expect tab.texts(css("h2, h3, .long-list span, .dependent span")) == [
      "Coming renewals 1",
      "Corn",
      "162 coming lessons list it.",
      "Waiting for your answer 1",
      "Cane",
      "Mar 20, 2027: Baskets, with Tom",
    ]

    tab.click("Show the lessons")
    lines = tab.texts(css(".group-renewal .dependent span"))
    expect lines.size == 162
    expect [lines[0], lines[161]]
      == ["Mar 8, 2027: Planting, with Tom", "Jan 5, 2028: Next year, with Tom"]
  })
}

test "a speaker withdraws a passage whose lessons aren't listed" {
  play(() => {
    it = crowded_term()
    tab = it.ada.open_tab("/my-words/{it.corn}")
    expect tab.texts(css(".present .long-list span")) == ["162 coming lessons list it."]
    tab.click("Withdraw permission")
    tab.click("Don't use it")
    expect tab.is_visible("You've said no. Nobody may use it.")
  })
}

test "a review picks the lessons that won't be permitted out of a long list" {
  play(() => {
    it = crowded_term()
    allow(it.ada, it.corn, "2027-04-01")
    tab = it.ada.open_tab("/my-words/several/renew")
    tab.click("Tick all that are shown")
    tab.type("Last day that it may be used", "2027-12-31")
    tab.click("Review")
    tab.click("Show the lessons")
    expect tab.texts(css(".review .dependent span")) == ["Jan 5, 2028: Next year, with Tom"]
  })
}

test "a coordinator writes down a no for a passage whose lessons aren't listed, and then lists them" {
  play(() => {
    it = crowded_term()
    tab = it.admin.open_tab("/passages/{it.corn}")
    expect tab.texts(css(".listing :is(span, h3)")) == ["162 coming lessons list it."]
    tab.click("Record a withdrawal for Ada")
    tab.click("Withdraw it")
    expect tab.is_visible("Not usable today")
    tab.click("Show the lessons")
    titles = tab.texts(css(".listing .flagged h3"))
    expect titles.size == 162 and [titles[0], titles[161]] == ["Planting", "Next year"]
  })
}

test "a passage's screen lists a teacher's own few lessons, however many another has" {
  play(() => {
    it = crowded_term()
    for (day, title) in [("2027-05-01", "Hoeing"), ("2027-03-01", "Past"), ("2027-04-01", "Seed")] {
      _ = planned(it.una, day, [it.cane, it.corn], Title.of(title) else never)
    }

    wait(24h)
    expect it.una.open_tab("/passages/{it.corn}").texts(css(".listing :is(h2, h3)"))
      == ["Your coming lessons that list it", "Seed", "Hoeing"]
    expect it.admin.open_tab("/passages/{it.cane}").texts(css(".listing :is(h2, h3)"))
      == ["Coming lessons that list it", "Baskets", "Seed", "Hoeing"]
  })
}

test "a passage's screen lists 15 lessons with the longest notes, and its speaker's lists more" {
  play(() => {
    Outset { admin, ada, tom, corn, .. } = outset()
    notes = Remarks.of("🌽".repeat(2_000)) else never
    plan = Plan { ..plan_for("2027-09-01", [corn]), notes }
    listing = css(".listing :is(h3, .long-list > *)")
    for _ in 0..15 { _ = tom.send(Server.lessons.add(plan)) }
    expect admin.open_tab("/passages/{corn}").texts(listing) == List.filled(15, Text("Stories"))

    _ = tom.send(Server.lessons.add(plan))
    expect admin.open_tab("/passages/{corn}").texts(listing)
      == ["16 coming lessons list it.", "Show the lessons"]
    expect ada.open_tab("/my-words").texts(css(".dependent span, .long-list"))
      == List.filled(16, Text("Sep 1, 2027: Stories, with Tom"))
  })
}

test "a speaker's screen lists 150 lessons with the longest title, and no more" {
  play(() => {
    Outset { ada, tom, corn, .. } = outset()
    listing = css(".dependent span, .long-list > *")
    plan_with_longest_title(tom, corn, 150)
    expect ada.open_tab("/my-words").texts(listing)
      == List.filled(150, Text("Sep 1, 2027: {"🌽".repeat(200)}, with Tom"))

    plan_with_longest_title(tom, corn, 1)
    expect ada.open_tab("/my-words").texts(listing)
      == ["151 coming lessons list it.", "Show the lessons"]
  })
}

const not_shown = "The lessons couldn't be shown. There may be too many."

test "if a long list can't be fetched, its screen says so, and the speaker can still withdraw" {
  play(() => {
    Outset { ada, tom, corn, .. } = outset()
    plan_with_longest_title(tom, corn, 151)
    tab = ada.open_tab("/my-words/{corn}")
    kill()
    tab.click(css(".present button", text: "Show the lessons"))
    expect becomes_true(1m, () => tab.is_visible(not_shown))
    expect tab.is_visible("Withdraw permission")

    start([])
    for label in ["Withdraw permission", "Don't use it"] { tab.click(label) }
    expect becomes_true(1m, () => tab.is_visible("You've said no. Nobody may use it."))
    expect question_for(ada, corn).answer == :withdrawn
  })
}

test "a passage's screen says so too, and a no can still be written down there" {
  play(() => {
    Outset { admin, ada, tom, corn, .. } = outset()
    plan_with_longest_title(tom, corn, 151)
    tab = admin.open_tab("/passages/{corn}")
    kill()
    tab.click("Show the lessons")
    expect becomes_true(1m, () => tab.is_visible(not_shown))
    expect tab.texts(css(".listing > *")) == ["Coming lessons that list it", not_shown]

    start([])
    for label in ["Record a withdrawal for Ada", "Withdraw it"] { tab.click(label) }
    expect becomes_true(1m, () => tab.is_visible("Not usable today"))
    expect question_for(ada, corn).answer == :withdrawn
  })
}
