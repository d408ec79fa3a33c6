// The screens where a no is said or written down, when a passage has too many lessons to list.
import test_tabs { css }
import server/scenarios { wait }
import ../lessons { planned }
import ../main { play }
import ../permissions { allow }
import ../state
import ../support/samples { Term, term }

with scenarios, test_tabs

// Tom also plans 160 lessons with Corn and the longest title, and then one for after Ada's end
// date.
fn crowded_term() -> Term {
  (it, title) = (term(), state.Title.of("🌽".repeat(200)) else never)
  for _ in 0..160 { _ = planned(it.tom, "2027-09-01", [it.corn], title) }
  _ = planned(it.tom, "2028-01-05", [it.corn], "Next year")
  it
}

test "a speaker is shown their short lists of lessons, and a long one when they ask" {
  play(() => {
    tab = crowded_term().ada.open_tab("/my-words")
    expect tab.texts(css("h2, h3, .long-list span, .dependent span")) == [
      "Coming renewals 1",
      "Corn",
      "162 coming lessons list it.",
      "Waiting for your answer 1",
      "Cane",
      "Mar 20, 2027: Baskets, with Tom",
    ]

    tab.click("Show the lessons")
    lines = tab.texts(css(".group-renewal .dependent span"))
    expect lines.size == 162
    expect [lines[0], lines[161]]
      == ["Mar 8, 2027: Planting, with Tom", "Jan 5, 2028: Next year, with Tom"]
  })
}

test "a speaker withdraws a passage whose lessons aren't listed" {
  play(() => {
    it = crowded_term()
    tab = it.ada.open_tab("/my-words/{it.corn}")
    expect tab.texts(css(".present .long-list span")) == ["162 coming lessons list it."]
    tab.click("Withdraw permission")
    tab.click("Don't use it")
    expect tab.is_visible("You've said no. Nobody may use it.")
  })
}

test "a review picks the lessons that won't be permitted out of a long list" {
  play(() => {
    it = crowded_term()
    allow(it.ada, it.corn, "2027-04-01")
    tab = it.ada.open_tab("/my-words/several/renew")
    tab.click("Tick all that are shown")
    tab.type("Last day that it may be used", "2027-12-31")
    tab.click("Review")
    tab.click("Show the lessons")
    expect tab.texts(css(".review .dependent span")) == ["Jan 5, 2028: Next year, with Tom"]
  })
}

test "a coordinator writes down a no for a passage whose lessons aren't listed, and then lists them" {
  play(() => {
    it = crowded_term()
    tab = it.admin.open_tab("/passages/{it.corn}")
    expect tab.texts(css(".listing :is(span, h3)")) == ["162 coming lessons list it."]
    tab.click("Record a withdrawal for Ada")
    tab.click("Withdraw it")
    expect tab.is_visible("Not usable today")
    tab.click("Show the lessons")
    titles = tab.texts(css(".listing .flagged h3"))
    expect titles.size == 162 and [titles[0], titles[161]] == ["Planting", "Next year"]
  })
}

test "a passage's screen lists a teacher's own few lessons, however many another has" {
  play(() => {
    it = crowded_term()
    for (day, title) in [("2027-05-01", "Hoeing"), ("2027-03-01", "Past"), ("2027-04-01", "Seed")] {
      _ = planned(it.una, day, [it.cane, it.corn], state.Title.of(title) else never)
    }

    wait(24h)
    expect it.una.open_tab("/passages/{it.corn}").texts(css(".listing :is(h2, h3)"))
      == ["Your coming lessons that list it", "Seed", "Hoeing"]
    expect it.admin.open_tab("/passages/{it.cane}").texts(css(".listing :is(h2, h3)"))
      == ["Coming lessons that list it", "Baskets", "Seed", "Hoeing"]
  })
}
