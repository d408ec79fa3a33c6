// The example in README.md, press for press. If this has to change, so does that.
import test_tabs { BrowserTab, css, open_tab }
import server/scenarios { checkpoint, wait }
import ../account { mailed_code, sign_in_by_form }
import ../main { play }
import ../support/inbox { days_mailed }

with scenarios, test_tabs

fn press(tab: BrowserTab, labels: [Str]) {
  for label in labels { tab.click(label) }
}

test "a newcomer gets from a first sign-in to a withdrawal" {
  play(() => {
    (own, since) = (open_tab("/"), checkpoint())
    sign_in_by_form(own, "admin", "a-password")

    press(own, ["People", "Invite someone"])
    own.type("Their name", "Ada")
    own.type("Their own email", "ada@example.com")
    own.click("Send the invitation")
    adas = open_tab("/reset#{mailed_code("Ada", since)}", browser: "private")
    adas.type("Password", "river-cane-basket")
    press(adas, ["Set password", "Sign in with it"])
    sign_in_by_form(adas, "Ada", "river-cane-basket")

    press(own, ["Passages", "List a passage"])
    own.type("Title", "Corn")
    own.type(css("input[role=combobox]"), "Ada")
    press(own, [css("[role=option]"), "Add to the register"])
    expect own.is_visible("Not usable today")

    wait(5s)
    press(adas, ["Answer Corn", "1 year", "All year", "I give permission"])
    wait(5s)
    expect own.is_visible("Usable today")

    press(own, ["Lessons", "Plan a lesson"])
    own.type("Title", "Planting")
    own.type("Date", "2027-03-08")
    press(own, ["Add a passage", css("[role=option]"), "Save the lesson"])
    wait(5s)
    expect own.is_visible("Ready") and adas.is_visible("Mar 8, 2027: Planting, with Coordinator")

    press(adas, ["Change Corn", "Withdraw permission", "Don't use it"])
    wait(130s)
    expect own.texts(css(".verdict > *")) == ["Needs replacing", "Ada has said no."]
    expect days_mailed("admin", since) == [["March 8, 2027"]]
  })
}
