import test_tabs { open_tab }
import server/scenarios { anonymous, checkpoint, wait }
import ./account { mailed_code, sign_in_by_form, signed_in }
import ./main { play }
import ./people { id_of, invited }

test "a mailed link replaces a forgotten password, and works once" with scenarios, test_tabs {
  play(() => {
    ((old_session, _), tab, since) = (invited("ann", :teacher), open_tab("/"), checkpoint())
    tab.click("Forgot your password?")
    tab.type("Email", "ann@example.com")
    tab.click("Send a link")
    code = mailed_code("ann", since)

    tab.visit("/reset#{code}")
    tab.type("Password", "another-password")
    tab.click("Set password")
    tab.click("Sign in with it")
    sign_in_by_form(tab, "ann", "another-password")
    expect tab.is_visible("Your account")
    expect old_session.send(Server.account.me()) fails e and e.kind is :signed_out
    expect anonymous().send(Server.reset.set_password(code, "a-third-password")) fails _
  })
}

type Ending = canceled | closed | expired | damaged

// The request search can't make a link, so it never gets this far.
test "an invitation's link sets no password once it has ended, or if it's damaged" with scenarios {
  ending = each(Ending.canceled, :closed, :expired, :damaged)
  play(() => {
    (admin, since) = (signed_in("admin"), checkpoint())
    admin.send(Server.people.invite("Ada", "ada@example.com", :speaker))
    var code = mailed_code("ada", since)
    match ending {
      :canceled => admin.send(Server.people.cancel_invitation(id_of(admin, "ada")))
      :closed => admin.send(Server.people.set_disabled(id_of(admin, "ada"), true))
      :expired => wait(24h * 7 + 1m)
      :damaged => code += "0"
    }

    expect anonymous().send(Server.reset.set_password(code, "a-password")) fails e
      and e.kind is :invalid
  })
}
