import tasks
import test_tabs { css }
import server/scenarios {
  Checkpoint, TestClient, anonymous, becomes_true, checkpoint, kill, set_peer, start, wait,
}
import ./account { mailed_code, signed_in }
import ./main { play }
import ./passages { listed }
import ./people
import ./reset
import ./roles { Role }

// Returns someone whom the coordinator has invited, and their account's id.
pub fn invited(name: Str, role: Role = :speaker) -> (TestClient, Text) {
  (admin, since) = (signed_in("admin"), checkpoint())
  admin.send(Server.people.invite(name, "{name.lower_ascii()}@example.com", role))
  anonymous().send(Server.reset.set_password(mailed_code(name, since), "a-password"))
  (signed_in(name), id_of(admin, name))
}

pub fn id_of(staff: TestClient, name: Str) -> Text {
  everyone = staff.send(Server.people.list())
  copy (everyone.first_where(it => it.email == "{name.lower_ascii()}@example.com")
    else panic("not listed")).id
}

test "a coordinator invites another, demotes them, and disables them" with scenarios, test_tabs {
  play(() => {
    (office, since) = (signed_in("admin").open_tab("/"), checkpoint())
    office.click("People")
    office.click("Invite someone")
    office.type("Their name", "ann")
    office.type("Their own email", "ann@example.com")
    office.click(css("input[value=coordinator]"))
    office.click("Send the invitation")
    expect office.texts(css("tbody strong, tbody .badge")) == ["ann", "Invited", "Coordinator"]
    anonymous().send(Server.reset.set_password(mailed_code("ann", since), "a-password"))

    ann = signed_in("ann")
    expect ann.send(Server.people.list()).size == 2
    wait(1s)
    office.click("Change ann")
    office.click("Make a speaker")
    expect ann.send(Server.people.list()) fails e and e.kind is :forbidden
    office.click("Change ann")
    office.click("Close account")
    office.click("Close the account")
    expect ann.send(Server.people.list()) fails e and e.kind is :signed_out
  })
}

test "a coordinator can disable another, even the first, but not themselves" with scenarios {
  play(() => {
    ((ann, ann_id), first) = (invited("ann", :coordinator), signed_in("admin"))
    ann.send(Server.people.set_disabled(id_of(ann, "admin"), true))
    expect first.send(Server.people.list()) fails e and e.kind is :signed_out
    expect ann.send(Server.people.set_disabled(ann_id, true)) fails e and e.kind is :forbidden
  })
}

test "if two coordinators remove each other at once, one is left" with scenarios {
  is_closing = each(false, true)
  play(() => {
    (first, (ann, ann_id)) = (signed_in("admin"), invited("ann", :coordinator))
    (both, others) = ([copy first, ann], [ann_id, id_of(first, "admin")])
    _ = simulate(only: [], () => tasks.map_index(2, i => {
      if is_closing {
        return both[i].post_call(Server.people.set_disabled(others[i], true))
      }

      both[i].post_call(Server.people.set_role(others[i], :speaker))
    }))

    expect both.count(it => it.post_call(Server.people.list()).status() == 200) == 1
  })
}

test "inviting a second person at a shared address doesn't give them the first one's say"
    with scenarios {
  play(() => {
    (admin, since) = (signed_in("admin"), checkpoint())
    admin.send(Server.people.invite("Ada", "home@example.com", :speaker))
    code = mailed_code("home", since)
    fire = listed(admin, "First Fire", [id_of(admin, "home")])
    expect admin.send(Server.people.invite("Wil", "home@example.com", :speaker)) fails e
      and e.field == "email"
      and e.message.starts_with("Ada has already been invited at that address.")
    expect admin.send(Server.passages.one(fire)).passage.voices.map(it => it.name) == ["Ada"]
    expect anonymous().send(Server.reset.set_password(code, "a-password")) succeeds
  })
}

test "a new link from an old screen doesn't bring back a role or a canceled invitation"
    with scenarios, test_tabs {
  is_canceled = each(false, true)
  play(() => {
    admin = signed_in("admin")
    admin.send(Server.people.invite("Cy", "cy@example.com", :coordinator))
    (id, office) = (id_of(admin, "cy"), admin.open_tab("/people"))
    office.click("Change Cy")
    office.set_network(:late_request(5s))
    office.click("Send a new link")
    admin.send(
      if is_canceled {
        Server.people.cancel_invitation(id)
      } else {
        Server.people.set_role(id, :speaker)
      }
    )

    before = admin.send(Server.people.list())
    wait(20s)
    expect admin.send(Server.people.list()) == before
  })
}

test "an invitation never changes anyone who is already in the program" with scenarios {
  (name, role) = (each("Ada", "Wil"), each(Role.speaker, Role.coordinator))
  play(() => {
    (admin, _, (_, closed_id)) = (signed_in("admin"), invited("joined"), invited("closed"))
    admin.send(Server.people.set_disabled(closed_id, true))
    admin.send(Server.people.invite("Ada", "waiting@example.com", :speaker))
    everyone = admin.send(Server.people.list())
    for person in everyone {
      for email in [copy person.email, person.email.upper_ascii(), " {person.email} "] {
        expect admin.post_call(Server.people.invite(name, email, role)).status() is 400 | 409
        expect admin.send(Server.people.list()) == everyone
      }
    }
  })
}

test "a new link replaces the old one, until its invitation is accepted" with scenarios, test_tabs {
  play(() => {
    (admin, at_first) = (signed_in("admin"), checkpoint())
    admin.send(Server.people.invite("Cy", "cy@example.com", :teacher))
    (old_code, office, since) =
      (mailed_code("cy", at_first), admin.open_tab("/people"), checkpoint())
    office.click("Change Cy")
    office.click("Send a new link")
    code = mailed_code("cy", since)
    expect anonymous().send(Server.reset.set_password(old_code, "a-password")) fails _
    anonymous().send(Server.reset.set_password(code, "a-password"))
    expect signed_in("cy").send(Server.account.me()).teaches
    expect admin.send(Server.people.invite_again(id_of(admin, "cy"))) fails e and e.kind is :invalid
  })
}

test "an invitation whose reply is lost isn't refused as a second one" with scenarios, test_tabs {
  play(() => {
    office = signed_in("admin").open_tab("/people")
    office.click("Invite someone")
    office.type("Their name", "Cy")
    office.type("Their own email", "cy@example.com")
    office.set_network(:lost_reply(1))
    office.click("Send the invitation")
    expect becomes_true(
      45s,
      () => office.is_visible("An invitation is on its way to cy@example.com."),
    )
  })
}

test "closing an account that was invited at the wrong address ends its link, and leaves its no"
    with scenarios, test_tabs {
  play(() => {
    (admin, at_first) = (signed_in("admin"), checkpoint())
    admin.send(Server.people.invite("Wil", "wli@example.com", :speaker))
    (first_code, wil_id) = (mailed_code("wli", at_first), id_of(admin, "wli"))
    fire = listed(admin, "Fire", [wil_id])
    admin.send(Server.passages.withdraw_for(fire, wil_id))

    (office, since) = (admin.open_tab("/people"), checkpoint())
    office.click("Change Wil")
    office.click("Close account")
    office.click("Close the account")
    expect office.texts(css("tbody .badge")) == ["Closed"]
    expect anonymous().send(Server.reset.set_password(first_code, "a-password")) fails e
      and e.kind is :invalid | :forbidden
    office.visit("/reset")  // A screen that follows changes is slow to sit through the hours.
    wait(1h)
    anonymous().send(Server.reset.send_link("wli@example.com"))
    wait(1h)
    office.visit("/people")
    expect since.outgoing_calls("MAIL").is_empty()
    expect admin.send(Server.passages.one(fire)).passage.voices.map(it => it.answer) == [:withdrawn]

    office.click("Change Wil")
    office.click("Reopen account")
    expect office.texts(css("tbody .badge")) == ["Invited"]
    expect anonymous().send(Server.reset.set_password(first_code, "a-password")) fails e
      and e.kind is :invalid | :forbidden
    office.click("Change Wil")
    office.click("Send a new link")
    anonymous().send(Server.reset.set_password(mailed_code("wli", since), "a-password"))
    expect signed_in("wli").send(Server.account.me()).name == "Wil"
  })
}

type Turn = close | reopen | new_link | ask_for_reset | relay_down | relay_up | crash | pause
type Turns = List<Turn> where it.size <= 10

// Whatever came before, People can close an invited account. From then on no link that was mailed
// earlier works, and no other is mailed until a coordinator has reopened it and sent one.
fn check_invitation(turns: [Turn]) {
  play(() => {
    (admin, at_first) = (signed_in("admin"), checkpoint())
    admin.send(Server.people.invite("Wil", "wli@example.com", :speaker))
    _ = mailed_code("wli", at_first)
    id = id_of(admin, "wli")
    var is_closed = false, is_link_due = true, ended = List<Text>()
    for turn in turns + [Turn.close, :relay_up, :pause, :reopen, :ask_for_reset, :pause] {
      match turn {
        :close => if not is_closed {
          office = admin.open_tab("/people")
          for button in ["Change Wil", "Close account", "Close the account"] {
            office.click(button)
          }

          office.close()
          (is_closed, is_link_due, ended) = (true, false, mailed_codes(at_first))
        }
        :reopen => {
          admin.send(Server.people.set_disabled(id, false))
          is_closed = false
        }
        :new_link => {
          expect (admin.post_call(Server.people.invite_again(id)).status() == 200) == not is_closed
          is_link_due = not is_closed
        }
        :ask_for_reset => anonymous().send(Server.reset.send_link("wli@example.com"))
        :relay_down => set_peer("smtp", :down)
        :relay_up => set_peer("smtp", :ok)
        :crash => {
          kill()
          start([])
        }
        :pause => wait(2h)
      }

      wait(1s)
      expect is_link_due or mailed_codes(at_first) == ended
      for code in ended {
        expect anonymous().send(Server.reset.set_password(code, "a-password")) fails e
          and e.code == "bad-link"
      }
    }
  })
}

fn mailed_codes(since: Checkpoint) -> List<Text> {
  since.outgoing_calls("MAIL wli@example.com").map(mail => {
    Text(mail.body.lines()[0].cut('#').1 else panic("it starts with a link"))
  })
}

test "closing an invited account ends every link, whatever else happens" (turns: Turns)
    with scenarios, test_tabs {
  set_time_limit(3m)
  check_invitation(turns)
}

test "a link that's still waiting for the relay when an account is closed is never mailed"
    with scenarios, test_tabs {
  check_invitation([
    :relay_down,
    :pause,
    each(Turn.new_link, :ask_for_reset),
    :close,
    :reopen,
    :relay_up,
    :pause,
  ])
}

test "if a link is used just as its account is closed, whoever used it is shut out" with scenarios {
  play(() => {
    (admin, since) = (signed_in("admin"), checkpoint())
    admin.send(Server.people.invite("Wil", "wli@example.com", :speaker))
    (code, id) = (mailed_code("wli", since), id_of(admin, "wli"))
    statuses = simulate(only: [], () => tasks.map_index(2, i => {
      if i == 0 {
        return admin.post_call(Server.people.set_disabled(id, true)).status()
      }

      anonymous().post_call(Server.reset.set_password(code, "a-password")).status()
    }))

    expect statuses[0] == 200
    expect anonymous().send(Server.account.sign_in("wli@example.com", "a-password")) fails _
    expect anonymous().send(Server.reset.set_password(code, "a-password")) fails _
  })
}
