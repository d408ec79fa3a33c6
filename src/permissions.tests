import calls { Edit, ExportCall }
import tasks
import server/scenarios { TestClient, anonymous, kill, start, wait }
import ../share/permission { Months, all_year, date, terms, winter }
import ./account { signed_in }
import ./lessons { planned }
import ./main { play }
import ./passages { details, listed }
import ./people { invited }
import ./support/samples { Outset, ada_and_her_story, outset, term }

with scenarios

// ## Helpers
// A scene starts on March 1, 2027.

pub fn question_for(speaker: TestClient, id: Str) -> Question {
  speaker.send(Server.permissions.one(id)).passage.question
}

pub fn granting(seen: Question, until: Str, months: Months = all_year) -> ExportCall<()> {
  Server.permissions.grant(Seen.of(seen), terms(until, months))
}

pub fn allow(speaker: TestClient, id: Str, until: Str, months: Months = all_year) {
  speaker.send(granting(question_for(speaker, id), until, months))
}

fn has_renewal_coming(speaker: TestClient, id: Str) -> Bool {
  speaker.send(Server.permissions.one(id)).passage.has_renewal_coming
}

// ## Tests

test "a speaker grants, renews and withdraws, and it lasts through a restart" {
  play(() => {
    (ada, fire) = ada_and_her_story()
    expect question_for(ada, fire).answer == :silent
    allow(ada, fire, "2027-12-31", winter)
    allow(ada, fire, "2028-12-31", winter)
    expect question_for(ada, fire).answer == :granted(terms("2028-12-31", winter))
    ada.send(Server.permissions.withdraw(fire))
    kill()
    start([])
    expect question_for(ada, fire).answer == :withdrawn
  })
}

test "nobody can answer for a passage that they aren't heard in, even a coordinator" {
  play(() => {
    (ada, fire) = ada_and_her_story()
    seen = question_for(ada, fire)
    for other in [invited("Wil").0, invited("Tom", :teacher).0, signed_in("admin")] {
      expect other.send(granting(seen, "2027-12-31")) fails e and e.kind is :not_found
      expect other.send(Server.permissions.withdraw(fire)) fails e and e.kind is :not_found
      expect other.send(Server.permissions.say_not_me(Seen.of(seen))) fails e
        and e.kind is :not_found
      expect other.send(Server.permissions.mine()).passages.is_empty()
    }

    expect anonymous().send(granting(seen, "2027-12-31")) fails e and e.kind is :signed_out
    expect question_for(ada, fire) == seen
  })
}

test "a permission has to cover a day that's still to come" {
  play(() => {
    (ada, fire) = ada_and_her_story()
    expect allow(ada, fire, "2027-02-28") fails e and e.message.starts_with("That day has passed.")
    expect allow(ada, fire, "2027-10-31", winter) fails e and e.message.contains("would end before")
    allow(ada, fire, "2027-03-01")
  })
}

test "a late grant can't undo a withdrawal, even a second one" {
  play(() => {
    (ada, fire) = ada_and_her_story()
    for _ in 0..2 {
      old_screen = question_for(ada, fire)
      ada.send(Server.permissions.withdraw(fire))
      expect ada.send(granting(old_screen, "2027-12-31")) fails e and e.code == "changed_elsewhere"
      expect ada.send(Server.permissions.say_not_me(Seen.of(old_screen))) fails e
        and e.code == "changed_elsewhere"
      expect question_for(ada, fire).answer == :withdrawn
    }
  })
}

type Withdrawal = own | everything | by_coordinator | account_closed

// The passage shows the same answer before and after, so only its revision can tell them apart.
test "a late grant can't undo a withdrawal of any kind, even if the screen showed one already" {
  kind = each(Withdrawal.own, :everything, :by_coordinator, :account_closed)
  play(() => {
    (admin, (ada, ada_id)) = (signed_in("admin"), invited("Ada"))
    fire = listed(admin, "First Fire", [ada_id])
    ada.send(Server.permissions.withdraw(fire))
    old_screen = question_for(ada, fire)
    allow(ada, fire, "2027-12-31")
    match kind {
      :own => ada.send(Server.permissions.withdraw(fire))
      :everything => ada.send(Server.permissions.withdraw_all())
      :by_coordinator => admin.send(Server.passages.withdraw_for(fire, ada_id))
      :account_closed => for is_closed in [true, false] {
        admin.send(Server.people.set_disabled(ada_id, is_closed))
      }
    }

    back = signed_in("Ada")
    expect back.send(granting(old_screen, "2027-12-31")) fails e and e.code == "changed_elsewhere"
    expect question_for(back, fire).answer == :withdrawn
    allow(back, fire, "2027-12-31")
  })
}

test "a late grant can't undo a withdrawal that found no permission to end" {
  kind = each(Withdrawal.everything, :by_coordinator)
  play(() => {
    (admin, (ada, ada_id)) = (signed_in("admin"), invited("Ada"))
    fire = listed(admin, "First Fire", [ada_id])
    ada.send(Server.permissions.say_not_me(Seen.of(question_for(ada, fire))))
    on_its_way = granting(question_for(ada, fire), "2027-12-31")
    if kind is :everything {
      ada.send(Server.permissions.withdraw_all())
    } else {
      admin.send(Server.passages.withdraw_for(fire, ada_id))
    }

    expect ada.send(on_its_way) fails e and e.code == "changed_elsewhere"
    expect question_for(ada, fire).answer == if kind is :everything { :not_me } else { :withdrawn }
    allow(ada, fire, "2027-12-31")
  })
}

test "if a renewal and a withdrawal race, the withdrawal holds" {
  is_everything = each(false, true)
  play(() => {
    (ada, fire) = ada_and_her_story()
    allow(ada, fire, "2027-12-31")
    withdrawal = if is_everything {
      Server.permissions.withdraw_all()
    } else {
      Server.permissions.withdraw(fire)
    }

    both = [granting(question_for(ada, fire), "2028-12-31"), withdrawal]
    simulate(only: [], () => { _ = tasks.map_index(2, i => ada.post_call(both[i])) })
    expect question_for(ada, fire).answer == :withdrawn
  })
}

test "withdrawing everything answers for all of one speaker's passages, and nobody else's" {
  play(() => {
    (admin, (ada, ada_id), (wil, wil_id)) = (signed_in("admin"), invited("Ada"), invited("Wil"))
    [fire, _, beans] =
      ["Fire", "Corn", "Beans"].map(title => listed(admin, title, [ada_id, wil_id])) else never
    for speaker in [copy ada, copy wil] { allow(speaker, fire, "2027-12-31") }
    ada.send(Server.permissions.say_not_me(Seen.of(question_for(ada, beans))))
    ada.send(Server.permissions.withdraw_all())
    answers = ada.send(Server.permissions.mine()).passages.map(it => it.question.answer)
    expect answers == [:withdrawn, :withdrawn, :not_me]
    expect question_for(wil, fire).answer.permits(date("2027-12-31"))
  })
}

test "closing a speaker's account withdraws their permissions, and reopening doesn't restore them" {
  play(() => {
    (admin, (ada, ada_id), (wil, wil_id)) = (signed_in("admin"), invited("Ada"), invited("Wil"))
    (fire, corn) = (listed(admin, "Fire", [ada_id, wil_id]), listed(admin, "Corn", [ada_id]))
    for speaker in [ada, copy wil] { allow(speaker, fire, "2027-12-31") }
    for is_closed in [true, false] { admin.send(Server.people.set_disabled(ada_id, is_closed)) }
    expect question_for(signed_in("Ada"), fire).answer == :withdrawn
    expect question_for(signed_in("Ada"), corn).answer == :silent
    expect question_for(wil, fire).answer is :granted(_)
  })
}

// Closing the account has no answer to withdraw yet, so the grant's screen is still up to date.
test "if a first grant races with the closing of its account, no permission is left" {
  play(() => {
    (admin, (ada, ada_id)) = (signed_in("admin"), invited("Ada"))
    fire = listed(admin, "First Fire", [ada_id])
    grant = granting(question_for(ada, fire), "2027-12-31")
    statuses = simulate(only: [], () => tasks.map_index(2, i => {
      if i == 0 { return ada.post_call(grant).status() }
      admin.post_call(Server.people.set_disabled(ada_id, true)).status()
    }))

    answer = copy admin.send(Server.passages.one(fire)).passage.voices[0].answer
    expect (statuses, answer) is ([200, 200], :withdrawn) | ([401, 200], :silent)
  })
}

test "if a withdrawal races with its speaker's being taken off, just one is accepted" {
  play(() => {
    (admin, (ada, ada_id), (_, wil_id)) = (signed_in("admin"), invited("Ada"), invited("Wil"))
    fire = listed(admin, "Fire", [ada_id, wil_id])
    change = Edit.of(details("Fire", [ada_id, wil_id]), details("Fire", [wil_id]))
    accepted = simulate(only: [], () => tasks.map_index(2, i => {
      if i == 0 {
        return ada.post_call(Server.permissions.withdraw(fire)).status() == 200
      }

      admin.post_call(Server.passages.update(fire, change)).status() == 200
    }))

    answers = admin.send(Server.passages.one(fire)).passage.voices.map(it => it.answer)
    expect (accepted, answers) is ([true, false], [:withdrawn, :silent])
      | ([false, true], [:silent])
  })
}

test "only its speaker is sent the lessons that list a passage" {
  play(() => {
    it = term()
    expect it.ada.send(Server.permissions.lessons_of(it.corn)).map(lesson => lesson.title)
      == ["Planting"]
    for other in [copy it.tom, copy it.admin] {
      expect other.send(Server.permissions.lessons_of(it.corn)) fails e and e.kind is :not_found
    }
  })
}

test "a lesson after a permission's end brings up its renewal, unless its month is left out" {
  (day, is_coming) = each(("2027-12-31", false), ("2028-01-01", true), ("2028-05-01", false))
  play(() => {
    it = term()
    _ = planned(it.tom, day, [it.cane])
    allow(it.ada, it.cane, "2027-12-31", winter)
    expect has_renewal_coming(it.ada, it.cane) == is_coming
  })
}

test "a renewal is coming from 60 days before the end, or after it if a lesson waits, but not for a no" {
  play(() => {
    Outset { ada, tom, corn, .. } = outset()
    for (until, is_coming) in [("2027-05-01", false), ("2027-04-30", true), ("2027-03-01", true)] {
      allow(ada, corn, until)
      expect has_renewal_coming(ada, corn) == is_coming
    }

    wait(24h)
    expect not has_renewal_coming(ada, corn)
    _ = planned(tom, "2027-12-02", [corn])
    expect has_renewal_coming(ada, corn)
    ada.send(Server.permissions.withdraw(corn))
    expect not has_renewal_coming(ada, corn)
  })
}
