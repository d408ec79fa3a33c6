import calls { Seen }
import server/access_test { Customer }
import server/request_search
import server/scenarios { TestClient, anonymous, wait }
import server/two_worlds
import ./account { signed_in }
import ./lessons { Plan, changing, plan_for, planned }
import ./main { play }
import ./passages { change_passage, delete_passage, details, listed }
import ./permissions { allow, granting, question_for }
import ./people { id_of, invited }
import ./several { renewal, saying_no, seeing }
import ./handover
import ./support/samples { ada_and_her_story }

// The searches below can't make up a screen that's up to date, so this shows them some.
fn answer_each_way(speaker: TestClient, id: Str) {
  _ = speaker.send(saying_no([id]))
  allow(speaker, id, "2027-12-30")
  _ = speaker.send(
    Server.several.say_yes(seeing([question_for(speaker, id)]), renewal("2027-12-31"))
  )
}

// This fails if a speaker can see or change what's another's, or use what's only for teachers and
// coordinators. It finds each export by itself.
test "each route keeps speakers apart" with scenarios {
  set_time_limit(5m)
  access_test.run(play, set_up_users, [:shared("/_calls/reset/*")])
}

// This sends generated requests, moves the clock and restarts the server. It fails on a 500, which
// would mean that a mutation lacks a refusal that someone could understand.
test "no request breaks a rule" (seed: request_search.Seed) with scenarios {
  set_time_limit(5m)
  request_search.run(play, seed, set_up_users)
}

// This plays a scene twice, changing only a secret, and fails if any route then sends an outsider
// something different.
test "only a coordinator can tell what someone's email address is" with scenarios {
  set_time_limit(5m)
  two_worlds.run(play, worlds => {
    (admin, (tom, tom_id)) = (signed_in("admin"), invited("Tom", :teacher))
    fire = listed(admin, "First Fire", [tom_id])
    _ = worlds.secretly_either(
      owner: admin,
      outsiders: [copy tom, anonymous()],
      () => admin.post_call(Server.people.invite("Ada", "ada@example.com", :speaker)),
      () => admin.post_call(Server.people.invite("Ada", "amy@example.com", :speaker)),
    )
    answer_each_way(tom, fire)
  })
}

// What a teacher may use follows `except`, so that a route that's added later is refused too.
const not_for_teachers = "/_calls/handover/* /_calls/people/* /_calls/passages/* except /_calls/passages/list /_calls/passages/one"

// This is called for each of two speakers, on one server.
fn set_up_users(name: Str) -> Customer {
  ((speaker, speaker_id), admin) = (invited(name), signed_in("admin"))
  (signed_out, _) = invited("old-{name}")
  expect signed_out.post("/_calls/sign_out", "").status() == 204
  ((teacher, teacher_id), (leaver, leaver_id)) =
    (invited("teacher-{name}", :teacher), invited("left-{name}", :coordinator))
  story = listed(admin, "The story of {name}", [speaker_id, leaver_id])
  answer_each_way(speaker, story)

  // These give the search an example of each request that it doesn't find by itself.
  mistake = listed(admin, "Not by {name}", [speaker_id])
  speaker.send(Server.permissions.say_not_me(Seen.of(question_for(speaker, mistake))))
  change_passage(admin, mistake, details("Never by {name}", [speaker_id]))
  delete_passage(admin, mistake)
  admin.send(Server.people.invite("new-{name}", "new-{name}@example.com", :speaker))
  newcomer_id = id_of(admin, "new-{name}")
  admin.send(Server.people.set_role(newcomer_id, :teacher))

  left_behind = planned(leaver, "2027-04-07", [story], "A lesson left for {name}")
  _ = admin.send(Server.handover.confirm(leaver_id, teacher_id, [left_behind]))

  lesson = planned(teacher, "2027-04-06", [story], "A lesson for {name}")
  _ = teacher.send(
    changing(teacher, lesson, plan_for("2027-04-05", [story], "A lesson for {name}"))
  )
  Customer {
    people: [speaker],
    staff: [copy admin, copy teacher],  // They serve every speaker.
    staff_only: [
      "/_calls/people/*", "/_calls/passages/*", "/_calls/lessons/*", "/_calls/handover/*",
    ],
    refused: [(signed_out, "/_calls/account/me"), (teacher, not_for_teachers)],
    leavers: [(leaver, admin.new_call(Server.people.set_disabled(leaver_id, true)))],
  }
}

test "a speaker can't tell what a teacher's notes say, or what another speaker has answered"
    with scenarios {
  set_time_limit(5m)
  two_worlds.run(play, worlds => {
    (admin, (tom, _)) = (signed_in("admin"), invited("Tom", :teacher))
    ((ada, ada_id), (wil, wil_id)) = (invited("Ada"), invited("Wil"))
    fire = listed(admin, "First Fire", [ada_id, wil_id])
    with_notes = Plan { ..plan_for("2027-04-05", [fire]), notes: "Go slowly." }
    _ = worlds.secretly_either(
      owner: tom,
      outsiders: [copy wil, anonymous()],
      () => {
        allow(ada, fire, "2027-12-31")
        tom.post_call(Server.lessons.add(with_notes))
      },
      () => {
        allow(ada, fire, "2027-03-31")
        tom.post_call(Server.lessons.add(plan_for("2027-04-05", [fire])))
      },
    )
    answer_each_way(wil, fire)
  })
}

// Una is a teacher too, and sees the same passage, but she isn't heard in it.
test "a teacher can't tell that another teacher has a lesson" with scenarios {
  set_time_limit(5m)
  has_passed = each(false, true)
  two_worlds.run(play, worlds => {
    ((_, fire), (tom, _), (una, una_id)) =
      (ada_and_her_story(), invited("Tom", :teacher), invited("Una", :teacher))
    _ = worlds.secretly(
      owner: tom,
      outsiders: [copy una, anonymous()],
      () => tom.post_call(Server.lessons.add(plan_for("2027-03-01", [fire], "Tom's own"))),
    )
    _ = planned(una, "2027-03-01", [fire])
    answer_each_way(una, listed(signed_in("admin"), "Una's song", [una_id]))
    if has_passed { wait(24h) }
  })
}

test "a teacher who is heard in a lesson can't tell what its notes or other passages are"
    with scenarios {
  set_time_limit(5m)
  two_worlds.run(play, worlds => {
    ((_, fire), (tom, _), (una, una_id)) =
      (ada_and_her_story(), invited("Tom", :teacher), invited("Una", :teacher))
    song = listed(signed_in("admin"), "Una's song", [una_id])
    fuller = Plan { ..plan_for("2027-04-05", [fire, song]), notes: "Go slowly." }
    _ = worlds.secretly_either(
      owner: tom,
      outsiders: [copy una],
      () => tom.post_call(Server.lessons.add(fuller)),
      () => tom.post_call(Server.lessons.add(plan_for("2027-04-05", [song]))),
    )
    answer_each_way(una, song)
    _ = planned(una, "2027-04-05", [song])
  })
}

// Ada ends up with the same answer either way, since teachers are meant to see that.
test "neither a teacher nor another speaker can tell that a speaker changed their mind"
    with scenarios {
  set_time_limit(5m)
  two_worlds.run(play, worlds => {
    (admin, (tom, tom_id), (una, _)) =
      (signed_in("admin"), invited("Tom", :teacher), invited("Una", :teacher))
    ((ada, ada_id), (wil, wil_id)) = (invited("Ada"), invited("Wil"))
    fire = listed(admin, "First Fire", [ada_id, wil_id, tom_id])
    allow(ada, fire, "2027-12-31")
    _ = worlds.secretly(owner: ada, outsiders: [copy tom, copy una, copy wil], () => {
      ada.send(Server.permissions.withdraw(fire))
      ada.post_call(granting(question_for(ada, fire), "2027-12-31"))
    })

    answer_each_way(tom, fire)
    _ = planned(una, "2027-04-05", [fire])
  })
}
