import calls { ExportCall, Seen }
import tasks
import server/scenarios { TestClient, anonymous, checkpoint, kill, start, wait }
import ../share/permission { date, winter }
import ./lessons { Plan, changing, plan_for, planned, saved_plan }
import ./main { play }
import ./people { id_of, invited }
import ./permissions { allow, question_for }
import ./state { LeftOut }
import ./support/clock { wait_until }
import ./support/inbox { days_mailed, mail_count }
import ./support/samples { Term, planting_plan, term }

with scenarios

// ## Helpers

pub fn titles_for(teacher: TestClient) -> List<Text> {
  teacher.send(Server.lessons.coming()).lessons.map(it => it.plan.title)
}

// Every coming lesson, with its teacher's name.
fn Term.lessons(self) -> List<(Plan, Text)> {
  @admin.send(Server.lessons.coming()).lessons.map(it => (it.plan, it.teacher))
}

fn Term.teachers(self) -> List<Text> { @lessons().map(it => it.1) }

const both = Handover { handed: 2, left_out: [] }

// ## Handing over

type Leaving = still_teaches | closed | made_a_speaker

test "lessons go to their new teacher unchanged, whatever has become of the old one" {
  leaving = each(Leaving.still_teaches, :closed, :made_a_speaker)
  play(() => {
    it = term()
    match leaving {
      :still_teaches => {}
      :closed => it.admin.send(Server.people.set_disabled(it.tom_id, true))
      :made_a_speaker => it.admin.send(Server.people.set_role(it.tom_id, :speaker))
    }

    plans = it.lessons().map(lesson => lesson.0)
    expect it.admin.send(it.handing_to(it.una_id)) == both
    kill()
    start([])
    expect titles_for(it.una) == ["Planting", "Greetings", "Baskets"]
    expect it.lessons() == plans.map(plan => (plan, Text("Una")))
  })
}

test "a coordinator can take the lessons, and then hand them on" {
  play(() => {
    it = term()
    admin_id = id_of(it.admin, "admin")
    expect it.admin.send(it.handing_to(admin_id)) == both
    expect it.teachers() == ["Coordinator", "Una", "Coordinator"]
    expect it.admin.send(Server.handover.confirm(admin_id, it.una_id, [it.planting, it.baskets]))
      == both
    expect it.teachers() == ["Una", "Una", "Una"]
  })
}

test "only a coordinator hands lessons over, and only to someone who can open them" {
  play(() => {
    it = term()
    earlier = it.lessons()
    for sender in [copy it.tom, copy it.una, copy it.ada] {
      expect sender.send(it.handing_to(it.una_id)) fails e and e.kind is :forbidden
    }

    expect anonymous().send(it.handing_to(it.una_id)) fails e and e.kind is :signed_out
    twice = Server.handover.confirm(it.tom_id, it.una_id, [it.planting, it.planting])
    expect it.admin.send(twice) fails e and e.message == "List each lesson once."

    it.admin.send(Server.people.invite("Cy", "cy@example.com", :teacher))
    it.admin.send(Server.people.set_disabled(it.una_id, true))
    for (to_id, refusal) in [
      (copy it.ada_id, "Only a teacher or a coordinator can take lessons."),
      (copy it.tom_id, "Choose someone other than their present teacher."),
      (id_of(it.admin, "cy"), "That person hasn't accepted their invitation yet."),
      (copy it.una_id, "That person's account is closed."),
      ("nobody", "That person is no longer in the program."),
    ] {
      expect it.admin.send(it.handing_to(to_id)) fails e and e.message == refusal
    }

    expect it.lessons() == earlier
  })
}

test "the earlier teacher can't read, change or delete a lesson, even from an old screen" {
  play(() => {
    it = term()
    sowing = Plan { ..planting_plan(it.corn), title: "Sowing" }
    saving = changing(it.tom, it.planting, sowing)
    deleting = Server.lessons.delete(it.planting, Seen.of(saved_plan(it.tom, it.planting)))
    _ = it.admin.send(it.handing_to(it.una_id))

    expect it.tom.send(saving) fails e and e.kind is :not_found
    expect it.tom.send(deleting) fails e and e.kind is :not_found
    expect saved_plan(it.una, it.planting) == planting_plan(it.corn)
    expect titles_for(it.tom).is_empty()
    handed = saved_plan(it.tom, it.planting) catch e {
      expect saved_plan(it.tom, "missing") fails missing and missing == e
      expect it.una.send(changing(it.una, it.planting, sowing)) == sowing
      return
    }

    panic("Tom read {handed.title}")
  })
}

// ## Lessons that are left out

test "a lesson that has been deleted or handed on is left out, and the rest go" {
  play(() => {
    it = term()
    (_, vic_id) = invited("Vic", :teacher)
    harvest = planned(it.tom, "2027-09-07", [], "Harvest")
    _ = it.admin.send(Server.handover.confirm(it.tom_id, vic_id, [it.planting]))
    it.tom.send(Server.lessons.delete(it.baskets, Seen.of(saved_plan(it.tom, it.baskets))))
    ids = [it.planting, it.baskets, harvest]
    expect it.admin.send(Server.handover.confirm(it.tom_id, it.una_id, ids)) == Handover {
      handed: 1,
      left_out: [
        LeftOut { id: it.planting, reason: :taught_by("Vic") },
        LeftOut { id: it.baskets, reason: :deleted },
      ],
    }

    expect it.teachers() == ["Vic", "Una", "Una"]
  })
}

test "a lesson is handed over until its day has ended in Oklahoma, and then stays as it was" {
  play(() => {
    it = term()
    [first, second] =
      ["First", "Second"].map(title => planned(it.tom, "2027-03-01", [], title)) else never
    wait(20h)  // It's March 2 in UTC.
    expect it.admin.send(Server.handover.confirm(it.tom_id, it.una_id, [first])).handed == 1
    wait(1h)
    expect it.admin.send(Server.handover.confirm(it.tom_id, it.una_id, [second, it.planting]))
      == Handover { handed: 1, left_out: [LeftOut { id: second, reason: :passed }] }
    expect it.tom.send(Server.lessons.past()).map(lesson => lesson.title) == ["Second"]
  })
}

type Objection = no | not_me | month_left_out

test "a lesson that a speaker refuses isn't saved under a new teacher until its passage is gone" {
  objection = each(Objection.no, :not_me, :month_left_out)
  play(() => {
    it = term()
    match objection {
      :no => it.ada.send(Server.permissions.withdraw(it.cane))
      :not_me => it.ada.send(Server.permissions.say_not_me(Seen.of(question_for(it.ada, it.cane))))
      :month_left_out => allow(it.ada, it.cane, "2027-12-31", winter)
    }

    allow(it.ada, it.corn, "2027-03-07")  // A lesson may wait for a renewal.
    expect it.admin.send(it.handing_to(it.una_id))
      == Handover { handed: 1, left_out: [LeftOut { id: it.baskets, reason: :refused }] }
    expect it.teachers() == ["Una", "Una", "Tom"]

    _ = it.admin.send(changing(it.admin, it.baskets, plan_for("2027-03-20", [], "Baskets")))
    expect it.admin.send(Server.handover.confirm(it.tom_id, it.una_id, [it.baskets])).handed == 1
  })
}

// ## Races

// Has someone send a call while Tom's lessons are being handed to Una. Returns the status of that
// call, and then of the handover.
fn Term.race<T: Owned>(self, sender: TestClient, call: ExportCall<T>) -> List<Int> {
  simulate(only: [], () => tasks.map_index(2, i => {
    Int(
      if i == 0 {
        sender.post_call(call).status()
      } else {
        @admin.post_call(@handing_to(@una_id)).status()
      }
    )
  }))
}

test "if a handover races with its teacher's save, the new teacher has the lesson as it then stood" {
  play(() => {
    it = term()
    saving = changing(it.tom, it.planting, Plan { ..planting_plan(it.corn), title: "Sowing" })
    statuses = it.race(it.tom, saving)
    title = if statuses[0] == 200 { "Sowing" } else { "Planting" }
    expect statuses[0] is 200 | 404 and titles_for(it.tom).is_empty()
    expect titles_for(it.una) == [title, "Greetings", "Baskets"]
  })
}

test "if two handovers race, one gets the lessons, and the other is told that it got none" {
  play(() => {
    it = term()
    to_ids = [copy it.una_id, id_of(it.admin, "admin")]
    counts = simulate(
      only: [],
      () => tasks.map_index(2, i => it.admin.send(it.handing_to(to_ids[i])).handed),
    )
    expect counts.sorted() == [0, 2]
    winner = if counts[0] == 2 { "Una" } else { "Coordinator" }
    expect it.teachers() == [winner, "Una", winner]
  })
}

test "if a handover races with closing the new teacher's account, it's made whole or refused" {
  play(() => {
    it = term()
    statuses = it.race(it.admin, Server.people.set_disabled(it.una_id, true))
    teacher = if statuses[1] == 200 { "Una" } else { "Tom" }
    expect statuses[1] is 200 | 400 and it.teachers() == [teacher, "Una", teacher]
  })
}

// ## Mail

test "the new teacher is mailed about a passage to replace, and then gets the last call" {
  set_time_limit(2m)
  is_cane_permitted = each(false, true)
  play(() => {
    it = term()
    if is_cane_permitted { allow(it.ada, it.cane, "2027-12-31") }
    (since, each_time) = (checkpoint(), if is_cane_permitted { 0 } else { 1 })
    _ = it.admin.send(it.handing_to(it.una_id))
    wait(110s)
    expect mail_count("una", since) == 0
    wait(20s)
    expect mail_count("una", since) == each_time

    wait_until("2027-03-17", 8h)
    expect mail_count("una", since) == each_time
    wait(2h)
    expect mail_count("una", since) == 2 * each_time and mail_count("tom", since) == 0
    expect days_mailed("una", since).all(days => days == ["March 20, 2027"])
  })
}

test "mail follows the lesson, and a handover with nothing to replace brings none" {
  play(() => {
    it = term()
    _ = planned(it.una, "2027-04-01", [it.cane])
    since = checkpoint()
    _ = it.admin.send(Server.handover.confirm(it.tom_id, it.una_id, [it.planting]))
    wait(5m)
    expect mail_count("una", since) == 0

    it.ada.send(Server.permissions.withdraw(it.corn))
    wait(5m)
    expect days_mailed("una", since) == [["March 8, 2027", "April 1, 2027"]]
    expect mail_count("tom", since) == 0
  })
}
