import calls { ExportCall }
import tasks
import server/scenarios { TestClient, kill, start, wait }
import ../share/permission { Reason, date, obstacles, winter }
import ./account { signed_in }
import ./main { play }
import ./passages { change_passage, delete_passage, details, listed }
import ./people { invited }
import ./permissions { allow }
import ./support/samples { ada_and_her_story }

with scenarios

// ## Helpers
// A scene starts on March 1, 2027, at 3 in the morning in Oklahoma.

pub fn plan_for(day: Str, passage_ids: List<Text>, title: Title = "Stories") -> Plan {
  Plan { title, date: date(day), notes: "", passage_ids }
}

// Has a teacher plan a lesson, and returns its id.
pub fn planned(
  teacher: TestClient,
  day: Str,
  passage_ids: List<Text>,
  title: Title = "Stories",
) -> Text {
  teacher.send(Server.lessons.add(plan_for(day, passage_ids, title)))
}

pub fn saved_plan(teacher: TestClient, id: Str) -> Plan {
  teacher.send(Server.lessons.one(id)).lesson.plan
}

pub fn changing(teacher: TestClient, id: Str, plan: Plan) -> ExportCall<Plan> {
  Server.lessons.update(id, Edit.of(saved_plan(teacher, id), plan))
}

// Why each of a lesson's passages needs replacing.
fn reasons(teacher: TestClient, id: Str) -> List<Reason> {
  lesson = teacher.send(Server.lessons.one(id)).lesson
  lesson.passages.flat_map(it => obstacles(it.voices, lesson.plan.date)).map(it => it.reason)
}

// ## Tests

test "a withdrawal holds against a lesson that's saved from an old screen" {
  play(() => {
    ((ada, fire), (tom, _)) = (ada_and_her_story(), invited("Tom", :teacher))
    allow(ada, fire, "2027-12-31")
    id = planned(tom, "2027-04-05", [fire])
    old_screen = changing(tom, id, plan_for("2027-04-05", [fire], "Renamed"))
    ada.send(Server.permissions.withdraw(fire))
    kill()
    start([])

    refusal = "“First Fire” kept the lesson from being saved. Ada has said no. Replace or remove it, and save again."
    expect tom.send(old_screen) fails e and e.message == refusal
    expect planned(tom, "2027-04-06", [fire]) fails e and e.message == refusal
    expect planned(signed_in("admin"), "2027-04-06", [fire]) fails e and e.message == refusal
    expect reasons(tom, id) == [:withdrawn]
    _ = tom.send(changing(tom, id, plan_for("2027-04-05", [])))
  })
}

test "if a withdrawal and a lesson race, the lesson is refused or else flagged" {
  play(() => {
    ((ada, fire), (tom, _)) = (ada_and_her_story(), invited("Tom", :teacher))
    allow(ada, fire, "2027-12-31")
    statuses = simulate(only: [], () => tasks.map_index(2, i => {
      if i == 0 {
        return ada.post_call(Server.permissions.withdraw(fire)).status()
      }

      tom.post_call(Server.lessons.add(plan_for("2027-04-05", [fire]))).status()
    }))

    lessons = tom.send(Server.lessons.coming()).lessons
    expect statuses[0] == 200 and lessons.size == if statuses[1] == 200 { 1 } else { 0 }
    for lesson in lessons { expect reasons(tom, lesson.id) == [:withdrawn] }
  })
}

test "a lesson can't be put in, or moved to, a month that a speaker left out" {
  play(() => {
    ((ada, fire), (tom, _)) = (ada_and_her_story(), invited("Tom", :teacher))
    allow(ada, fire, "2028-12-31", winter)
    expect planned(tom, "2027-10-31", [fire]) fails e and e.message.contains("permit it in October")
    id = planned(tom, "2028-02-29", [fire])
    expect tom.send(changing(tom, id, plan_for("2028-03-01", [fire]))) fails e
      and e.message.contains("in March")
  })
}

test "a lesson that's planned ahead of a permission is flagged until everyone says yes" {
  play(() => {
    (admin, (ada, ada_id), (_, wil_id)) = (signed_in("admin"), invited("Ada"), invited("Wil"))
    (fire, (tom, _)) = (listed(admin, "Fire", [ada_id]), invited("Tom", :teacher))
    id = planned(tom, "2027-06-01", [fire])
    expect reasons(tom, id) == [:unanswered]
    allow(ada, fire, "2027-05-31")
    expect reasons(tom, id) == [:ended(date("2027-05-31"))]
    allow(ada, fire, "2027-06-01")
    expect reasons(tom, id).is_empty()

    // The coordinator listens again, and finds that Wil is heard too.
    change_passage(admin, fire, details("Fire", [ada_id, wil_id]))
    expect reasons(tom, id) == [:unanswered]
  })
}

test "only its teacher or a coordinator sees or changes a lesson" {
  play(() => {
    ((ada, _), (tom, _), (una, _)) =
      (invited("Ada"), invited("Tom", :teacher), invited("Una", :teacher))
    id = planned(tom, "2027-04-05", [])
    change = changing(tom, id, plan_for("2027-04-06", []))
    expect planned(ada, "2027-04-05", []) fails e and e.kind is :forbidden
    expect ada.send(change) fails e and e.kind is :forbidden
    expect una.send(change) fails e and e.kind is :not_found
    expect saved_plan(una, id) fails e and e.kind is :not_found
    expect una.send(Server.lessons.delete(id, Seen.of(saved_plan(tom, id)))) fails e
      and e.kind is :not_found
    expect una.send(Server.lessons.coming()).lessons.is_empty()

    _ = signed_in("admin").send(change)
    expect tom.send(Server.lessons.coming()).lessons.map(it => it.teacher) == ["Tom"]
    expect tom.send(change) fails e and e.code == "changed_elsewhere"
  })
}

test "a lesson is fixed once its day has ended in Oklahoma" {
  play(() => {
    ((tom, _), (una, _)) = (invited("Tom", :teacher), invited("Una", :teacher))
    expect planned(tom, "2027-02-28", []) fails e and e.field == "date"
    id = planned(tom, "2027-03-01", [])
    wait(20h)  // It's March 2 in UTC.
    _ = tom.send(changing(tom, id, plan_for("2027-03-01", [], "Late")))
    expect tom.send(Server.lessons.past()).is_empty()

    wait(1h)
    expect tom.send(changing(tom, id, plan_for("2027-03-09", []))) fails e
      and e.message.contains("has passed")
    expect tom.send(Server.lessons.delete(id, Seen.of(saved_plan(tom, id)))) fails e
      and e.kind is :invalid
    expect tom.send(Server.lessons.coming()).lessons.is_empty()
    expect tom.send(Server.lessons.past()).size == 1 and una.send(Server.lessons.past()).is_empty()
  })
}

test "a lesson lists real passages once each, and those can't then be deleted" {
  play(() => {
    ((_, fire), admin) = (ada_and_her_story(), signed_in("admin"))
    expect planned(admin, "2027-04-05", ["gone"]) fails e and e.field == "passage_ids"
    expect planned(admin, "2027-04-05", [fire, fire]) fails e and e.field == "passage_ids"
    _ = planned(admin, "2027-04-05", [fire])
    expect delete_passage(admin, fire) fails e and e.message.starts_with("A lesson lists")
  })
}
