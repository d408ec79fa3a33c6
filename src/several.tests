// Answers for several passages, sent straight to the server. screens/several.tests has the page.
import calls { CallError, ExportCall }
import tasks
import server/scenarios { TestClient, kill, start }
import ../share/permission { Answer, date, terms, winter }
import ./account { signed_in }
import ./history
import ./main { play }
import ./passages { change_passage, details }
import ./people { id_of, invited }
import ./permissions { Question, granting, question_for }
import ./support/samples { Elder, Program, corn_terms, elder, program }

with scenarios

// ## Helpers

pub fn renewal(until: Str) -> Yes { :renewal(date(until)) }

pub fn seeing(ticked: List<Question>) -> Seen<Ticked> {
  Seen.of(Ticked.of(ticked) else panic("none is ticked"))
}

// Ada's yes, with these passages as they now stand.
pub fn saying_yes(scene: Elder, titles: [Str], yes: Yes) -> ExportCall<Tally> {
  ticked = titles.map(title => question_for(scene.ada, scene.id(title)))
  Server.several.say_yes(seeing(ticked), yes)
}

fn renewing(speaker: TestClient, ids: [Text]) -> ExportCall<Tally> {
  Server.several.say_yes(seeing(ids.map(id => question_for(speaker, id))), renewal("2031-12-31"))
}

pub fn saying_no(ids: List<Text>) -> ExportCall<Tally> {
  Server.several.say_no(PassageIds.of(ids) else panic("none is ticked"))
}

// Ada's answer to each of her passages, and the size of its history, by title.
pub type Answers = Map<Text, (Answer, Int)>

pub fn answers_in(scene: Elder) -> Answers {
  Map.of(scene.ada.send(Server.permissions.mine()).passages, passage => {
    Question { passage_id, title, answer, .. } = passage.question
    (title, (answer, Int(scene.ada.send(Server.history.of_passage(passage_id)).size)))
  })
}

// Those that have a new answer or a new entry, in order of title. None may have two new entries.
pub fn changes_since(scene: Elder, earlier: Answers) -> List<(Text, Answer)> {
  var changes = List<(Text, Answer)>()
  for title, (answer, size) in answers_in(scene) {
    (old_answer, old_size) = earlier.get(title) else continue
    if (answer, size) == (old_answer, old_size) { continue }
    expect size == old_size + 1
    changes.push((title, answer))
  }

  changes.sorted_by(((title, _)) => title[..])
}

fn reasons(refusal: CallError) -> List<Text> {
  [copy refusal.message] + (refusal.others else []).map(it => copy it.message)
}

// ## Tests

test "renewing several moves only end dates, and only forward, and it lasts through a restart" {
  play(() => {
    scene = elder()
    earlier = answers_in(scene)
    call = saying_yes(scene, ["Ramps", "Corn", "Fire", "Beans"], renewal("2028-03-31"))
    expect scene.ada.send(call) == Tally { changed: 3, left_alone: 1 }
    kill()
    start([])
    expect scene.ada.send(saying_yes(scene, ["Corn"], renewal("2028-03-31")))
      == Tally { left_alone: 1 }
    expect changes_since(scene, earlier) == [
      ("Corn", :granted(corn_terms("2028-03-31"))),
      ("Fire", :granted(terms("2028-03-31", winter))),
      ("Ramps", :granted(terms("2028-03-31", [3]))),
    ]
    expect question_for(scene.wil, scene.id("Fire")).answer == :granted(terms("2027-12-31"))
  })
}

test "each permission that a yes would save has to cover a day that's still to come" {
  play(() => {
    scene = elder()
    (ada, earlier) = (scene.ada, answers_in(scene))
    expect ada.send(saying_yes(scene, ["Corn", "Ramps"], renewal("2027-10-01"))) fails e
      and reasons(e) == ["Your permission for “Ramps” would end before any of its months comes."]
    expect ada.send(
      saying_yes(scene, ["Cane", "Hymn"], :grant(terms("2027-10-31", winter)))
    ) fails e and reasons(e).size == 2

    // That goes even for a date that would have left its passage alone.
    for (title, yes) in [("Corn", renewal("2027-03-31")), ("Cane", :grant(terms("2027-03-31")))] {
      expect ada.send(saying_yes(scene, [title], yes)) fails e
        and e.message.starts_with("That day has passed.")
    }

    expect changes_since(scene, earlier).is_empty()

    // No winter comes by today, but Fire already runs for longer.
    expect ada.send(saying_yes(scene, ["Fire"], renewal("2027-04-01"))) == Tally { left_alone: 1 }
    expect ada.send(saying_yes(scene, ["Cane"], :grant(terms("2027-04-01"))))
      == Tally { changed: 1 }
  })
}

test "a yes is refused whole if a passage is of the wrong kind, or is there twice" {
  play(() => {
    scene = elder()
    (earlier, grant) = (answers_in(scene), Yes.grant(terms("2028-03-31")))
    for (yes, right, other) in [(renewal("2028-03-31"), "Corn", "Cane"), (grant, "Cane", "Corn")] {
      for wrong in ["Rabbit", "Owl", other] {
        expect scene.ada.send(saying_yes(scene, [right, wrong], yes)) fails e
          and reasons(e) == ["“{wrong}” isn't one of the passages in this list."]
      }

      expect scene.ada.send(saying_yes(scene, [right, right], yes)) fails e
        and e.message == "List each passage once."
    }

    expect changes_since(scene, earlier).is_empty()
  })
}

test "a refusal names every passage at fault, and tells which have changed" {
  play(() => {
    scene = elder()
    call = saying_yes(scene, ["Beans", "Corn", "Ramps", "Fire"], renewal("2027-10-01"))
    change_passage(scene.admin, scene.id("Beans"), details("Pole beans", [scene.ada_id]))
    scene.admin.send(Server.passages.withdraw_for(scene.id("Fire"), scene.ada_id))
    earlier = answers_in(scene)
    expect scene.ada.send(call) fails e
      and reasons(e) == [
        "“Beans” has changed since you ticked it, and is now unticked.",
        "Your permission for “Ramps” would end before any of its months comes.",
        "“Fire” has changed since you ticked it, and is now unticked.",
      ]
      and e.field == scene.id("Beans")
      and (e.others else []).map(it => it.field) == [none, some(scene.id("Fire"))]
    expect changes_since(scene, earlier).is_empty()
  })
}

test "nothing that someone else sends changes an answer of Ada's" {
  play(() => {
    scene = elder()
    earlier = answers_in(scene)
    for other in [copy scene.wil, copy scene.admin] {
      for call in [
        saying_yes(scene, ["Corn"], renewal("2028-03-31")),
        saying_yes(scene, ["Fire"], renewal("2028-03-31")),
        saying_yes(scene, ["Cane"], :grant(terms("2028-03-31"))),
      ] {
        expect other.send(call) fails e and e.kind is :invalid
      }

      expect other.send(saying_no([scene.id("Corn"), scene.id("Cane"), "missing"]))
        == Tally { skipped: 3 }
    }

    his = seeing([question_for(scene.wil, scene.id("Fire"))])
    expect scene.wil.send(Server.several.say_yes(his, renewal("2028-03-31"))).changed == 1
    expect scene.wil.send(saying_no([scene.id("Fire")])) == Tally { changed: 1 }
    expect changes_since(scene, earlier).is_empty()
  })
}

test "if a renewal of several races with a no for one, the no holds, and the renewal is all or none" {
  play(() => {
    (Program { ada, corn, beans, .. }, admin) = (program(), signed_in("admin"))
    (yes, no) =
      (renewing(ada, [corn, beans]), Server.passages.withdraw_for(beans, id_of(admin, "Ada")))
    statuses = simulate(only: [], () => tasks.map_index(2, i => {
      if i == 0 { ada.post_call(yes).status() } else { admin.post_call(no).status() }
    }))

    until = if statuses[0] == 200 { "2031-12-31" } else { "2027-04-10" }
    expect question_for(ada, corn).answer == :granted(terms(until))
    expect question_for(ada, beans).answer == :withdrawn
    expect question_for(ada, beans).revision == if statuses[0] == 200 { 3 } else { 2 }
  })
}

test "a no for several does what single ones would, whatever the answers have become" {
  play(() => {
    scene = elder()
    (earlier, ids) = (answers_in(scene), ["Rabbit", "Owl", "Ramps", "Owl"].map(it => scene.id(it)))
    on_their_way = ids.map(id => granting(question_for(scene.ada, id), "2028-03-31"))
    unticked = saying_yes(scene, ["Corn"], renewal("2028-03-31"))
    expect scene.ada.send(saying_no(ids)) == Tally { changed: 3 }
    for grant in on_their_way {
      expect scene.ada.send(grant) fails e and e.code == "changed_elsewhere"
    }

    expect changes_since(scene, earlier)
      == [("Owl", :withdrawn), ("Rabbit", :withdrawn), ("Ramps", :withdrawn)]
    expect scene.ada.send(unticked) == Tally { changed: 1 }
  })
}

test "if a yes and a no for several race, the no holds, and the yes is all or none" {
  play(() => {
    Program { ada, corn, beans, fire, .. } = program()
    both = [renewing(ada, [corn, beans]), saying_no([fire, corn])]
    statuses = simulate(only: [], () => tasks.map_index(2, i => ada.post_call(both[i]).status()))
    until = if statuses[0] == 200 { "2031-12-31" } else { "2030-12-31" }
    expect statuses[1] == 200
    expect [fire, corn, beans].map(id => question_for(ada, id).answer)
      == [:withdrawn, :withdrawn, :granted(terms(until))]
  })
}

test "nothing can be saved with nothing ticked" {
  play(() => {
    (ada, _) = invited("Ada")
    for (name, body) in [
      ("say_yes", `{"seen":[],"yes":{"renewal":"2028-03-31"}}`),
      ("say_no", `{"ids":[]}`),
    ] {
      reply = ada.post("/_calls/several/{name}", body)
      expect reply.status() == 400 and reply.contains("Tick at least one passage.")
    }
  })
}
