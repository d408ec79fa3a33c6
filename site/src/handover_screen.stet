// Where a coordinator hands someone's coming lessons over. They choose a teacher, and then confirm.
import calls
import locale
import ../../src/handover { Handover, Hindrance, LessonHeading }
import ../../src/people { Person }
import ./layout { BackLink, Shell }

// What the confirmation shows. No refresh changes it, so only what it listed is handed over.
data Proposal { giver: Person, taker: Person, lessons: List<LessonHeading> }

type Stage = choosing | confirming(Proposal) | done(Proposal, Handover)

fn can_take_lessons(person: Person) -> Bool {
  person.role is :teacher | :coordinator and not person.is_invited and not person.is_disabled
}

view HandoverScreen(id: Text) at "/people/{id}/hand-over" in Shell {
  live everyone = await Server.people.list()
  live takers = @everyone.filter(it => it.id != id and can_take_lessons(it))
  var stage = Stage.choosing

  fn review(giver: Person, taker_id: Text?) {
    taker = copy (@takers.first_where(it => it.id == taker_id)
      else fail calls.invalid("Choose the new teacher."))
    lessons = await Server.handover.lessons_of(id)
    if lessons.is_empty() { fail calls.invalid("{giver.name} has no coming lessons.") }
    @stage = :confirming(Proposal { giver, taker, lessons })
  }

  fn confirm(shown: Proposal) {
    outcome = await Server.handover.confirm(id, shown.taker.id, shown.lessons.map(it => it.id))
    @stage = :done(shown, outcome)
  }

  <title>"Hand over lessons"</title>
  <main class="flow reading handover">
    <BackLink href="/people">"People"</BackLink>
    <hgroup><h1>"Hand over lessons"</h1></hgroup>
    match @stage {
      :choosing => if @everyone.first_where(it => it.id == id) is some(giver) {
        <TeacherForm giver={giver} takers={@takers} on.review={await review(giver, value)}/>
      } else {
        <p class="empty">"That person isn't in the program."</p>
      }
      :confirming(proposal) => <Confirmation
        proposal={proposal}
        on.confirm={await confirm(proposal)}
        on.back={@stage = :choosing}
      />
      :done(proposal, outcome) => <Outcome proposal={proposal} outcome={outcome}/>
    }
  </main>
}

// These are radio buttons and not a combobox, since there are few, and each shows an address.
view TeacherForm(giver: Person, takers: [Person], on.review: Text?) {
  var chosen_id: Text? = none

  <form class="card" data-never-store="" on.submit={await on.review(@chosen_id)}>
    <fieldset>
      <legend>"Who will teach {giver.name}'s coming lessons?"</legend>
      for person in takers.sorted_by(it => it.name[..]) {
        <label>
          <input
            type="radio"
            name="teacher"
            checked={@chosen_id == person.id}
            on.change={@chosen_id = person.id}
          />
          <span><span>{person.name}</span> <small class="hint">{person.email}</small></span>
        </label>
      }
      if takers.is_empty() {
        <p class="muted">"No other teacher or coordinator can sign in. Invite one from People."</p>
      }
    </fieldset>
    <footer><button class="primary">"Review"</button></footer>
  </form>
}

// The lessons are a plain list and not a table, since all of them have to show, in one order.
view Confirmation(proposal: Proposal, on.confirm, on.back) {
  live giver = proposal.giver
  live taker = proposal.taker

  <form class="card" on.submit={await on.confirm()}>
    <hgroup>
      <h2 tabindex="-1" autofocus>
        "Hand {proposal.lessons.size.with_noun("lesson", "lessons")} from {@giver.name} to {@taker.name}?"
      </h2>
      <p>"From {@giver.email} to {@taker.email}. Each keeps its title, day, notes and passages."</p>
    </hgroup>
    <ul class="list">
      for lesson in proposal.lessons { <li>{dated(lesson)}</li> }
    </ul>
    <footer>
      <button type="button" on.click={on.back()}>"Go back"</button>
      <button class="primary">"Hand them over"</button>
    </footer>
  </form>
}

fn dated(lesson: LessonHeading) -> Text { "{locale.date(lesson.date)}: {lesson.title}" }

view Outcome(proposal: Proposal, outcome: Handover) {
  live reasons = Map.of(outcome.left_out, it => (it.id, it.reason))

  <div class="card stack">
    <h2 tabindex="-1" autofocus>
      "{outcome.handed.with_noun("lesson was", "lessons were")} handed over to {proposal.taker.name}."
    </h2>
    if not outcome.left_out.is_empty() {
      <p class="caption">"Not handed over"</p>
      <ul class="list">
        for lesson in proposal.lessons {
          reason = @reasons.get(lesson.id) else continue
          <li>
            <div>
              if reason is :deleted {
                <span>{dated(lesson)}</span>
              } else {
                <a href="/lessons/{lesson.id}">{dated(lesson)}</a>
              }
              <small class="hint">{explain(reason)}</small>
            </div>
          </li>
        }
      </ul>
    }
    <div><a class="button primary" href="/people">"Go to People"</a></div>
  </div>
}

fn explain(reason: Hindrance) -> Text {
  match reason {
    :deleted => "It has been deleted."
    :taught_by(name) => "It has already been handed to {name}."
    :passed => "Its day has passed, so it stays as it was."
    :refused => "A speaker's answer rules out one of its passages. Replace or remove that passage, and then hand the lesson over."
  }
}
