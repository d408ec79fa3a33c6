// A coordinator's first screen, which has whatever needs someone's attention.
import locale
import ../../share/permission { Answer, is_usable, renewal_notice_days }
import ../../src/lessons
import ../../src/passages { Passage }
import ../../src/people { Person }
import ./layout { Shell }
import ./lesson_card { LessonCard, to_replace }

// One speaker's answer about one passage.
data Matter { passage_id: Text, title: Text, speaker: Text, answer: Answer }

fn matters_in(passages: [Passage]) -> List<Matter> {
  passages.flat_map(passage => passage.voices.map(voice => Matter {
    passage_id: passage.id,
    title: passage.details.title,
    speaker: voice.name,
    answer: voice.answer,
  }))
}

view OverviewScreen() at "/overview" in Shell {
  live people = await Server.people.list()
  live register = await Server.passages.list()
  live schedule = await Server.lessons.coming()
  live today = @register.today
  live usable_count = @register.passages.count(it => is_usable(it.voices, @today))
  live affected = @schedule.lessons.filter(lesson => not to_replace(lesson).is_empty())
  live matters = matters_in(@register.passages).sorted_by(it => (it.speaker[..], it.title[..]))
  live unanswered = @matters.filter(it => it.answer is :silent)
  live mistaken = @matters.filter(it => it.answer is :not_me)
  live ending = @matters
    .filter(it => it.answer is :granted(terms) and terms.end_soon(@today))
    .sorted_by(it => it.answer.last_day() else @today)

  <title>"Overview"</title>
  <main class="flow">
    <hgroup><h1>"Overview"</h1><p>{locale.date(@today, :full)}</p></hgroup>
    if @register.passages.is_empty() {
      <FirstSteps people={@people}/>
    } else {
      <dl class="stats">
        <div>
          <dt>"Passages usable today"</dt><dd>"{@usable_count} of {@register.passages.size}"</dd>
        </div>
        <div><dt>"Lessons that need changes"</dt><dd>"{@affected.size}"</dd></div>
        <div><dt>"Permissions ending soon"</dt><dd>"{@ending.size}"</dd></div>
        <div><dt>"Answers awaited"</dt><dd>"{@unanswered.size}"</dd></div>
      </dl>
      <div class="attention">
        <section class="stack">
          <h2>"Lessons that need changes"</h2>
          if @affected.is_empty() {
            <p class="empty">"No coming lesson has a passage to replace."</p>
          }
          for lesson in @affected {
            <LessonCard lesson={lesson} today={@today} shows_teacher={true}/>
          }
        </section>
        <div class="stack matters">
          if not @mistaken.is_empty() {
            <Matters heading="Listed with the wrong speaker" matters={@mistaken} empty=""/>
          }
          <Matters
            heading="Ending within {renewal_notice_days} days"
            matters={@ending}
            empty="No permission ends that soon."
          />
          <Matters
            heading="Waiting for an answer"
            matters={@unanswered}
            empty="Everyone has answered."
          />
        </div>
      </div>
    }
  </main>
}

view Matters(heading: Str, matters: [Matter], empty: Str) {
  <section class="stack" aria-label={heading}>
    <h2>{heading}</h2>
    if matters.is_empty() { <p class="muted">{empty}</p> }
    <ul class="list">
      for i, matter in matters key i {
        <li>
          <div>
            <a href="/passages/{matter.passage_id}">{matter.title}</a>
            <small>{matter.speaker}</small>
          </div>
          if matter.answer.last_day() is some(day) {
            <span class="badge warning">{locale.date(day, :month_and_day)}</span>
          }
        </li>
      }
    </ul>
  </section>
}

view FirstSteps(people: [Person]) {
  live is_alone = people.size < 2

  <div class="columns">
    <div class="card stack">
      <h2>"1. Invite people"</h2>
      <p>"Each speaker and teacher gets a link by email, and chooses their own password."</p>
      <p><a class="button" class.primary={@is_alone} href="/people">"Go to People"</a></p>
    </div>
    <div class="card stack">
      <h2>"2. List the passages"</h2>
      <p>
        "Give each a title, and note everyone who is heard. The recordings stay where they are."
      </p>
      <p>
        <a class="button" class.primary={not @is_alone} href="/passages/new">"List a passage"</a>
      </p>
    </div>
    <div class="card stack">
      <h2>"3. Speakers decide"</h2>
      <p>
        "Each chooses an end date and the months of the year. Teachers then plan lessons from what's permitted."
      </p>
    </div>
  </div>
}
