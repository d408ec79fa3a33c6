// One lesson, as a teacher would want it in class or on paper.
import calls
import icons { Icon }
import locale
import router
import widgets/dialog
import ../../share/permission { obstacles }
import ../../share/wording { speaker_names }
import ../../src/lessons { Lesson, ListedPassage }
import ./layout { BackLink, Shell }
import ./lesson_card { Readiness }
import ./verdict { Verdict }

view LessonScreen(id: Text) at "/lessons/{id}" in Shell {
  live shown = await Server.lessons.one(id)
  live lesson = @shown.lesson
  live is_past = @lesson.plan.date < @shown.today

  <title>{@lesson.plan.title}</title>
  <main class="flow reading">
    <BackLink href="/lessons">"Lessons"</BackLink>
    <header>
      <hgroup>
        <h1>{@lesson.plan.title}</h1>
        <p>"{locale.date(@lesson.plan.date, :full)} · {@lesson.teacher}"</p>
      </hgroup>
      <Buttons lesson={@lesson} is_past={@is_past}/>
    </header>
    if not @lesson.plan.notes.is_blank() { <p class="written">{@lesson.plan.notes}</p> }
    if @is_past {
      <p class="alert">
        "This day has passed. To teach it again, copy it, and its passages will be checked for the new day."
      </p>
    }
    <section class="stack">
      <div class="row">
        <h2>"Passages"</h2>
        if not @is_past { <Readiness lesson={@lesson}/> }
      </div>
      for passage in @lesson.passages {
        <PassageCard passage={passage} lesson={@lesson} is_past={@is_past}/>
      }
      <p class="only-on-paper">
        "Printed on {locale.date(@shown.today)}. A speaker can withdraw at any time, so check again before class."
      </p>
    </section>
  </main>
}

view Buttons(lesson: Lesson, is_past: Bool) {
  live decision = calls.deciding_on(lesson.plan)

  fn delete() {
    if await dialog.confirm(
      "Delete “{lesson.plan.title}”?",
      accept: "Delete it",
      is_destructive: true,
    ) {
      await Server.lessons.delete(lesson.id, @decision.seen)
      router.push("/lessons")
    }
  }

  <div class="row not-on-paper">
    if not is_past {
      <button class="ghost" on.click={await delete()}>"Delete"</button>
    }
    <a class="button" href="/lessons/{lesson.id}/copy">"Copy to a new day"</a>
    if not is_past {
      <a class="button" href="/lessons/{lesson.id}/edit"><Icon name={icons.pencil}/>"Edit"</a>
    }
  </div>
}

view PassageCard(passage: ListedPassage, lesson: Lesson, is_past: Bool) {
  live found = if is_past { [] } else { obstacles(passage.voices, lesson.plan.date) }

  <article class="card stack" class.flagged={not @found.is_empty()}>
    <div class="card-head">
      <div>
        <h3><a href="/passages/{passage.id}">{passage.title}</a></h3>
        <p class="muted">{speaker_names(passage.voices)}</p>
      </div>
      if not @found.is_empty() {
        <a
          class="button primary not-on-paper"
          href="/lessons/{lesson.id}/edit?replace={passage.id}"
          aria-label="Replace {passage.title}"
        >
          "Replace"
        </a>
      }
    </div>
    if not is_past {
      <Verdict obstacles={@found} day={lesson.plan.date} if_not="Needs replacing"/>
      if @found.is_empty() { <HowToUse passage={passage}/> }
    }
  </article>
}

view HowToUse(passage: ListedPassage) {
  for voice in passage.voices {
    if voice.answer is :granted(terms) and not terms.note.is_blank() {
      <p class="wish written">"{voice.name}: “{terms.note}”"</p>
    }
  }
  if not passage.kept_at.is_blank() { <p class="muted written">"Kept at: {passage.kept_at}"</p> }
}
