// A coming lesson, with those of its passages that need replacing.
import icons { Icon }
import locale
import time { Date }
import ../../share/permission { is_usable, obstacles }
import ../../share/wording
import ../../src/lessons { Lesson, ListedPassage }

pub fn to_replace(lesson: Lesson) -> List<ListedPassage> {
  lesson.passages.filter(passage => not is_usable(passage.voices, lesson.plan.date))
}

pub view LessonCard(lesson: Lesson, today: Date, shows_teacher: Bool) {
  live date = lesson.plan.date

  <article class="card lesson" class.flagged={not to_replace(lesson).is_empty()}>
    <DateTile day={@date}/>
    <div class="stack">
      <div class="card-head">
        <div>
          <h3><a href="/lessons/{lesson.id}">{lesson.plan.title}</a></h3>
          <p class="muted">
            "{locale.date(@date, :weekday)}, {locale.relative_date(@date, today)}"
            if shows_teacher { " · {lesson.teacher}" }
          </p>
        </div>
        <Readiness lesson={lesson}/>
      </div>
      if not lesson.passages.is_empty() {
        <ul class="marked">
          for passage in lesson.passages { <PassageLine passage={passage} day={@date}/> }
        </ul>
      }
    </div>
  </article>
}

view DateTile(day: Date) {
  <time class="date-tile" datetime="{day}">
    <span>{locale.date(day, :short_month)}</span>
    <strong>"{day.day}"</strong>
    <span>"{day.year}"</span>
  </time>
}

pub view Readiness(lesson: Lesson) {
  live count = to_replace(lesson).size

  if @count > 0 {
    <span class="badge danger">"{@count.with_noun("passage", "passages")} to replace"</span>
  } else if lesson.passages.is_empty() {
    <span class="badge">"No passages yet"</span>
  } else {
    <span class="badge success">"Ready"</span>
  }
}

view PassageLine(passage: ListedPassage, day: Date) {
  live found = obstacles(passage.voices, day)

  <li>
    if @found.is_empty() {
      <Icon name={icons.circle_check} class="yes"/>
    } else {
      <Icon name={icons.circle_slash} class="danger"/>
    }
    <div>
      <span>{passage.title}</span>
      for obstacle in @found {
        <small class="hint">{wording.explain(obstacle, day)}</small>
      }
    </div>
  </li>
}
