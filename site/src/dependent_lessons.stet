// The coming lessons that list a speaker's passage, and what an answer of theirs means for each.
import icons { Icon }
import locale
import ../../share/permission { Answer, Reason }
import ../../src/permissions { DependentLesson }

pub view DependentLessons(
  lessons: [DependentLesson],
  answer: Answer,
  caption: Str = "Lessons that list it",
  if_ended: Str = "It will only be used if you renew.",
) {
  <div class="stack dependent">
    <p class="caption">{caption}</p>
    <ul class="marked">
      for i, lesson in lessons key i {
        reason = answer.reason_against(lesson.date)
        <li>
          if reason is none {
            <Icon name={icons.circle_check} class="yes"/>
          } else {
            <Icon name={icons.circle_slash} class="warning"/>
          }
          <div>
            <span>"{locale.date(lesson.date)}: {lesson.title}, with {lesson.teacher}"</span>
            <small class="hint">{meaning(reason, if_ended)}</small>
          </div>
        </li>
      }
    </ul>
  </div>
}

// These say what will happen, and are worded so as not to press anyone to agree.
fn meaning(reason: Reason?, if_ended: Str) -> Str {
  match reason {
    none => "You permit that day."
    some(:unanswered) => "It will only be used if you say yes."
    some(:ended(_)) => if_ended
    some(:month_left_out) => "You left out that month, so the teacher is asked to replace it."
    some(:withdrawn | :not_me) => "The teacher is asked to replace it."
  }
}
