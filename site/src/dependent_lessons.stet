// The coming lessons that list a speaker's passage, and what an answer of theirs means for each.
import icons { Icon }
import locale
import ../../share/permission { Answer, Reason }
import ../../src/permissions { DependentLesson, OwnPassage }
import ./long_list { ListAwaited, ListOffer }

// With `only_lost`, this leaves out the lessons that the answer permits.
pub view DependentLessons(
  passage: OwnPassage,
  answer: Answer,
  caption: Str = "Lessons that list it",
  if_ended: Str = "It will only be used if you renew.",
  only_lost: Bool = false,
) {
  var is_asked_for = false
  live outlook = Outlook { answer, caption, if_ended, only_lost }

  match passage.lessons {
    :whole(lessons) => <LessonList lessons={lessons} outlook={@outlook}/>
    :too_long(_) if @is_asked_for => <AllLessons
      passage_id={passage.question.passage_id}
      outlook={@outlook}
    />
    :too_long(count) => <ListOffer count={count} on.ask={@is_asked_for = true}/>
  }
}

data Outlook { answer: Answer, caption: Text, if_ended: Text, only_lost: Bool }

view AllLessons(passage_id: Text, outlook: Outlook) {
  live all = Server.permissions.lessons_of(passage_id)

  if @all is some(lessons) {
    <LessonList lessons={lessons} outlook={outlook}/>
  } else {
    <ListAwaited has_failed={@all.failure is not none}/>
  }
}

view LessonList(lessons: [DependentLesson], outlook: Outlook) {
  live shown = lessons.filter(it => not (outlook.only_lost and outlook.answer.permits(it.date)))

  if @shown.is_empty() { return }
  <div class="stack dependent">
    <p class="caption">{outlook.caption}</p>
    <ul class="marked">
      for i, lesson in @shown key i {
        reason = outlook.answer.reason_against(lesson.date)
        <li>
          if reason is none {
            <Icon name={icons.circle_check} class="yes"/>
          } else {
            <Icon name={icons.circle_slash} class="warning"/>
          }
          <div>
            <span>"{locale.date(lesson.date)}: {lesson.title}, with {lesson.teacher}"</span>
            <small class="hint">{meaning(reason, outlook.if_ended)}</small>
          </div>
        </li>
      }
    </ul>
  </div>
}

// These say what will happen, and are worded so as not to press anyone to agree.
fn meaning(reason: Reason?, if_ended: Str) -> Str {
  match reason {
    none => "You permit that day."
    some(:unanswered) => "It will only be used if you say yes."
    some(:ended(_)) => if_ended
    some(:month_left_out) => "You left out that month, so the teacher is asked to replace it."
    some(:withdrawn | :not_me) => "The teacher is asked to replace it."
  }
}
