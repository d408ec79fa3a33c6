// What an answer for several would do to each ticked passage, and to its lessons.
import ../../share/permission { Answer }
import ./dependent_lessons { DependentLessons }
import ./several_list { Choice }

// `answer` is what the passage would be left with, or none if this wouldn't answer for it.
data Prospect { text: Text, answer: Answer? = none }

fn prospect_of_no(choice: Choice) -> Prospect {
  if choice.standing is :gone {
    return Prospect { text: "You're no longer listed as heard in it, so it will be skipped." }
  }

  Prospect { text: "Your answer will be no. Nobody may use it.", answer: :withdrawn }
}

pub view ReviewList(ticked: [Choice]) {
  <ul class="review">
    for choice in ticked {
      prospect = prospect_of_no(choice)
      <li class="stack">
        <h3>{choice.passage.question.title}</h3>
        <p class="prospect">{prospect.text}</p>
        if prospect.answer is some(answer) {
          lost = choice.passage.lessons.filter(lesson => not answer.permits(lesson.date))
          if not lost.is_empty() {
            <DependentLessons
              lessons={lost}
              answer={answer}
              caption="Lessons that you won't permit"
            />
          }
        }
      </li>
    }
  </ul>
}
