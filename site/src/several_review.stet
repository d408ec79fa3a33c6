// What an answer for several would do to each ticked passage, and to its lessons.
import time { Date }
import ../../share/one_yes { Yes }
import ../../share/permission { Answer }
import ./answers { own_answer_text, terms_text }
import ./dependent_lessons { DependentLessons }
import ./several_list { Choice }

pub type Reply = yes(Yes) | no

// `answer` is what the passage would be left with, or none if this wouldn't answer for it.
data Prospect { text: Text, answer: Answer? = none }

fn prospect_of_no(choice: Choice) -> Prospect {
  if choice.standing is :gone {
    return Prospect { text: "You're no longer listed as heard in it, so it will be skipped." }
  }

  Prospect { text: "Your answer will be no. Nobody may use it.", answer: :withdrawn }
}

fn prospect_of_yes(choice: Choice, yes: Yes, today: Date) -> Prospect {
  present = choice.passage.question.answer
  match (choice.standing, yes.effect_on(present, today)) {
    (:changed | :gone, _) | (_, :wrong_kind) => Prospect {
      text: "It has changed since you ticked it, so nothing can be saved with that tick.",
    }
    (_, :covers_no_day) => Prospect {
      text: "None of its months comes by that day, so nothing can be saved with it.",
    }
    (_, :leaves_alone) => Prospect {
      text: "It will be left alone. {own_answer_text(present, today)}",
      answer: present,
    }
    (_, :saves(terms)) => Prospect {
      text: "You'll permit it {terms_text(terms)}.",
      answer: :granted(terms),
    }
  }
}

// This isn't a table, since each passage holds a list of lessons.
pub view ReviewList(ticked: [Choice], reply: Reply, today: Date) {
  <ul class="review">
    for choice in ticked {
      prospect = if reply is :yes(given) {
        prospect_of_yes(choice, given, today)
      } else {
        prospect_of_no(choice)
      }
      <li class="stack">
        <h3>{choice.passage.question.title}</h3>
        <p class="prospect" class.warning={prospect.answer is none}>{prospect.text}</p>
        if prospect.answer is some(:granted(terms)) and not terms.note.is_blank() {
          <p class="wish written">"“{terms.note}”"</p>
        }
        if prospect.answer is some(answer) {
          <DependentLessons
            passage={choice.passage}
            answer={answer}
            caption="Lessons that you won't permit"
            if_ended="This lesson comes after the end date."
            only_lost={true}
          />
        }
      </li>
    }
  </ul>
}
