// How a speaker's answer is shown, to them and to the teachers.
import time { Date }
import ../../share/permission { Answer, Terms }
import ../../share/wording { long_date, season }

pub view AnswerBadge(answer: Answer, today: Date) {
  match answer {
    :silent => <span class="badge warning">"No answer yet"</span>
    :granted(terms) if terms.until < today => <span class="badge">"Ended"</span>
    :granted(_) => <span class="badge success">"Permission given"</span>
    :withdrawn => <span class="badge danger">"Said no"</span>
    :not_me => <span class="badge warning">"Wrong speaker"</span>
  }
}

pub fn terms_text(terms: Terms) -> Text {
  "{season(terms.months)}, through {long_date(terms.until)}"
}

// What the speaker's own answer means, as they'd say it.
pub fn own_answer_text(answer: Answer, today: Date) -> Text {
  match answer {
    :silent => "Nobody may use it unless you say yes."
    :granted(terms) if terms.until < today =>
      "Your permission ended on {long_date(terms.until)}. Nobody may use it unless you renew."
    :granted(terms) => "You permit it {terms_text(terms)}."
    :withdrawn => "You've said no. Nobody may use it."
    :not_me => "You've said that this isn't your voice. The coordinator will see that."
  }
}
