// The form in which a speaker chooses an end date and months.
import calls
import editing { Draft }
import router
import time { Date }
import widgets/toasts
import ../../share/permission { Answer, Terms }
import ../../share/wording { calendar, month_name }
import ../../src/permissions { OwnPassage }
import ./answers { terms_text }
import ./dependent_lessons { DependentLessons }
import ./layout { Field }
import ./year_strip { YearStrip }

const lengths: [(Str, Int)] = [("6 months", 6), ("1 year", 12), ("2 years", 24), ("5 years", 60)]

pub view GrantForm(passage: OwnPassage, today: Date) {
  live question = passage.question
  live decision = calls.deciding_on(@question)
  live is_renewal = @question.answer is :granted(_)

  // A first answer starts blank, since nothing should be agreed to by default.
  var draft = Draft<Terms>.blank().preset((edit new) => {
    if passage.question.answer is :granted(terms) { new.set(terms) }
  })

  <form
    class="card"
    edits={edit @draft}
    key={@question.passage_id}
    on.submit={
      await Server.permissions.grant(@decision.seen, form)
      toasts.show("Wado. Your permission is saved.", kind: :success)
      router.push("/my-words")
    }
  >
    <h2>
      if @is_renewal { "Renew or change your permission" } else { "Give permission" }
    </h2>
    <EndDate until={edit @draft.until} today={today}/>
    if @question.answer is :granted(present)
        and @draft.until.value() is some(day)
        and day <= present.until {
      <p class="alert warning" role="status">
        "With this date, your permission won't last any longer. Choose a later one to renew it."
      </p>
    }
    <MonthsAndNote terms={edit @draft}/>
    if @draft.value() is some(terms) {
      <Preview terms={terms} passage={passage} today={today}/>
    }
    <footer>
      <button class="primary">
        if @is_renewal { "Save my permission" } else { "I give permission" }
      </button>
    </footer>
  </form>
}

pub view EndDate(edit until: Draft<Date>, today: Date) {
  <div class="row end-date">
    <Field label="Last day that it may be used" type="date" value={edit @until} required/>
    <div class="row" role="group" aria-label="From today">
      for (label, months) in lengths key months {
        day = today.plus_months(months) else continue
        <button type="button" aria-pressed={@until.value() == day} on.click={@until.set(day)}>
          {label}
        </button>
      }
    </div>
  </div>
}

pub view MonthsAndNote(edit terms: Draft<Terms>) {
  <fieldset name="months">
    <legend>"Months of the year that it may be used"</legend>
    <div class="months">
      for month in calendar key month {
        <label>
          <input type="checkbox" value={month} checked={edit @terms.months}/>
          {month_name(month)}
        </label>
      }
    </div>
    <div class="row">
      <button type="button" on.click={@terms.months.set(calendar)}>"All year"</button>
      <button type="button" on.click={@terms.months.set([11, 12, 1, 2])}>
        "November to February"
      </button>
    </div>
  </fieldset>
  <label>
    "Anything that teachers should know (optional)"
    <textarea
      value={edit @terms.note}
      placeholder="Such as: Please play it from start to finish."
    ></textarea>
  </label>
}

view Preview(terms: Terms, passage: OwnPassage, today: Date) {
  <div class="stack preview">
    <p>
      "It may be used "
      <strong>{terms_text(terms)}</strong>
      ". After that it stops, unless you renew."
    </p>
    <YearStrip answers={[Answer.granted(terms)]} today={today}/>
    <DependentLessons
      passage={passage}
      answer={:granted(terms)}
      caption="What that would mean for lessons"
    />
  </div>
}
