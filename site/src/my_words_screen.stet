// A speaker's first screen, which has every passage that they're heard in.
import locale
import time { Date }
import widgets/dialog
import widgets/toasts
import ../../share/permission { Answer }
import ../../src/account
import ../../src/permissions { OwnPassage, OwnWords }
import ./answers { AnswerBadge, own_answer_text }
import ./dependent_lessons { DependentLessons }
import ./failures { with_permissions_standing }
import ./layout { Shell }
import ./several_list { Way, lists }
import ./year_strip { YearStrip }

// These are shown in this order, so whatever needs the speaker comes first.
table Group | heading: Str              | button: Str {
  renewal   | "Coming renewals"         | "Renew"
  waiting   | "Waiting for your answer" | "Answer"
  permitted | "Permitted"               | "Change"
  resting   | "Not in use"              | "Review"
}

fn group_of(passage: OwnPassage, today: Date) -> Group {
  if passage.has_renewal_coming { return :renewal }
  match passage.question.answer {
    :silent => :waiting
    :granted(terms) if today <= terms.until => :permitted
    else => :resting
  }
}

// Renewals go by their end dates, and the rest by title.
fn passages_in(group: Group, words: OwnWords) -> List<OwnPassage> {
  var found = words.passages.filter(passage => group_of(passage, words.today) == group)
  found.sort_by(passage => passage.question.title[..])
  if group is :renewal {
    found.sort_by(passage => passage.question.answer.last_day() else words.today)
  }

  found
}

view MyWordsScreen() at "/my-words" in Shell {
  live me = await Server.account.me()
  live words = await Server.permissions.mine()

  <title>"My words"</title>
  <main class="flow reading">
    <hgroup>
      <h1>"Osiyo, {@me.name}"</h1>
      <p>"These are the recordings that you're heard in. Nothing is renewed unless you say so."</p>
    </hgroup>
    if @words.passages.is_empty() {
      <p class="empty">"When the coordinator lists a recording of you, it will be here."</p>
    }
    <SeveralOffers passages={@words.passages}/>
    for group in Group.all key group {
      passages = passages_in(group, @words)
      if not passages.is_empty() {
        <section class="stack group-{group.name}">
          <h2>"{group.heading} " <span class="count">"{passages.size}"</span></h2>
          for passage in passages key passage.question.passage_id {
            <PassageCard passage={passage} group={group} today={@words.today}/>
          }
        </section>
      }
    }
    if @words.passages.any(passage => passage.question.answer is :granted(_)) { <WithdrawAll/> }
  </main>
}

view SeveralOffers(passages: [OwnPassage]) {
  live ways = Way.all.filter(way => passages.any(passage => lists(way, passage.question.answer)))

  if not @ways.is_empty() {
    <div class="row several" role="group" aria-label="Answer for several passages at once">
      for way in @ways key way {
        <a class="button" href="/my-words/several/{way.name}">{way.offer}</a>
      }
    </div>
  }
}

view PassageCard(passage: OwnPassage, group: Group, today: Date) {
  live question = passage.question

  <article class="card stack">
    <div class="card-head">
      <div>
        <div class="row">
          <h3>{@question.title}</h3>
          if group is :renewal and @question.answer is :granted(terms) {
            verb = if terms.until < today { "Ended" } else { "Ends" }
            <span class="badge warning">"{verb} {locale.relative_date(terms.until, today)}"</span>
          }
        </div>
        <p class="answer">{own_answer_text(@question.answer, today)}</p>
      </div>
      <a
        class="button"
        class.primary={group is :waiting | :renewal}
        href="/my-words/{@question.passage_id}"
        aria-label="{group.button} {@question.title}"
      >
        {group.button}
      </a>
    </div>
    if @question.answer is :granted(terms) and today <= terms.until {
      <YearStrip answers={[@question.answer]} today={today}/>
    }
    <DependentLessons passage={passage} answer={@question.answer}/>
  </article>
}

view WithdrawAll() {
  fn withdraw_all() {
    detail = "From now on, no recording of you that's listed here may be used. You can give permission again later, one recording at a time."
    if await dialog.confirm(
      "Withdraw everything?",
      detail,
      accept: "Yes, withdraw everything",
      is_destructive: true,
    ) {
      await Server.permissions.withdraw_all() catch e { fail with_permissions_standing(e) }
      toasts.show("You've said no to everything.", kind: :success)
    }
  }

  <section class="card-head">
    <p class="muted">
      "You can stop the use of all your recordings at once. You never need a reason."
    </p>
    <button on.click={await withdraw_all()}>"Withdraw everything"</button>
  </section>
}
