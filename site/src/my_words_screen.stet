// A speaker's first screen, which has every passage that they're heard in.
import time { Date }
import widgets/dialog
import widgets/toasts
import ../../share/permission { Answer }
import ../../src/account
import ../../src/permissions { OwnPassage }
import ./answers { AnswerBadge, own_answer_text }
import ./layout { Shell }
import ./year_strip { YearStrip }

// These are shown in this order, so whatever needs the speaker comes first.
table Group | heading: Str              | button: Str {
  waiting   | "Waiting for your answer" | "Answer"
  permitted | "Permitted"               | "Change"
  resting   | "Not in use"              | "Review"
}

fn group_of(passage: OwnPassage, today: Date) -> Group {
  match passage.question.answer {
    :silent => :waiting
    :granted(terms) if today <= terms.until => :permitted
    else => :resting
  }
}

view MyWordsScreen() at "/my-words" in Shell {
  live me = await Server.account.me()
  live words = await Server.permissions.mine()
  live by_title = @words.passages.sorted_by(passage => passage.question.title[..])

  <title>"My words"</title>
  <main class="flow reading">
    <hgroup>
      <h1>"Osiyo, {@me.name}"</h1>
      <p>"These are the recordings that you're heard in. Nothing is renewed unless you say so."</p>
    </hgroup>
    if @words.passages.is_empty() {
      <p class="empty">"When the coordinator lists a recording of you, it will be here."</p>
    }
    for group in Group.all key group {
      passages = @by_title.filter(passage => group_of(passage, @words.today) == group)
      if not passages.is_empty() {
        <section class="stack group-{group.name}">
          <h2>"{group.heading} " <span class="count">"{passages.size}"</span></h2>
          for passage in passages key passage.question.passage_id {
            <PassageCard passage={passage} group={group} today={@words.today}/>
          }
        </section>
      }
    }
    if @words.passages.any(passage => passage.question.answer is :granted(_)) { <WithdrawAll/> }
  </main>
}

view PassageCard(passage: OwnPassage, group: Group, today: Date) {
  live question = passage.question

  <article class="card stack">
    <div class="card-head">
      <div>
        <h3>{@question.title}</h3>
        <p class="answer">{own_answer_text(@question.answer, today)}</p>
      </div>
      <a
        class="button"
        class.primary={group is :waiting}
        href="/my-words/{@question.passage_id}"
        aria-label="{group.button} {@question.title}"
      >
        {group.button}
      </a>
    </div>
    if group is :permitted { <YearStrip answers={[@question.answer]} today={today}/> }
  </article>
}

view WithdrawAll() {
  fn withdraw_all() {
    detail = "From now on, no recording of you that's listed here may be used. You can give permission again later, one recording at a time."
    if await dialog.confirm(
      "Withdraw everything?",
      detail,
      accept: "Yes, withdraw everything",
      is_destructive: true,
    ) {
      await Server.permissions.withdraw_all()
      toasts.show("All of your permissions are withdrawn.", kind: :success)
    }
  }

  <section class="card-head">
    <p class="muted">
      "You can stop the use of all your recordings at once. You never need a reason."
    </p>
    <button on.click={await withdraw_all()}>"Withdraw everything"</button>
  </section>
}
