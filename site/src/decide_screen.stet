// Where a speaker decides about one passage.
import calls
import icons { Icon }
import router
import widgets/dialog
import widgets/toasts
import ../../share/wording { and_list }
import ../../src/history
import ../../src/permissions { Question }
import ./answers { AnswerBadge, own_answer_text }
import ./dependent_lessons { DependentLessons }
import ./grant_form { GrantForm }
import ./history_list { HistoryList }
import ./layout { BackLink, Shell }

view DecideScreen(id: Text) at "/my-words/{id}" in Shell {
  live shown = await Server.permissions.one(id)
  live entries = await Server.history.of_passage(id)
  live question = @shown.passage.question
  live others = @shown.passage.others

  <title>{@question.title}</title>
  <main class="flow reading">
    <BackLink href="/my-words">"My words"</BackLink>
    <hgroup>
      <h1>{@question.title}</h1>
      if not @question.about.is_blank() { <p class="written">{@question.about}</p> }
      if not @others.is_empty() {
        <p>"Also heard: {and_list(@others)}. It's only used on days that all of you permit."</p>
      }
    </hgroup>
    <div class="card stack present">
      <div class="card-head">
        <div>
          <AnswerBadge answer={@question.answer} today={@shown.today}/>
          <p class="answer">{own_answer_text(@question.answer, @shown.today)}</p>
        </div>
        if @question.answer is not :withdrawn { <WithdrawButton question={@question}/> }
      </div>
      <DependentLessons passage={@shown.passage} answer={@question.answer}/>
    </div>
    <GrantForm passage={@shown.passage} today={@shown.today}/>
    if @question.answer is not :not_me { <NotMe question={@question}/> }
    <HistoryList entries={@entries}/>
  </main>
}

view WithdrawButton(question: Question) {
  live label = if question.answer is :granted(_) { "Withdraw permission" } else { "Say no" }

  fn withdraw() {
    detail =
      "From now on it can't be used in any lesson. You can give permission later if you wish."
    if await dialog.confirm(
      "Say no to “{question.title}”?",
      detail,
      accept: "Don't use it",
      is_destructive: true,
    ) {
      await Server.permissions.withdraw(question.passage_id)
      toasts.show("Nobody may use “{question.title}”.", kind: :success)
    }
  }

  <button on.click={await withdraw()}><Icon name={icons.hand}/>{@label}</button>
}

view NotMe(question: Question) {
  live decision = calls.deciding_on(question)

  fn say_not_me() {
    var detail =
      "The coordinator can then take you off this passage, and you'll have no more say in it."
    if question.answer is :withdrawn { detail += " It may then be used despite your no." }
    if await dialog.confirm("Is this someone else's voice?", detail, accept: "It isn't me") {
      await Server.permissions.say_not_me(@decision.seen)
      router.push("/my-words")
    }
  }

  <p class="muted">
    "Listed by mistake? "
    <button class="link" on.click={await say_not_me()}>"This isn't my voice"</button>
  </p>
}
