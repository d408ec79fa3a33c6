// One passage, with each of its speakers' answers.
import avatar { Avatar }
import icons { Icon }
import time { Date }
import widgets/dialog
import ../../share/permission { Voice, obstacles }
import ../../src/account
import ../../src/history
import ../../src/passages
import ./answers { AnswerBadge, terms_text }
import ./history_list { HistoryList }
import ./layout { BackLink, Shell }
import ./passage_lessons { PassageLessons }
import ./verdict { Verdict }
import ./year_strip { YearStrip }

view PassageScreen(id: Text) at "/passages/{id}" in Shell {
  live me = await Server.account.me()
  live shown = await Server.passages.one(id)
  live entries = await Server.history.of_passage(id)
  live details = @shown.passage.details
  live voices = @shown.passage.voices

  <title>{@details.title}</title>
  <main class="flow reading">
    <BackLink href="/passages">"Passages"</BackLink>
    <header>
      <hgroup>
        <h1>{@details.title}</h1>
        if not @details.about.is_blank() { <p class="written">{@details.about}</p> }
        if not @details.kept_at.is_blank() { <p class="written">"Kept at: {@details.kept_at}"</p> }
      </hgroup>
      if @me.coordinates {
        <a class="button" href="/passages/{id}/edit"><Icon name={icons.pencil}/>"Edit"</a>
      }
    </header>
    <div class="card stack together">
      <h2>"When it can be used"</h2>
      <Verdict
        obstacles={obstacles(@voices, @shown.today)}
        day={@shown.today}
        if_so="Usable today"
        if_not="Not usable today"
      />
      <YearStrip answers={@voices.map(voice => voice.answer)} today={@shown.today}/>
    </div>
    <section class="stack">
      <h2>"Who is heard"</h2>
      for voice in @voices {
        <VoiceCard voice={voice} today={@shown.today}>
          if @me.coordinates { <WithdrawFor passage_id={id} voice={voice}/> }
        </VoiceCard>
      }
    </section>
    <PassageLessons passage_id={id} today={@shown.today} coordinates={@me.coordinates}/>
    if @me.coordinates { <HistoryList entries={@entries}/> }
  </main>
}

view VoiceCard(voice: Voice, today: Date, children: view()) {
  <article class="card stack">
    <div class="row">
      <Avatar name={voice.name}/>
      <h3>{voice.name}</h3>
      <AnswerBadge answer={voice.answer} today={today}/>
      children()
    </div>
    if voice.answer is :granted(terms) {
      <p class="terms">"Chose {terms_text(terms)}."</p>
      if not terms.note.is_blank() { <p class="wish written">"“{terms.note}”"</p> }
      <YearStrip answers={[voice.answer]} today={today}/>
    } else if voice.answer is :not_me {
      <p>
        "They say that this isn't their voice. A coordinator needs to find out who is heard, and correct the passage."
      </p>
    }
  </article>
}

// This stays after a no, since writing one down again stops a grant that's on its way.
view WithdrawFor(passage_id: Str, voice: Voice) {
  live has_granted = voice.answer is :granted(_)
  live label = if @has_granted { "Record a withdrawal" } else { "Write down a no" }

  fn withdraw() {
    (question, accept) = if @has_granted {
      ("Has {voice.name} asked to withdraw?", "Withdraw it")
    } else {
      ("Has {voice.name} said no?", "Write it down")
    }

    record = if voice.answer is :withdrawn {
      "The history already has their no, and gets no new entry."
    } else {
      "The history will show that you wrote this down."
    }

    detail = "{record} {voice.name} then can't be taken off this passage. You can't undo it, since only {voice.name} can give permission."
    if await dialog.confirm(question, detail, accept: accept, is_destructive: true) {
      await Server.passages.withdraw_for(passage_id, voice.speaker_id)
    }
  }

  <button class="ghost end" aria-label="{@label} for {voice.name}" on.click={await withdraw()}>
    {@label}
  </button>
}
