// Where a speaker answers for several passages at once. They tick some, review them, and save.
import calls { CallError, Problem, Seen }
import editing { Draft }
import router
import time { Date }
import ../../share/one_yes { Yes }
import ../../share/permission { Terms }
import ../../src/permissions
import ../../src/several { PassageIds, Tally, Ticked }
import ./failures { with_permissions_standing, with_what_was_saved }
import ./grant_form { EndDate, MonthsAndNote }
import ./layout { BackLink, Shell }
import ./several_list { ChoiceList, Ticks, Way, choices }
import ./several_review { Reply, ReviewList }

// A review keeps the reply as it was when it began. `gone_back` and `refused` show the ticks again.
type Stage = ticking | reviewing(Reply) | gone_back | refused(List<Problem>) | saved(Tally)

// The review has an address of its own, so that the browser's Back returns to the ticks.
view SeveralScreen(way: Way, review: Bool = false) at "/my-words/several/{way}" in Shell {
  live words = await Server.permissions.mine()
  var ticks = Ticks()
  live listed = choices(way, @words, @ticks)
  live ticked = @listed.filter(choice => choice.standing is not :unticked)

  // Going back only changes the address, so the browser's Forward returns to the same review.
  var reached = Stage.ticking
  live stage = match @reached {
    :reviewing(_) if not review or @ticks.is_empty() => Stage.gone_back
    else => @reached
  }

  fn begin_review(chosen: Reply) {
    if @ticks.is_empty() { fail calls.invalid("Tick at least one passage.") }
    if chosen is :yes(given) { permission.check_not_passed(given.until(), @words.today) }
    @reached = :reviewing(chosen)
    router.push("/my-words/several/{way.name}?review=true")
  }

  fn leave_review() { router.return_to("/my-words/several/{way.name}") }

  fn say_no() {
    ids = PassageIds.of(@ticked.map(choice => choice.id)) else return
    tally = await Server.several.say_no(ids) catch e { fail with_permissions_standing(e) }
    show_saved(tally)
  }

  fn say_yes(given: Yes) {
    shown = Ticked.of(@ticked.filter_map(choice => @ticks.get(choice.id)?.question)) else return

    // allow(unchecked-edit): these are the passages as they were ticked, which no refresh changes.
    tally = await Server.several.say_yes(Seen.of(shown), given) catch e {
      if e.kind is not :invalid { fail with_what_was_saved(e) }
      show_refusals(problems_in(e))
      return
    }

    show_saved(tally)
  }

  fn show_saved(tally: Tally) {
    @reached = :saved(tally)
    leave_review()
  }

  fn show_refusals(problems: List<Problem>) {
    for problem in problems {
      if problem.field is some(changed_id) { _ = @ticks.swap_remove(changed_id) }
    }

    // An earlier yes may have been saved while this one was on its way.
    if @reached is not :saved(_) { @reached = :refused(problems) }

    // Going Back would scroll away from the refusals.
    router.replace("/my-words/several/{way.name}")
  }

  <title>{way.heading}</title>
  <main class="flow reading">
    <BackLink href="/my-words">"My words"</BackLink>
    <hgroup><h1>{way.heading}</h1></hgroup>
    if @stage is :saved(tally) {
      <Saved tally={tally}/>
    } else {
      <div class="stack" hidden={@stage is :reviewing(_)}>
        if @stage is :refused(problems) { <Refusals problems={problems}/> }
        <ChoiceList
          choices={@listed}
          ticks={edit @ticks}
          today={@words.today}
          on.skip={Window.focus("after-list")}
        />
        <div id="after-list" tabindex="-1" autofocus={@stage is :gone_back}>
          match way {
            :renew => <RenewalForm
              today={@words.today}
              on.review={await begin_review(:yes(:renewal(value.until)))}
            />
            :give => <TermsForm
              today={@words.today}
              on.review={await begin_review(:yes(:grant(value)))}
            />
            :refuse => <form on.submit={begin_review(:no)}><ReviewButton/></form>
          }
        </div>
      </div>
      if @stage is :reviewing(reply) {
        <form
          class="card"
          on.submit={if reply is :yes(given) { await say_yes(given) } else { await say_no() }}
        >
          <h2 tabindex="-1" autofocus>
            "Before you save: {@ticked.size.with_noun("passage", "passages")}"
          </h2>
          <ReviewList ticked={@ticked} reply={reply} today={@words.today}/>
          <footer>
            <button type="button" on.click={leave_review()}>"Go back"</button>
            <button class="primary">{way.save}</button>
          </footer>
        </form>
      }
    }
  </main>
}

fn problems_in(refusal: CallError) -> List<Problem> {
  if refusal.status == 413 {
    return [
      Problem {
        field: none,
        message: "That's too much for one save. Tick fewer passages, and try again.",
      },
    ]
  }

  [Problem { field: refusal.field, message: refusal.message }] + (refusal.others else [])
}

data Renewal { until: Date }

view RenewalForm(today: Date, on.review: Renewal) {
  var draft = Draft<Renewal>.blank()

  <form class="card" edits={edit @draft} key={1} on.submit={await on.review(form)}>
    <EndDate until={edit @draft.until} today={today}/>
    <p class="muted">"Each passage keeps its own months and note."</p>
    <ReviewButton/>
  </form>
}

view TermsForm(today: Date, on.review: Terms) {
  var draft = Draft<Terms>.blank()

  <form class="card" edits={edit @draft} key={1} on.submit={await on.review(form)}>
    <EndDate until={edit @draft.until} today={today}/>
    <MonthsAndNote terms={edit @draft}/>
    <ReviewButton/>
  </form>
}

view ReviewButton() { <footer><button class="primary">"Review"</button></footer> }

view Refusals(problems: [Problem]) {
  <div class="alert danger refusals" role="alert" tabindex="0" autofocus>
    <div>
      <strong>"Nothing was saved."</strong>
      <ul>
        for i, problem in problems key i { <li>{problem.message}</li> }
      </ul>
    </div>
  </div>
}

view Saved(tally: Tally) {
  <div class="card stack saved">
    <h2 tabindex="-1" autofocus>"Wado. Your answer is saved."</h2>
    <p>"{passages_were(tally.changed)} changed."</p>
    if tally.left_alone + tally.skipped == 0 { <p>"None was left alone or skipped."</p> }
    if tally.left_alone > 0 { <p>"{passages_were(tally.left_alone)} left alone."</p> }
    if tally.skipped > 0 {
      <p>"{passages_were(tally.skipped)} skipped, since you're no longer listed as heard there."</p>
    }
    <div><a class="button primary" href="/my-words">"Go to my words"</a></div>
  </div>
}

fn passages_were(count: Int) -> Text { count.with_noun("passage was", "passages were") }
