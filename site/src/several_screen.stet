// Where a speaker answers for several passages at once. They tick some, review them, and save.
import calls
import router
import ../../src/permissions
import ../../src/several { PassageIds, Tally }
import ./answers { with_permissions_standing }
import ./layout { BackLink, Shell }
import ./several_list { ChoiceList, Ticks, Way, choices }
import ./several_review { ReviewList }

// The review has an address of its own, so that the browser's Back returns to the ticks.
view SeveralScreen(way: Way, review: Bool = false) at "/my-words/several/{way}" in Shell {
  live words = await Server.permissions.mine()
  var ticks = Ticks()
  var saved: Tally? = none
  live listed = choices(way, @words, @ticks)
  live ticked = @listed.filter(choice => choice.standing is not :unticked)
  live is_reviewing = review and not @ticks.is_empty()

  fn begin_review() {
    if @ticks.is_empty() { fail calls.invalid("Tick at least one passage.") }
    router.push("/my-words/several/{way.name}?review=true")
  }

  fn leave_review() { router.return_to("/my-words/several/{way.name}") }

  fn save() {
    ids = PassageIds.of(@ticked.map(choice => choice.id)) else return
    @saved = await Server.several.say_no(ids) catch e { fail with_permissions_standing(e) }
    leave_review()
  }

  <title>{way.heading}</title>
  <main class="flow reading">
    <BackLink href="/my-words">"My words"</BackLink>
    <h1>{way.heading}</h1>
    if @saved is some(tally) {
      <Saved tally={tally}/>
    } else {
      <div class="stack" hidden={@is_reviewing}>
        <ChoiceList
          choices={@listed}
          ticks={edit @ticks}
          today={@words.today}
          on.skip={Window.focus("after-list")}
        />
        <div id="after-list" tabindex="-1">
          <form on.submit={begin_review()}>
            <footer><button class="primary">"Review"</button></footer>
          </form>
        </div>
      </div>
      if @is_reviewing {
        <form class="card" on.submit={await save()}>
          <h2 tabindex="-1" autofocus>
            "Before you save: {@ticked.size.with_noun("passage", "passages")}"
          </h2>
          <ReviewList ticked={@ticked}/>
          <footer>
            <button type="button" on.click={leave_review()}>"Go back"</button>
            <button class="primary">{way.save}</button>
          </footer>
        </form>
      }
    }
  </main>
}

view Saved(tally: Tally) {
  <div class="card stack saved">
    <h2 tabindex="-1" autofocus>"Wado. Your answer is saved."</h2>
    <p>"{passages_were(tally.changed)} changed."</p>
    if tally.left_alone > 0 { <p>"{passages_were(tally.left_alone)} left alone."</p> }
    if tally.skipped > 0 {
      <p>"{passages_were(tally.skipped)} skipped, since you're no longer listed as heard there."</p>
    }
    <div><a class="button primary" href="/my-words">"Go to my words"</a></div>
  </div>
}

fn passages_were(count: Int) -> Text { count.with_noun("passage was", "passages were") }
