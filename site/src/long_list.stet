// A list of lessons that's too long to come with its screen, which then opens without it.

pub view ListOffer(count: Int, on.ask) {
  <p class="row long-list">
    <span>"{count.with_noun("coming lesson lists", "coming lessons list")} it."</span>
    <button type="button" on.click={on.ask()}>"Show the lessons"</button>
  </p>
}

pub view ListAwaited(has_failed: Bool) {
  <p class="muted long-list" role="status">
    if has_failed { "The lessons couldn't be shown. There may be too many." } else { "Loading…" }
  </p>
}
