// The edits that answer for several passages at once. Each comes down to those in answers.stet.
part of state

// Each passage as it was when it was ticked.
pub type Ticked = List<Question> where not it.is_empty(), "Tick at least one passage."

// What became of the ticked passages. One is skipped if the speaker is no longer listed in it.
pub data Tally { changed: Int = 0, left_alone: Int = 0, skipped: Int = 0 }

pub Tally is Json

pub fn Tally.add(edit self, more: Tally) {
  @changed += more.changed
  @left_alone += more.left_alone
  @skipped += more.skipped
}

// Saves a yes from whoever is making this change, for all of these passages or for none.
pub fn State.say_yes(edit self, edit tx: Tx, seen: Seen<Ticked>, yes: Yes) -> Tally {
  (ticked, day) = (seen.value, today(tx.now))
  permission.check_not_passed(yes.until(), day)
  if Set.of(ticked.map(shown => shown.passage_id)).size < ticked.size {
    fail calls.invalid("List each passage once.")
  }

  faults = ticked.filter_map(shown => @fault_in(shown, tx.user_id, yes, day))
  if not faults.is_empty() { fail calls.invalid_fields(faults) }

  // That has named any that changed, but this is the check that main.stet's claim goes by.
  seen.check_unchanged(ticked.map(shown => @question(shown.passage_id, tx.user_id)))

  var changed = 0
  for shown in ticked {
    if yes.effect_on(shown.answer, day) is :saves(terms) {
      @put_answer(edit tx, shown.passage_id, copy tx.user_id, :granted(terms))
      changed += 1
    }
  }

  Tally { changed, left_alone: ticked.size - changed }
}

// Why a passage keeps a yes from being saved. If it has changed, the refusal's field is its id, for
// the page to untick. It goes by the title that was sent, since the caller may not see today's.
fn State.fault_in(self, shown: Question, speaker_id: Str, yes: Yes, day: Date) -> CallError? {
  (id, title) = (shown.passage_id, shown.title)
  if not @is_heard(id, speaker_id) or @question(id, speaker_id) != shown {
    return calls.invalid(
      "“{title}” has changed since you ticked it, and is now unticked.",
      field: id,
    )
  }

  match yes.effect_on(shown.answer, day) {
    :wrong_kind => calls.invalid("“{title}” isn't one of the passages in this list.")
    :covers_no_day =>
      calls.invalid("Your permission for “{title}” would end before any of its months comes.")
    :saves(_) | :leaves_alone => none
  }
}

// Withdraws from each of these passages, for whoever is making this change.
pub fn State.say_no(edit self, edit tx: Tx, passage_ids: [Text]) -> Tally fails nothing {
  speaker_id = copy tx.user_id
  var done = Set<Text>(), changed = 0
  for id in passage_ids {
    if done.has(id) { continue }
    done.add(id)
    if @is_heard(id, speaker_id) {
      @put_withdrawal(edit tx, id, speaker_id)
      changed += 1
    }
  }

  Tally { changed, skipped: done.size - changed }
}

// Does one passage's share of that on a full server, which has no room to repeat a no in the
// history. Counting one takes a single row, however often that's done.
pub fn State.say_no_when_full(edit self, edit tx: Tx, passage_id: Str) -> Tally fails nothing {
  speaker_id = copy tx.user_id
  if not @is_heard(passage_id, speaker_id) { return Tally { skipped: 1 } }
  if @decision(passage_id, speaker_id).answer is :withdrawn {
    tx.allow_when_full()
    @count_idle_withdrawal(passage_id, speaker_id)
    return Tally { left_alone: 1 }
  }

  @put_withdrawal(edit tx, passage_id, speaker_id)
  Tally { changed: 1 }
}

// Gives each once. Permissions come first, in case the room runs out.
pub fn State.permissions_first(self, speaker_id: Str, passage_ids: [Text]) -> List<Text> {
  Set.of(passage_ids)
    .into_list()
    .sorted_by(id => @decision(id, speaker_id).answer is not :granted(_))
}
