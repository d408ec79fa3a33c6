// The edit that says yes to several passages at once. A no for several is in saying_no.stet.
part of state

// Each passage as it was when it was ticked.
pub type Ticked = List<Question> where not it.is_empty(), "Tick at least one passage."

// What became of the ticked passages. One is skipped if the speaker is no longer listed in it.
pub data Tally { changed: Int = 0, left_alone: Int = 0, skipped: Int = 0 }

pub Tally is Json

pub fn Tally.add(edit self, more: Tally) {
  @changed += more.changed
  @left_alone += more.left_alone
  @skipped += more.skipped
}

// Saves a yes from whoever is making this change, for all of these passages or for none.
pub fn State.say_yes(edit self, edit tx: Tx, seen: Seen<Ticked>, yes: Yes) -> Tally {
  claim succeeds == (old self).accepts(seen.value, tx.user_id, yes, today(tx.now))
  claim if fails { identical(self, old self) }
  claim if succeeds {
    every shown in seen.value {
      @saved_answer(shown.passage_id, tx.user_id) == answer_after(shown.answer, yes)
    }
  }

  claim @only_answered(old self, tx.user_id, seen.value.map(shown => shown.passage_id))
  claim @is_recorded_since(old self, tx.user_id, tx.now)

  (ticked, day) = (seen.value, today(tx.now))
  permission.check_not_passed(yes.until(), day)
  if Set.of(ticked.map(shown => shown.passage_id)).size < ticked.size {
    fail calls.invalid("List each passage once.")
  }

  var faults = List<CallError>()
  for done, shown in ticked {
    invariant faults.is_empty() == every i in 0..done {
      @is_up_to_date(ticked[i], tx.user_id) and can_take(ticked[i].answer, yes, day)
    }

    if @fault_in(shown, tx.user_id, yes, day) is some(fault) { faults.push(fault) }
  }

  if not faults.is_empty() { fail calls.invalid_fields(faults) }

  // That has named any that changed, but this is the check that main.stet's claim goes by.
  seen.check_unchanged(ticked.map(shown => @question(shown.passage_id, tx.user_id)))

  var changed = 0
  for done, shown in ticked {
    invariant every i in 0..done {
      @saved_answer(ticked[i].passage_id, tx.user_id) == answer_after(ticked[i].answer, yes)
    }

    invariant every i in done..ticked.size { @is_up_to_date(ticked[i], tx.user_id) }
    invariant @only_answered(old self, tx.user_id, ticked.map(it => it.passage_id))
    invariant @is_recorded_since(old self, tx.user_id, tx.now)

    if yes.effect_on(shown.answer, day) is :saves(terms) {
      spec previous = self
      @put_answer(edit tx, shown.passage_id, copy tx.user_id, :granted(terms))
      proof records_add_up(old self, previous, self, tx.user_id, tx.now)
      @alert_if_lost(tx, shown.passage_id, shown.answer, :granted(terms))
      changed += 1
    }
  }

  Tally { changed, left_alone: ticked.size - changed }
}

// These three say again what share/one_yes.stet does, so that a mistake there would be noticed.
spec fn State.accepts(self, ticked: [Question], speaker_id: Str, yes: Yes, day: Date) -> Bool {
  yes.until() >= day
    and (every i in 0..ticked.size {
      every j in 0..i { ticked[i].passage_id != ticked[j].passage_id }
    })
    and every shown in ticked {
      @is_up_to_date(shown, speaker_id) and can_take(shown.answer, yes, day)
    }
}

spec fn can_take(answer: Answer, yes: Yes, day: Date) -> Bool {
  match yes {
    :grant(terms) => answer is :silent and terms.cover_a_day(day)
    :renewal(until) => answer is :granted(terms)
      and (terms.until >= until or Terms { ..terms, until }.cover_a_day(day))
  }
}

spec fn answer_after(answer: Answer, yes: Yes) -> Answer {
  match (yes, answer) {
    (:grant(terms), _) => :granted(terms)
    (:renewal(until), :granted(terms)) if terms.until < until => :granted(Terms { ..terms, until })
    else => answer
  }
}

// Whether no answer has been touched but this speaker's, to these passages.
pub spec fn State.only_answered(self, earlier: State, speaker_id: Str, ids: [Text]) -> Bool {
  every id: Text, someone: Text {
    @decisions.row((id, someone)) == earlier.decisions.row((id, someone))
      or (someone == speaker_id and ids.has(id))
  }
}

// Why a passage keeps a yes from being saved. If it has changed, the refusal's field is its id, for
// the page to untick. It goes by the title that was sent, since the caller may not see today's.
fn State.fault_in(self, shown: Question, speaker_id: Str, yes: Yes, day: Date) -> CallError? {
  claim succeeds
    and (result is none) == (@is_up_to_date(shown, speaker_id) and can_take(shown.answer, yes, day))

  (id, title) = (shown.passage_id, shown.title)
  if not @is_heard(id, speaker_id) or @question(id, speaker_id) != shown {
    return calls.invalid(
      "“{title}” has changed since you ticked it, and is now unticked.",
      field: id,
    )
  }

  match yes.effect_on(shown.answer, day) {
    :wrong_kind => calls.invalid("“{title}” isn't one of the passages in this list.")
    :covers_no_day =>
      calls.invalid("Your permission for “{title}” would end before any of its months comes.")
    :saves(_) | :leaves_alone => none
  }
}
