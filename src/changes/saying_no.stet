// Every way of saying no. None takes a `Seen`, since a no has to work from any screen, however old.
// short_of_room.stet falls back on the two that are for a full server.
part of state

// What a no does about one passage that its speaker is heard in.
pub type Effect =
  | saves   // Their answer becomes no, with a history entry even if it was no already.
  | counts  // Their answer and history stay, but a yes that's on its way will be refused.
  | leaves  // Nothing is saved for this passage.

// The ways, and what each does to each answer. A speaker says the first four, and a coordinator the
// last two. `chosen` is for one passage or several. A full server has no room to repeat a no in the
// history.
pub table No           | granted: Effect | silent: Effect | withdrawn: Effect | not_me: Effect {
  chosen               | :saves          | :saves         | :saves            | :saves
  chosen_when_full     | :saves          | :saves         | :counts           | :saves
  everything           | :saves          | :saves         | :saves            | :leaves
  everything_when_full | :saves          | :saves         | :leaves           | :leaves
  written_down         | :saves          | :saves         | :counts           | :saves
  account_closed       | :saves          | :leaves        | :leaves           | :leaves
}

fn No.effect_on(self, answer: Answer) -> Effect {
  match answer {
    :granted(_) => @granted
    :silent => @silent
    :withdrawn => @withdrawn
    :not_me => @not_me
  }
}

fn No.may_be_said(self, tx: Tx, speaker_id: Str) -> Bool {
  if self is :written_down | :account_closed {
    roles.coordinates(tx.role)
  } else {
    speaker_id == tx.user_id
  }
}

// ## For one passage

// For whoever is making this change.
pub fn State.withdraw(edit self, edit tx: Tx, passage_id: Str) {
  claim succeeds == old @is_heard(passage_id, tx.user_id)
  claim if succeeds {
    @decisions.row((passage_id, tx.user_id))?.answer is some(:withdrawn)
  }

  if not @is_heard(passage_id, tx.user_id) { fail calls.not_found(not_heard) }
  _ = @put_no(edit tx, :chosen, passage_id, copy tx.user_id)
}

// Writes down a no for a speaker, whatever their answer was.
pub fn State.withdraw_for(edit self, edit tx: Tx, passage_id: Str, speaker_id: Str) {
  claim succeeds == roles.coordinates(tx.role)
  claim if succeeds { not @has_permission(passage_id, speaker_id) }
  claim @decisions.differs_only_at(old @decisions, (passage_id, speaker_id))
  claim @is_recorded_since(old self, tx.user_id, tx.now)
  claim if (old self).saved_answer(passage_id, speaker_id) is :withdrawn {
    identical(@history, old @history)
  }

  check_coordinates(tx)
  _ = @say_no_to(edit tx, :written_down, passage_id, speaker_id)
}

// Does one passage's share of any no, unless the speaker is no longer listed in it.
pub fn State.say_no_to(edit self, edit tx: Tx, no: No, passage_id: Str, speaker_id: Str) -> Tally
    fails nothing {
  require no.may_be_said(tx, speaker_id)
  claim if no is :chosen | :chosen_when_full | :written_down {
    @has_taken_no(old self, passage_id, speaker_id)
  }

  claim @decisions.differs_only_at(old @decisions, (passage_id, speaker_id))
  claim @only_withdrew(old self, speaker_id)
  claim if no is :account_closed { @only_changed_permissions(old self, speaker_id) }
  claim @is_recorded_since(old self, tx.user_id, tx.now)

  if not @is_heard(passage_id, speaker_id) { return Tally { skipped: 1 } }
  effect = @put_no(edit tx, no, passage_id, speaker_id)
  if effect is :saves { Tally { changed: 1 } } else { Tally { left_alone: 1 } }
}

// ## For many passages

// Withdraws from each of these passages, for whoever is making this change.
pub fn State.say_no(edit self, edit tx: Tx, passage_ids: [Text]) -> Tally fails nothing {
  claim every id in passage_ids { @has_taken_no(old self, id, tx.user_id) }
  claim @only_answered(old self, tx.user_id, passage_ids)
  claim @only_withdrew(old self, tx.user_id)
  claim @is_recorded_since(old self, tx.user_id, tx.now)

  speaker_id = copy tx.user_id
  var done = Set<Text>(), changed = 0
  for at, id in passage_ids {
    invariant every it: Text { done.has(it) == passage_ids[..at].has(it) }
    invariant every it: Text {
      decision = @decisions.row((it, speaker_id))
      if done.has(it) and @lists_speaker(it, speaker_id) {
        decision is some(saved)
          and saved.answer is :withdrawn
          and saved.revision > ((old @decisions).row((it, speaker_id))?.revision else 0)
      } else {
        decision == (old @decisions).row((it, speaker_id))
      }
    }

    invariant @only_answered(old self, speaker_id, passage_ids)
    invariant @only_withdrew(old self, speaker_id)
    invariant @is_recorded_since(old self, tx.user_id, tx.now)

    if done.has(id) { continue }
    done.add(id)
    if @is_heard(id, speaker_id) {
      spec previous = self
      _ = @put_no(edit tx, :chosen, id, speaker_id)
      proof records_add_up(old self, previous, self, tx.user_id, tx.now)
      changed += 1
    }
  }

  Tally { changed, skipped: done.size - changed }
}

// Says no to all of a speaker's passages, as far as that way of saying it goes.
pub fn State.withdraw_all(edit self, edit tx: Tx, no: No, speaker_id: Str) fails nothing {
  proved require no is :everything | :everything_when_full | :account_closed
  require no.may_be_said(tx, speaker_id)
  claim every id: Text {
    not @has_permission(id, speaker_id) and @has_outdated(old self, id, speaker_id)
  }

  claim if no is :account_closed {
    @only_changed_permissions(old self, speaker_id)
  } else {
    @has_refused_all(speaker_id)
  }

  claim @only_withdrew(old self, speaker_id)
  claim @is_recorded_since(old self, tx.user_id, tx.now)

  passage_ids = @passages_with(speaker_id)
  for done, passage_id in passage_ids {
    invariant every i in 0..done {
      answer = @saved_answer(passage_ids[i], speaker_id)
      answer is :withdrawn | :not_me or (answer is :silent and no is :account_closed)
    }

    invariant identical(@idle_withdrawals, old @idle_withdrawals)
    invariant if no is :account_closed { @only_changed_permissions(old self, speaker_id) }
    invariant @only_withdrew(old self, speaker_id)
    invariant @is_recorded_since(old self, tx.user_id, tx.now)

    spec previous = self
    _ = @put_no(edit tx, no, passage_id, speaker_id)
    proof records_add_up(old self, previous, self, tx.user_id, tx.now)
  }

  // This one row refuses a yes that's on its way, even for the passages that were left.
  @full_withdrawals.put(speaker_id, (@full_withdrawals.get(speaker_id) else 0) + 1)
}

// The passages that a no has something to save for, each once. Permissions come first, in case the
// room runs out. `chosen` is none if the no is for all of the speaker's.
pub fn State.order_of_saving(self, no: No, speaker_id: Str, chosen: [Text]?) -> List<Text> {
  ids = if chosen is some(ticked) { Set.of(ticked).into_list() } else { @passages_with(speaker_id) }
  ids
    .filter(id => no.effect_on(@decision(id, speaker_id).answer) is not :leaves)
    .sorted_by(id => @decision(id, speaker_id).answer is not :granted(_))
}

// ## Where every no is saved

fn State.put_no(edit self, edit tx: Tx, no: No, passage_id: Str, speaker_id: Str) -> Effect {
  claim @is_recorded_since(old self, tx.user_id, tx.now)

  // It goes through no rows, so it takes the same time and room however many lessons and teachers
  // there are.
  claim never uses store.Table.all
  claim never uses store.Table.all_with_key
  claim never uses store.Table.all_by except [State.is_in_a_lesson]

  answer = @decision(passage_id, speaker_id).answer
  effect = no.effect_on(answer)
  match effect {
    :saves => {
      // A full server still has to take a no. Repeating one isn't let through, or that could use up
      // the last of the room.
      if answer is not :withdrawn {
        tx.allow_when_full()
        if @is_in_a_lesson(passage_id) { @new_noes.put(passage_id, NewNo { at: tx.now }) }
      }

      @put_answer(edit tx, passage_id, speaker_id, :withdrawn)
    }
    :counts => {
      // Counting takes a single row, however often it's done.
      if no is :chosen_when_full { tx.allow_when_full() }
      count = @idle_withdrawals.get((passage_id, speaker_id)) else 0
      @idle_withdrawals.put((passage_id, speaker_id), count + 1)
    }
    :leaves => {}
  }

  effect
}

// ## What the claims go by
// These read the saved rows and not the table of ways, so that a mistake there would be noticed.

// Whether their answer is now no, if they're listed, and a yes that's on its way will be refused.
spec fn State.has_taken_no(self, earlier: State, passage_id: Str, speaker_id: Str) -> Bool {
  if @lists_speaker(passage_id, speaker_id) {
    @saved_answer(passage_id, speaker_id) is :withdrawn
      and @has_outdated(earlier, passage_id, speaker_id)
  }
}

spec fn State.has_refused_all(self, speaker_id: Str) -> Bool {
  every id: Text {
    if @lists_speaker(id, speaker_id) { @saved_answer(id, speaker_id) is :withdrawn | :not_me }
  }
}

// Whether all that has happened to the answers is that some of this speaker's were withdrawn.
spec fn State.only_withdrew(self, earlier: State, speaker_id: Str) -> Bool {
  every id: Text, someone: Text {
    @saved_answer(id, someone) == earlier.saved_answer(id, someone)
      or (someone == speaker_id and @saved_answer(id, someone) is :withdrawn)
  }
}

spec fn State.only_changed_permissions(self, earlier: State, speaker_id: Str) -> Bool {
  every id: Text {
    earlier.saved_answer(id, speaker_id) is :granted(_)
      or @saved_answer(id, speaker_id) == earlier.saved_answer(id, speaker_id)
  }
}
