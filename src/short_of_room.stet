// Withdrawing all of a speaker's permissions when the store is full. It then only takes small
// changes, so what can't be saved at once is saved a passage at a time.
import error
import tasks
import server/backend { User }
import ./state { database }

// Returns false if `save` had no room. A change that runs out of memory as it's worked out is
// stopped and not refused, so this gives it a task of its own.
pub fn fits(save: concurrent fn() fails error.Error) -> Bool {
  tasks.isolated(save) catch e {
    match e {
      error.Error(refusal) => if refusal.status != 507 { fail refusal }
      tasks.StopReport(stop) => if stop.reason is not :memory { fail error.other("{stop}") }
    }

    return false
  }

  true
}

// One passage that doesn't fit mustn't hold up the others, so this skips it. The caller has to end
// with `State.withdraw_whats_left`, which then either saves it or is refused.
pub fn withdraw_one_by_one(user: User, speaker_id: Str) {
  for id in database.state().left_to_withdraw(user.id, speaker_id) {
    _ = fits(() => database.change(user, (db, tx) => db.withdraw_if_left(edit tx, id, speaker_id)))
  }
}
