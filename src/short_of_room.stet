// Withdrawing many of a speaker's permissions when the store is full. It then only takes small
// changes, so what can't be saved at once is saved a passage at a time.
import error
import tasks
import server/backend { User }
import ./state { No, Tally, database }

// Returns none if `save` had no room. A change that runs out of memory as it's worked out is
// stopped and not refused, so this gives it a task of its own.
pub fn if_it_fits<T: Copy + Owned>(save: concurrent fn() -> T fails error.Error) -> T? {
  saved = tasks.isolated(save) catch e {
    match e {
      error.Error(refusal) => if refusal.status != 507 { fail refusal }
      tasks.StopReport(stop) => if stop.reason is not :memory { fail error.other("{stop}") }
    }

    return none
  }

  saved
}

pub fn fits(save: concurrent fn() fails error.Error) -> Bool { if_it_fits(save) is not none }

// One passage that doesn't fit mustn't hold up the others, so this skips it. The caller has to end
// with `State.withdraw_all`, which then either saves it or is refused.
pub fn withdraw_one_by_one(user: User, no: No, speaker_id: Str) {
  for id in database.state().order_of_saving(no, speaker_id, none) {
    _ = if_it_fits(() => say_no_to(user, no, id, speaker_id))
  }
}

// Any passage that doesn't fit is tried again after the others, and this fails if it still doesn't.
pub fn say_no_one_by_one(user: User, ids: [Text]) -> Tally {
  var tally = Tally {}, put_off = List<Text>()
  for id in database.state().order_of_saving(:chosen_when_full, user.id, ids) {
    if if_it_fits(() => say_no_to(user, :chosen_when_full, id, user.id)) is some(one) {
      tally.add(one)
    } else {
      put_off.push(id)
    }
  }

  for id in put_off { tally.add(say_no_to(user, :chosen_when_full, id, user.id)) }
  tally
}

fn say_no_to(user: User, no: No, id: Str, speaker_id: Str) -> Tally {
  database.change(user, (db, tx) => db.say_no_to(edit tx, no, id, speaker_id))
}
