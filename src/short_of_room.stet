// Saving a no for many passages when the store is full. It then only takes small changes, so what
// can't be saved whole is saved a passage at a time.
import error
import tasks
import server/backend { User }
import ./state { No, Tally, database }

// The no that `user` then says to each passage. `chosen` is none if it's for all of the speaker's.
pub data Fallback { user: User, no: No, speaker_id: Str, chosen: [Text]? = none }

pub fn Fallback.save(self, passage_id: Str) -> Tally {
  database.change(@user, (db, tx) => db.say_no_to(edit tx, @no, passage_id, @speaker_id))
}

// One passage that doesn't fit mustn't hold up the others, so it's put off.
pub data Progress { tally: Tally = Tally {}, put_off: List<Text> = [] }

// Tries `whole`. If there's no room for that, this saves what it can of `fallback`, and ends with
// `finish`, which has to either save what was put off or fail.
pub fn whole_or_by_passage<T: Copy + Owned>(
  fallback: Fallback,
  whole: concurrent fn() -> T fails error.Error,
  finish: fn(Progress) -> T fails error.Error,
) -> T {
  if if_it_fits(whole) is some(saved) { return saved }
  var progress = Progress {}
  for id in database.state().order_of_saving(fallback.no, fallback.speaker_id, fallback.chosen) {
    match if_it_fits(() => fallback.save(id)) {
      some(one) => progress.tally.add(one)
      none => progress.put_off.push(id)
    }
  }

  finish(progress)
}

// Returns none if `save` had no room. A change that runs out of memory as it's worked out is
// stopped and not refused, so this gives it a task of its own.
fn if_it_fits<T: Copy + Owned>(save: concurrent fn() -> T fails error.Error) -> T? {
  saved = tasks.isolated(save) catch e {
    match e {
      error.Error(refusal) => if refusal.status != 507 { fail refusal }
      tasks.StopReport(stop) => if stop.reason is not :memory { fail error.other("{stop}") }
    }

    return none
  }

  saved
}
