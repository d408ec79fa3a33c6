// What the page adds to a failed save's message, so that nobody has to guess how things stand.
import calls { CallError }

// Nobody should have to work out from "try again later" that the recordings can still be used.
pub fn with_permissions_standing(failure: CallError) -> CallError {
  CallError {
    ..failure,
    message: "{failure.message} Until this goes through, permissions still stand.",
  }
}

// For a yes to several passages.
pub fn with_what_was_saved(failure: CallError) -> CallError {
  outcome = if failure.kind is :uncertain | :failed {
    "Either all of them were saved, or none. “My words” will show which."
  } else {
    "None of them was saved."
  }

  CallError { ..failure, message: "{failure.message} {outcome}" }
}
