// These tests break each rule in `State.rules` on purpose. The mutations never do, so nothing else
// would notice if a rule were weakened or removed.

import ../share/permission { terms }

const yes = Decision { answer: :granted(terms("2027-12-31")), revision: 1 }
const no = Decision { answer: :withdrawn, revision: 2 }

// Ada and Wil are heard in "fire". Ada has said yes, and Wil hasn't answered.
fn sample_state() -> State {
  var sample = State {}
  for id in ["ada", "wil", "tom", "cora"] { sample.names.insert(id, "Someone") }
  sample.passages.insert("fire", heard(["ada", "wil"]))
  sample.decisions.insert(("fire", "ada"), yes)
  sample
}

fn heard(speaker_ids: SpeakerIds, title: Title = "First Fire") -> Passage {
  Passage { title, about: "", kept_at: "", speaker_ids }
}

table role_of(user_id: Str) -> Role {
  "cora" => :coordinator
  "tom"  => :teacher
  else   => :speaker
}

// Returns the name of the rule that this edit breaks, or "" if it's allowed.
fn broken_by(user_id: Str, make_edit: fn(edit State)) -> Text {
  before = sample_state()
  var after = copy before
  var tx = saved_state.fake_tx(user_id, Moment.epoch(), role_of(user_id).rank())
  make_edit(edit after)
  saved_state.run_rules(before, after, edit tx)
  if tx.broken_rule is some(error) { "{error.text()}" } else { "" }
}

test "only a coordinator sets someone else's name" {
  expect broken_by(each("ada", "cora"), db => db.names.put("ada", "Ada")) == ""
  expect broken_by(each("wil", "tom"), db => db.names.put("ada", "Ada"))
    == "only a coordinator sets someone else's name"
}

test "only a coordinator lists, changes or deletes a passage" {
  rule = "only a coordinator lists, changes or deletes a passage"
  (id, user_id) = (each("fire", "corn"), each("ada", "tom", ""))
  expect broken_by("cora", db => db.passages.put(id, heard(["ada", "wil"], "Corn"))) == ""
  expect broken_by(user_id, db => db.passages.put(id, heard(["ada", "wil"], "Corn"))) == rule
  expect broken_by(user_id, db => db.passages.remove("fire")) == rule
}

test "only the speaker grants or renews their permission" {
  rule = "only the speaker grants or renews their permission"
  renewal = Decision { answer: :granted(terms("2030-12-31")), revision: 2 }
  expect broken_by("ada", db => db.decisions.put(("fire", "ada"), each(renewal, no))) == ""
  other = each("wil", "tom", "cora", "")
  expect broken_by(other, db => db.decisions.put(("fire", "ada"), renewal)) == rule
  expect broken_by(other, db => db.decisions.remove(("fire", "ada"))) == rule
  expect broken_by("cora", db => db.decisions.put(("fire", "wil"), yes)) == rule
}

test "an answer is only given for someone who is heard in the passage" {
  expect broken_by("tom", db => db.decisions.put((each("fire", "corn"), "tom"), yes))
    == "an answer is only given for someone who is heard in the passage"
}

test "nobody who has said yes or no is taken off a passage" {
  rule = "nobody who has said yes or no is taken off a passage"
  expect broken_by("cora", db => db.passages.put("fire", heard(["ada"]))) == ""
  expect broken_by("cora", db => db.passages.put("fire", heard(["wil"]))) == rule
  expect broken_by("cora", db => db.passages.remove("fire")) == rule
}

test "everyone who is heard has an account" {
  rule = "everyone who is heard has an account"
  expect broken_by("cora", db => db.passages.put("fire", heard(["ada", "nobody"]))) == rule
  expect broken_by("cora", db => db.names.remove("wil")) == rule
}
