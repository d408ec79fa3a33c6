// These tests break each rule in `State.rules` on purpose. The mutations never do, so nothing else
// would notice if a rule were weakened or removed.

import system
import ../share/permission { date, terms, winter }

const yes = Decision { answer: :granted(terms("2027-12-31", winter)), revision: 1 }
const no = Decision { answer: :withdrawn, revision: 2 }

// Ada and Wil are heard in "fire". Ada has said yes, and Wil hasn't answered. Tom has a past
// lesson and two coming ones, and today is March 1, 2027.
fn sample_state() -> State {
  var sample = State {}
  for id in ["ada", "wil", "tom", "cora"] { sample.names.insert(id, "Named") }
  sample.former_names.insert("gil", "Gil")
  sample.passages.insert("fire", heard(["ada", "wil"]))
  sample.decisions.insert(("fire", "ada"), yes)
  sample.idle_withdrawals.insert(("fire", "wil"), 2)
  sample.full_withdrawals.insert("wil", 2)
  sample.passages.insert("song", heard(["wil"], "A song"))
  sample.decisions.insert(("song", "wil"), no)
  sample.passages.insert("talk", heard(["wil"], "A talk"))
  sample.passages.insert("joke", heard(["wil"], "A joke"))
  sample.decisions.insert(("joke", "wil"), Decision { answer: :not_me, revision: 1 })
  sample.lessons.insert("past", lesson_on("2027-02-28", ["talk"]))
  sample.lessons.insert("coming", lesson_on("2027-12-01", ["song"]))
  sample.lessons.insert("plain", lesson_on("2027-12-03"))
  sample.history.insert(("fire", "0"), entry_for("ada", :answered(yes.answer)))
  sample.history.insert(("fire", "1"), entry_for("ada", :listed))
  sample
}

fn lesson_on(day: Str, passage_ids: List<Text> = [], teacher_id: Str = "tom") -> Lesson {
  Lesson { teacher_id, title: "Stories", date: date(day), notes: "", passage_ids }
}

fn heard(speaker_ids: SpeakerIds, title: Title = "First Fire") -> Passage {
  Passage { title, about: "", kept_at: "", speaker_ids }
}

fn noon() -> Moment { date("2027-03-01").start_of_day() + 12h }

fn entry_for(speaker_id: Str, event: Event, author_id: Str? = none) -> Private<HistoryEntry> {
  Private(speaker_id, HistoryEntry { at: noon(), author_id: author_id else speaker_id, event })
}

fn answer_on_record(edit db: State, speaker_id: Str, decision: Decision, author_id: Str? = none) {
  db.decisions.put(("fire", speaker_id), decision)
  db.history.put(("fire", "2"), entry_for(speaker_id, :answered(decision.answer), author_id))
}

table role_of(user_id: Str) -> Role {
  "cora"         => :coordinator
  "tom" or "una" => :teacher
  else           => :speaker
}

// Returns the name of the rule that this edit breaks, or "" if it's allowed.
fn broken_by(user_id: Str, make_edit: fn(edit State)) -> Text {
  broken_in(tx_of(user_id), make_edit)
}

fn tx_of(user_id: Str) -> Tx {
  saved_state.fake_tx(user_id, noon(), role_of(user_id).rank())
}

fn broken_in(take tx: Tx, make_edit: fn(edit State)) -> Text {
  before = sample_state()
  var after = copy before
  make_edit(edit after)
  saved_state.run_rules(before, after, edit tx)
  if tx.broken_rule is some(error) { "{error.text()}" } else { "" }
}

test "only a coordinator sets someone else's name" {
  expect broken_by("cora", db => db.names.put("eva", "Eva")) == ""
  expect broken_by(each("wil", "tom"), db => db.names.put(each("ada", "eva"), "Ada"))
    == "only a coordinator sets someone else's name"
}

test "nobody loses their name, even with their account" {
  rule = "nobody is renamed by someone else"
  expect broken_by("cora", db => db.retire_name("tom")) == ""
  expect broken_by("cora", db => db.former_names.remove("gil")) == rule
  expect broken_by("cora", db => db.former_names.put("gil", "Eva")) == rule
  expect broken_by("cora", db => db.names.remove("tom")) == rule
}

test "nobody is renamed by someone else" {
  expect broken_by("ada", db => db.names.put("ada", "Ada")) == ""
  expect broken_by("cora", db => db.names.put("ada", "Wil")) == "nobody is renamed by someone else"
}

test "only a coordinator lists, changes or deletes a passage" {
  rule = "only a coordinator lists, changes or deletes a passage"
  (id, user_id) = (each("fire", "corn"), each("ada", "tom", ""))
  expect broken_by("cora", db => db.passages.put(id, heard(["ada", "wil"], "Corn"))) == ""
  expect broken_by(user_id, db => db.passages.put(id, heard(["ada", "wil"], "Corn"))) == rule
  expect broken_by(user_id, db => db.passages.remove("fire")) == rule
}

test "no passage is given a title that another has" {
  id = each("talk", "new")
  expect broken_by("cora", db => db.passages.put(id, heard(["wil"], "FirstFire"))) == ""
  expect broken_by(
    "cora",
    db => db.passages.put(id, heard(["wil"], each("first fire", "First  Fire"))),
  ) == "no passage is given a title that another has"
}

test "either of an older pair of titles can be corrected or retitled" {
  var db = sample_state(), tx = saved_state.fake_tx("cora", noon(), Role.coordinator.rank())
  db.passages.insert("twin", heard(["ada", "wil"], "First  Fire"))
  (before, id) = (copy db, each("fire", "twin"))
  saved = db.passages.get(id) else never
  expect db.put_passage(edit tx, id, Passage { ..saved, title: "First   Fire" }) fails e
    and e.field == "title"
  db.put_passage(
    edit tx,
    id,
    each(Passage { ..saved, kept_at: "Tape 9" }, Passage { ..saved, title: "Fire, 1974" }),
  )
  saved_state.run_rules(before, db, edit tx)
  expect tx.broken_rule is none
}

test "only the speaker grants or renews their permission" {
  rule = "only the speaker grants or renews their permission"
  renewal = Decision { answer: :granted(terms("2030-12-31")), revision: 2 }
  expect broken_by("ada", db => answer_on_record(edit db, "ada", each(renewal, no))) == ""
  other = each("wil", "tom", "cora", "")
  expect broken_by(other, db => db.decisions.put(("fire", "ada"), renewal)) == rule
  expect broken_by(other, db => db.decisions.remove(("fire", "ada"))) == rule
  expect broken_by("cora", db => db.decisions.put(("fire", "wil"), yes)) == rule
}

test "only a coordinator withdraws for someone else" {
  expect broken_by("cora", db => answer_on_record(edit db, "ada", no, "cora")) == ""
  rule = "only the speaker grants or renews their permission"
  expect broken_by(each("wil", "tom", ""), db => answer_on_record(edit db, "ada", no)) == rule
  not_hers = Decision { answer: each(Answer.not_me, Answer.silent), revision: 2 }
  expect broken_by("cora", db => answer_on_record(edit db, "ada", not_hers)) == rule
}

test "an answer never goes back to silence" {
  expect broken_by("ada", db => answer_on_record(edit db, "ada", Decision { revision: 2 }))
    == "an answer never goes back to silence"
}

test "every answer makes earlier screens old" {
  unnoticed = Decision { answer: :withdrawn, revision: each(0, 1) }
  expect broken_by(each("ada", "cora"), db => answer_on_record(edit db, "ada", unnoticed))
    == "every answer makes earlier screens old"
  expect broken_by("wil", db => answer_on_record(edit db, "wil", Decision { ..no, revision: 0 }))
    == "every answer makes earlier screens old"
}

test "the count of withdrawals that changed no answer only rises" {
  rule = "every answer makes earlier screens old"
  expect broken_by("cora", db => db.idle_withdrawals.put(("fire", "wil"), 3)) == ""
  expect broken_by("cora", db => db.idle_withdrawals.put(("fire", "wil"), 1)) == rule
  expect broken_by("cora", db => db.idle_withdrawals.remove(("fire", "wil"))) == rule
  expect broken_by("cora", db => db.full_withdrawals.put("wil", 3)) == ""
  expect broken_by("cora", db => db.full_withdrawals.put("wil", 1)) == rule
  expect broken_by("cora", db => db.full_withdrawals.remove("wil")) == rule
}

test "an answer is only given for someone who is heard in the passage" {
  expect broken_by("tom", db => db.decisions.put((each("fire", "corn"), "tom"), yes))
    == "an answer is only given for someone who is heard in the passage"
}

test "nobody who has said yes or no is taken off a passage" {
  rule = "nobody who has said yes or no is taken off a passage"
  expect broken_by("cora", db => db.passages.put("fire", heard(["ada"]))) == ""
  expect broken_by("cora", db => db.passages.put("fire", heard(["wil"]))) == rule
  expect broken_by("cora", db => db.passages.remove("fire")) == rule
}

test "everyone who is heard has an account" {
  rule = "everyone who is heard has an account"
  expect broken_by("cora", db => db.passages.put("fire", heard(["ada", "nobody"]))) == rule
  expect broken_by("wil", db => db.names.remove("wil")) == rule
}

test "every answer is written in the history, which is never changed" {
  expect broken_by("ada", db => db.decisions.put(("fire", "ada"), no))
    == "every answer is written in the history"
  (rule, user_id) = ("the history is never changed", each("ada", "cora"))
  expect broken_by(user_id, db => db.history.remove(("fire", "1"))) == rule
  expect broken_by(user_id, db => db.history.put(("fire", "1"), entry_for("ada", :taken_off)))
    == rule
}

// Has Ada withdraw, and adds this entry to a passage's history.
fn broken_by_recording(entry: Private<HistoryEntry>, passage_id: Str = "fire") -> Text {
  broken_by("ada", db => {
    db.decisions.put(("fire", "ada"), no)
    db.history.put((passage_id, "2"), copy entry)
  })
}

test "an answer's entry has the right passage, speaker, answer, author and time" {
  (rule, withdrawal) = ("every answer is written in the history", Event.answered(:withdrawn))
  expect broken_by_recording(entry_for("ada", withdrawal)) == ""
  expect broken_by_recording(entry_for("ada", withdrawal), "song") == rule
  expect broken_by_recording(entry_for("wil", withdrawal, "ada")) == rule
  expect broken_by_recording(entry_for("ada", each(Event.answered(yes.answer), :moved))) == rule
  expect broken_by_recording(entry_for("ada", withdrawal, "cora")) == rule
  backdated = HistoryEntry { at: noon() - 24h, author_id: "ada", event: withdrawal }
  expect broken_by_recording(Private("ada", backdated)) == rule
}

test "an earlier entry doesn't do for an answer that's repeated" {
  again = Decision { ..yes, revision: 2 }
  expect broken_by("ada", db => answer_on_record(edit db, "ada", again)) == ""
  expect broken_by("ada", db => db.decisions.put(("fire", "ada"), again))
    == "every answer is written in the history"
}

test "no lesson is saved against a speaker's no" {
  rule = "no lesson is saved against a speaker's no"
  (id, user_id) = (each("coming", "new"), "tom")
  expect broken_by(user_id, db => db.lessons.put(id, lesson_on("2027-12-02", ["fire", "talk"])))
    == ""
  expect broken_by(user_id, db => db.lessons.put(id, lesson_on("2027-12-02", ["fire", "song"])))
    == rule
  expect broken_by(user_id, db => db.lessons.put(id, lesson_on("2027-07-01", ["fire"]))) == rule
  expect broken_by(user_id, db => db.lessons.put(id, lesson_on("2027-12-02", ["joke"]))) == rule
}

test "only its teacher or a coordinator changes a lesson" {
  rule = "only its teacher or a coordinator changes a lesson"
  expect broken_by(each("tom", "cora"), db => db.lessons.put("coming", lesson_on("2027-04-01")))
    == ""
  expect broken_by(each("una", "ada"), db => db.lessons.remove("coming")) == rule
  expect broken_by("una", db => db.lessons.put("new", lesson_on("2027-04-01"))) == rule
  expect broken_by("una", db => db.lessons.put("coming", lesson_on("2027-04-01", [], "una")))
    == rule
  expect broken_by("ada", db => db.lessons.put("new", lesson_on("2027-04-01", [], "ada"))) == rule
}

type Account = usable | invited | closed | missing

// Has someone save this lesson under a new teacher, whose account is as it says.
fn broken_by_handing(
  user_id: Str,
  id: Str,
  lesson: Lesson,
  role: Role = :teacher,
  account: Account = :usable,
) -> Text {
  var tx = tx_of(user_id)
  password = if account is :invited {
    members.no_password()
  } else {
    members.hash_password("a-password", database)
  }

  vic = members.add_account(edit tx, "vic@example.com", password, database).id
  members.set_role(edit tx, vic, role.rank(), members.allowed_by_app(), database)
  if account is :closed {
    members.disable(edit tx, vic, members.allowed_by_app(), database)
  }

  handed = Lesson { ..lesson, teacher_id: if account is :missing { "nobody" } else { vic } }
  broken_in(tx, db => db.lessons.put(id, copy handed))
}

test "only a coordinator hands a lesson over, unchanged, to someone who can open it"
    with Fs, Disk, FileInfo, FileControl = system.FakeDisk.new() {
  rule = "only a coordinator hands a lesson over, unchanged, to someone who can open it"
  plain = lesson_on("2027-12-03")

  // Hashing a password takes an open store, for its settings.
  with saved_state.Store = database.open(store_options) {
    expect broken_by_handing("cora", "plain", plain) == ""
    expect broken_by_handing("cora", "plain", plain, role: :coordinator) == ""
    expect broken_by_handing("tom", "plain", plain) == rule
    expect broken_by_handing("cora", "plain", plain, role: :speaker) == rule
    for account in [Account.invited, :closed, :missing] {
      expect broken_by_handing("cora", "plain", plain, account: account) == rule
    }

    for changed in [
      Lesson { ..plain, title: "Songs" },
      Lesson { ..plain, notes: "Go slowly." },
      lesson_on("2027-12-04"),
      lesson_on("2027-12-03", ["talk"]),
    ] {
      expect broken_by_handing("cora", "plain", changed) == rule
    }

    // A handover is let off none of the other rules.
    expect broken_by_handing("cora", "new", plain)
      == "only its teacher or a coordinator changes a lesson"
    expect broken_by_handing("cora", "coming", lesson_on("2027-12-01", ["song"]))
      == "no lesson is saved against a speaker's no"
    expect broken_by_handing("cora", "past", lesson_on("2027-02-28", ["talk"]))
      == "the past has no new or changed lessons"
  }
}

test "the past has no new or changed lessons" {
  rule = "the past has no new or changed lessons"
  expect broken_by("tom", db => db.lessons.put("new", lesson_on("2027-03-01"))) == ""
  expect broken_by("tom", db => db.lessons.put(each("new", "coming"), lesson_on("2027-02-28")))
    == rule
  expect broken_by("tom", db => db.lessons.put("past", lesson_on("2027-04-01"))) == rule
  expect broken_by("cora", db => db.lessons.remove("past")) == rule
}

test "a lesson's passages are in the register" {
  expect broken_by("cora", db => db.passages.remove("talk"))
    == "a lesson's passages are in the register"
}

test "a passage that isn't in the register is never usable" {
  db = sample_state()
  expect db.voices_in("gone") is none and db.needs_changes(lesson_on("2027-12-01", ["gone"]))
  expect not db.needs_changes(lesson_on("2027-12-01"))
}

type Gap = nothing | space | spaces | tab | no_break

fn spaced(gaps: [Gap]) -> Title {
  pieces = gaps.map(gap => match gap {
    :nothing => "a"
    :space => " a"
    :spaces => "   A"
    :tab => "\t a"
    :no_break => "\u{a0}a"
  })

  Title.of("Z{pieces.join("")}") else never
}

type Gaps = List<(Gap, Gap)> where it.size <= 4

test "a title is refused exactly when another has the same words" (gaps: Gaps, is_new: Bool) {
  var db = sample_state(), tx = saved_state.fake_tx("cora", noon(), Role.coordinator.rank())
  db.passages.insert("first", heard(["wil"], spaced(gaps.map(it => it.0))))
  second = heard(["wil"], spaced(gaps.map(it => it.1)))
  var is_refused = false
  (if is_new {
    _ = db.add_passage(edit tx, second)
  } else {
    db.put_passage(edit tx, "talk", second)
  }) catch e {
    expect e.field == "title"
    is_refused = true
  }

  expect is_refused == gaps.all(((one, other)) => (one is :nothing) == (other is :nothing))
}
