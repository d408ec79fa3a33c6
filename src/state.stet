// What the server saves. The tables are private to this module, so the rest of the server reads
// them through access.stet and edits them through changes/. Every edit has to pass rules.stet, so
// those functions first refuse, in a person's own words, whatever would break a rule.
part access
part changes/answers
part changes/handover
part changes/lessons
part changes/passages
part changes/saying_no
part changes/several
part lesson_lists
part notices
part privacy
part rules

import calls { CallError, Seen }
import json { Json }
import time { Date }
import unicode
import server/backend { Now, Staff, User }
import server/members
import server/private_rows { Private }
import server/saved_state { Tx }
import server/store
import ../share/permission { Answer, Terms, Voice, Voices }
import ../share/wording
import ../share/one_yes { Yes }
import ./lessons
import ./permissions
import ./roles
import ./roles { Role }
import ./today { local_zone, today }

// A form shows the message that follows each `where`.
pub type UserName = Text
  where not it.is_blank() and it.char_count() <= 100, "Enter a name of up to 100 characters."

pub type Title = Text
  where not it.is_blank() and it.char_count() <= 200, "Enter a title of up to 200 characters."

pub type Remarks = Text where it.char_count() <= 2_000, "Keep this to 2,000 characters."

pub type SpeakerIds = List<Text> where not it.is_empty(), "Choose everyone who is heard in it."

// The recording itself is kept elsewhere, and `kept_at` says where.
pub data Passage { title: Title, about: Remarks, kept_at: Remarks, speaker_ids: SpeakerIds }

// Titles are the same if they differ only in case or in runs of spaces.
fn title_key(title: Str) -> Text { unicode.words(unicode.name_key(title)).join(" ") }

// `title` isn't unique, since an older register may have a pair that differs only in its spaces.
pub data PassageIndexes { title: store.Index<Text>, speaker: store.Index<Text> }

pub PassageIndexes is store.Indexes<Text, Passage> {
  fn add_keys(edit self, _id: Text, passage: Passage) {
    claim every id: Text {
      @speaker.has(id) == ((old @speaker).has(id) or passage.speaker_ids.has(id))
    }

    claim every key: Text {
      @title.has(key) == ((old @title).has(key) or key == title_key(passage.title))
    }

    @title.add(title_key(passage.title))
    for speaker_id in passage.speaker_ids { @speaker.add(speaker_id) }
  }
}

// A speaker's present answer about one passage. `revision` counts their answers, even repeated
// ones.
pub data Decision { answer: Answer = :silent, revision: Int = 0 }

pub data Lesson {
  teacher_id: Text,
  title: Title,
  date: Date,
  notes: Remarks,
  passage_ids: List<Text>,
}

// `passage` also has the day, so that a passage's coming lessons are in order, and quick to count.
pub data LessonIndexes { date: store.Index<Date>, passage: store.Index<(Text, Date)> }

pub LessonIndexes is store.Indexes<Text, Lesson> {
  fn add_keys(edit self, _id: Text, lesson: Lesson) {
    @date.add(lesson.date)
    for passage_id in lesson.passage_ids { @passage.add((passage_id, lesson.date)) }
  }
}

// A change of title or description holds what it was before. `moved` is a change of `kept_at`.
pub type Event = listed | taken_off | retitled(Text) | described(Text) | moved | answered(Answer)

pub data HistoryEntry { at: Moment, author_id: Text, event: Event }

pub type State {
  // By user id. Others are shown these, and not email addresses.
  pub names: store.Table<Text, UserName> = store.Table(),

  // Those whose invitations were canceled, whom the history may still speak of.
  former_names: store.Table<Text, UserName> = store.Table(),
  passages: store.Table<Text, Passage, store.InMemory, PassageIndexes> = store.Table(),
  decisions: store.Table<(Text, Text), Decision> = store.Table(),  // by passage and speaker

  // By passage and speaker. This counts the withdrawals that left an answer as it was.
  idle_withdrawals: store.Table<(Text, Text), Int> = store.Table(),

  // By speaker. This counts the times that all of their permissions were withdrawn together.
  full_withdrawals: store.Table<Text, Int> = store.Table(),
  lessons: store.Table<Text, Lesson, store.InMemory, LessonIndexes> = store.Table(),

  // By passage, and then in order. Each entry belongs to the speaker whom it concerns.
  history: store.Table<(Text, Text), Private<HistoryEntry>> = store.Table(),
  alerts: store.Table<Text, Alert, store.InMemory, AlertIndexes> = store.Table(),    // by teacher
  new_noes: store.Table<Text, NewNo, store.InMemory, NewNoIndexes> = store.Table(),  // by passage

  // By passage and speaker. This is the revision of the answer that they were last reminded of.
  reminded: store.Table<(Text, Text), Int> = store.Table(),

  // The lessons up to this day have had their last call.
  last_called_day: Date? = none,
}

pub State is store.Tables

pub const database = saved_state.Database<State>.new()

// Users sign in with an email address that they've shown is theirs. Their session is in a cookie.
pub const store_options: saved_state.Options = saved_state.Options {
  members: members.Options {
    token_transport: :cookie,
    names: :confirmed_emails,
    top_role: Role.coordinator.rank(),  // A coordinator who leaves can be removed by another.
  },
}

pub State is saved_state.Stored {
  keeps_members = true
  keeps_jobs = true
  staff_role = Role.coordinator.rank()

  // This runs after every change, whichever mutation or job made it. If a rule is broken, nothing
  // is saved.
  fn rules(before: State, after: State, edit tx: Tx) {
    // A new table won't compile until it's listed here, as a reminder to give it a rule.
    State {
      names: _,
      former_names: _,
      passages: _,
      decisions: _,
      idle_withdrawals: _,
      full_withdrawals: _,
      lessons: _,
      history: _,
      alerts: _,
      new_noes: _,
      reminded: _,
      last_called_day: _,
    } = after

    kept_names = tx.keeps_rule(
      "only a coordinator sets someone else's name",
      names_are_set_by_right(before, after, tx),
    )
    proved require kept_names

    kept_people =
      tx.keeps_rule("nobody is renamed by someone else", people_keep_their_names(before, after, tx))
    proved require kept_people

    kept_passage_editors = tx.keeps_rule(
      "only a coordinator lists, changes or deletes a passage",
      passages_are_edited_by_coordinators(before, after, tx),
    )
    proved require kept_passage_editors

    kept_titles = tx.keeps_rule(
      "no passage is given a title that another has",
      new_titles_are_free(before, after),
    )
    proved require kept_titles

    kept_speakers = tx.keeps_rule(
      "nobody who has said yes or no is taken off a passage",
      those_who_answered_stay(before, after),
    )
    proved require kept_speakers

    kept_own_answers = tx.keeps_rule(
      "only the speaker grants or renews their permission",
      answers_are_the_speakers_own(before, after, tx),
    )
    proved require kept_own_answers

    kept_heard = tx.keeps_rule(
      "an answer is only given for someone who is heard in the passage",
      answers_are_from_those_heard(before, after),
    )
    proved require kept_heard

    kept_answered = tx.keeps_rule(
      "an answer never goes back to silence",
      answers_never_fall_silent(before, after),
    )
    proved require kept_answered

    kept_revisions =
      tx.keeps_rule("every answer makes earlier screens old", revisions_only_rise(before, after))
    proved require kept_revisions

    kept_record = tx.keeps_rule(
      "every answer is written in the history",
      answers_are_recorded(before, after, tx),
    )
    proved require kept_record

    kept_history = tx.keeps_rule(
      "the history is never changed",
      after.history.all_old_rows(before.history, _ => false),
    )
    proved require kept_history

    kept_refusals = tx.keeps_rule(
      "no lesson is saved against a speaker's no",
      lessons_respect_refusals(before, after),
    )
    proved require kept_refusals

    kept_lesson_editors = tx.keeps_rule(
      "only its teacher or a coordinator changes a lesson",
      lessons_are_edited_by_right(before, after, tx),
    )
    proved require kept_lesson_editors

    kept_handovers = tx.keeps_rule(
      "only a coordinator hands a lesson over, unchanged, to someone who can open it",
      handovers_are_by_right(before, after, tx),
    )
    proved require kept_handovers

    kept_past =
      tx.keeps_rule("the past has no new or changed lessons", past_lessons_stay(before, after, tx))
    proved require kept_past
  }

  // These are true of all the rows, so a new release also tests them on those that it starts with.
  fn invariants(before: State, after: State, edit checks: saved_state.Checks) {
    kept_accounts =
      checks.keeps_rule("everyone who is heard has an account", speakers_exist(before, after))
    proved require kept_accounts

    kept_listed = checks.keeps_rule(
      "a lesson's passages are in the register",
      listed_passages_exist(before, after),
    )
    proved require kept_listed
  }
}

// Claims go by these three, which read the saved rows and share no code with what they judge.
pub spec fn State.saved_answer(self, passage_id: Str, speaker_id: Str) -> Answer {
  @decisions.row((passage_id, speaker_id))?.answer else :silent
}

pub spec fn State.lists_speaker(self, passage_id: Str, speaker_id: Str) -> Bool {
  @passages.row(passage_id) is some(passage) and passage.speaker_ids.has(speaker_id)
}

pub spec fn State.has_permission(self, passage_id: Str, speaker_id: Str) -> Bool {
  @lists_speaker(passage_id, speaker_id) and @saved_answer(passage_id, speaker_id) is :granted(_)
}

fn State.decision(self, passage_id: Str, speaker_id: Str) -> Decision {
  @decisions.get((passage_id, speaker_id)) else Decision {}
}

// Everyone who is heard in a passage, with their answer, or none if it isn't in the register. Each
// verdict about a day starts from this.
fn State.voices_in(self, passage_id: Str) -> Voices? {
  claim (result is none) == (@passages.row(passage_id) is none)
  claim if result is some(voices) { @are_saved_voices(passage_id, voices) }

  passage = try @passages.get(passage_id)
  passage.speaker_ids.map(speaker_id => Voice {
    speaker_id,
    name: @name_of(speaker_id),
    answer: @decision(passage_id, speaker_id).answer,
  })
}

// Whether these are all of the passage's speakers, each with the answer that's saved for them.
pub spec fn State.are_saved_voices(self, passage_id: Str, voices: [Voice]) -> Bool {
  @passages.row(passage_id) is some(passage)
    and voices.size == passage.speaker_ids.size
    and every i in 0..voices.size {
      voices[i].speaker_id == passage.speaker_ids[i]
        and voices[i].answer == @saved_answer(passage_id, passage.speaker_ids[i])
    }
}

// The queries claim to send the saved voices, and a screen's verdict is `obstacles` of those. This
// joins the two, from the saved rows to the word "usable".
pub proof fn usable_means_everyone_permits(db: State, passage_id: Str, voices: [Voice], day: Date) {
  require db.are_saved_voices(passage_id, voices)
  claim permission.obstacles(voices, day).is_empty()
    == (db.passages.row(passage_id) is some(passage) and every id in passage.speaker_ids {
      db.saved_answer(passage_id, id) is :granted(terms)
        and day <= terms.until
        and terms.months.has(day.month)
    })
}

// Whether a saved lesson is on this day, and lists just these passages.
pub spec fn State.has_lesson(self, id: Str, day: Date, passage_ids: [Text]) -> Bool {
  @lessons.row(id) is some(lesson) and lesson.date == day and lesson.passage_ids == passage_ids
}

pub spec fn State.teacher_of(self, id: Str) -> Text? { @lessons.row(id)?.teacher_id }

// Whether a lesson is as it was, or is still missing, apart from who teaches it.
pub spec fn State.has_same_plan(self, earlier: State, id: Str) -> Bool {
  match (earlier.lessons.row(id), @lessons.row(id)) {
    (some(was), some(now)) => now.title == was.title
      and now.date == was.date
      and now.notes == was.notes
      and now.passage_ids == was.passage_ids
    (was, now) => was is none and now is none
  }
}

fn State.is_heard(self, passage_id: Str, speaker_id: Str) -> Bool {
  // The rules and the edits both call this, so only this claim would notice a mistake in it.
  claim result
    == (@passages.row(passage_id) is some(saved)
      and any id in saved.speaker_ids { id == speaker_id })

  @passages.get(passage_id) is some(passage) and passage.speaker_ids.has(speaker_id)
}

fn State.is_title_taken(self, title: Str, passage_id: Str) -> Bool {
  // The rules and the edits both call this, so only this claim would notice a mistake in it.
  claim result == any id: Text {
    id != passage_id
      and @passages.row(id) is some(other)
      and title_key(other.title) == title_key(title)
  }

  @passages.all_with_key(it => it.title, title_key(title)).keys().any(id => id != passage_id)
}

// Whether the speaker has said yes or no. Taking them off the passage would then overrule them.
fn State.has_decided(self, passage_id: Str, speaker_id: Str) -> Bool {
  claim result
    == (@decisions.row((passage_id, speaker_id))?.answer is some(:granted(_) | :withdrawn))

  @decision(passage_id, speaker_id).answer is :granted(_) | :withdrawn
}

// The ids of the passages that someone is heard in.
fn State.passages_with(self, speaker_id: Str) -> List<Text> {
  claim every id: Text { result.has(id) == @is_heard(id, speaker_id) }

  @passages.all_with_key(it => it.speaker, speaker_id).keys()
}

// They can no longer be listed in a passage, but the history goes on calling them by name.
pub fn State.retire_name(edit self, id: Str) {
  @former_names.put(id, @names.get(id) else return)
  @names.remove(id)
}

pub fn State.is_speaker(self, id: Str) -> Bool { @passages.count_by(it => it.speaker, id) > 0 }

fn State.is_in_a_lesson(self, passage_id: Str) -> Bool {
  @lessons.all_by(it => it.passage).under(passage_id).count() > 0
}

type LessonsBy<Key: store.SavedKey> = store.Iter<Text, Lesson, store.InMemory, store.ByIndex<Key>>

// Walks the lessons from `day` on that list a passage, soonest first.
fn State.lessons_listing(self, passage_id: Str, day: Date) -> LessonsBy<(Text, Date)> {
  from self

  @lessons.all_by(it => it.passage).under(passage_id).from((passage_id, day))
}
