// The edits that a mutation can make. Each refuses, in the person's own words, whatever would break
// a rule.
part of state

fn check_coordinates(tx: Tx) {
  if not roles.coordinates(tx.role) { fail calls.forbidden("Only a coordinator can do that.") }
}

// ## Passages

pub fn State.add_passage(edit self, edit tx: Tx, passage: Passage) -> Text {
  check_coordinates(tx)
  id = tx.new_id()
  @check_passage(id, passage)
  @passages.insert(id, passage)
  id
}

pub fn State.put_passage(edit self, tx: Tx, id: Str, passage: Passage) {
  check_coordinates(tx)
  saved = @passages.get(id) else fail calls.not_found(passage_is_gone)
  @check_passage(id, passage)
  overruled =
    saved.speaker_ids.first_where(it => not passage.speaker_ids.has(it) and @has_decided(id, it))
  if overruled is some(speaker_id) {
    fail calls.invalid(
      "{@name_of(speaker_id)} has answered, so they stay on this passage unless they say that it isn't their voice.",
      field: "speaker_ids",
    )
  }

  @passages.put(id, passage)
}

pub fn State.remove_passage(edit self, tx: Tx, id: Str) {
  check_coordinates(tx)
  saved = @passages.get(id) else fail calls.not_found(passage_is_gone)
  if saved.speaker_ids.any(speaker_id => @has_decided(id, speaker_id)) {
    fail calls.invalid("A speaker has answered about this passage, so it stays in the register.")
  }

  @passages.remove(id)
}

fn State.check_passage(self, id: Str, passage: Passage) {
  same_title = @passages.find(it => it.title, unicode.name_key(passage.title))
  if same_title is some((other_id, _)) and other_id != id {
    fail calls.invalid(
      "Another passage has that title. Add a year or a name to tell them apart.",
      field: "title",
    )
  }

  if not passage.speaker_ids.all(speaker_id => @names.has(speaker_id)) {
    fail calls.invalid("One of those people is no longer in the program.", field: "speaker_ids")
  }

  if Set.of(passage.speaker_ids).size < passage.speaker_ids.size {
    fail calls.invalid("List each person once.", field: "speaker_ids")
  }
}

// ## Answers

// Saves the answer of whoever is making this change.
pub fn State.answer(edit self, edit tx: Tx, passage_id: Str, answer: Answer) {
  // The rules would all hold if every answer were refused, so this claims that none is.
  claim succeeds == old @is_heard(passage_id, tx.user_id)
  claim if fails {
    identical(self, old self)
  } else {
    @decisions.row((passage_id, tx.user_id))?.answer == answer
  }

  claim @decisions.differs_only_at(old @decisions, (passage_id, tx.user_id))
  claim identical(self, State { ..old self, decisions: @decisions })

  if not @is_heard(passage_id, tx.user_id) { fail calls.not_found(not_heard) }
  revision = @decision(passage_id, tx.user_id).revision + 1
  @decisions.put((passage_id, tx.user_id), Decision { answer, revision })
}
