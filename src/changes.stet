// The edits that a mutation can make. Each refuses, in the person's own words, whatever would break
// a rule.
part of state

fn check_coordinates(tx: Tx) {
  if not roles.coordinates(tx.role) { fail calls.forbidden("Only a coordinator can do that.") }
}

// ## Passages

pub fn State.add_passage(edit self, edit tx: Tx, passage: Passage) -> Text {
  check_coordinates(tx)
  id = tx.new_id()
  @check_passage(id, passage)
  @passages.insert(id, passage)
  id
}

fn State.check_passage(self, id: Str, passage: Passage) {
  same_title = @passages.find(it => it.title, unicode.name_key(passage.title))
  if same_title is some((other_id, _)) and other_id != id {
    fail calls.invalid(
      "Another passage has that title. Add a year or a name to tell them apart.",
      field: "title",
    )
  }

  if not passage.speaker_ids.all(speaker_id => @names.has(speaker_id)) {
    fail calls.invalid("One of those people is no longer in the program.", field: "speaker_ids")
  }

  if Set.of(passage.speaker_ids).size < passage.speaker_ids.size {
    fail calls.invalid("List each person once.", field: "speaker_ids")
  }
}
