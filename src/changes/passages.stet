// A coordinator's edits to the register.
part of state

fn check_coordinates(tx: Tx) {
  if not roles.coordinates(tx.role) { fail calls.forbidden("Only a coordinator can do that.") }
}

pub fn State.add_passage(edit self, edit tx: Tx, passage: Passage) -> Text {
  check_coordinates(tx)
  id = tx.new_id()
  @check_passage(id, passage)
  @passages.insert(id, passage)
  for speaker_id in passage.speaker_ids { @record(edit tx, id, speaker_id, :listed) }
  id
}

pub fn State.put_passage(edit self, edit tx: Tx, id: Str, passage: Passage) {
  check_coordinates(tx)
  saved = @passages.get(id) else fail calls.not_found(passage_is_gone)
  @check_passage(id, passage)
  overruled =
    saved.speaker_ids.first_where(it => not passage.speaker_ids.has(it) and @has_decided(id, it))
  if overruled is some(speaker_id) {
    fail calls.invalid(
      "{@name_of(speaker_id)} has answered, so they stay on this passage unless they say that it isn't their voice.",
      field: "speaker_ids",
    )
  }

  @passages.put(id, passage)
  for (speaker_id, event) in events_between(saved, passage) {
    @record(edit tx, id, speaker_id, event)
    if event is :listed { @alert_about_passage(tx, id, _ => true) }
  }
}

// What an edit to a passage means for each of its speakers.
fn events_between(saved: Passage, edited: Passage) -> List<(Text, Event)> {
  claim every it in result { it.1 is not :answered(_) }

  var events = List<(Text, Event)>()
  staying = saved.speaker_ids.filter(id => edited.speaker_ids.has(id))
  if saved.title != edited.title {
    events.extend(staying.map(id => (id, Event.retitled(saved.title))))
  }

  if saved.about != edited.about {
    events.extend(staying.map(id => (id, Event.described(saved.about))))
  }

  if saved.kept_at != edited.kept_at { events.extend(staying.map(id => (id, Event.moved))) }
  for id in saved.speaker_ids.filter(it => not staying.has(it)) { events.push((id, :taken_off)) }
  for id in edited.speaker_ids.filter(it => not staying.has(it)) { events.push((id, :listed)) }
  events
}

pub fn State.remove_passage(edit self, tx: Tx, id: Str) {
  check_coordinates(tx)
  saved = @passages.get(id) else fail calls.not_found(passage_is_gone)
  if saved.speaker_ids.any(speaker_id => @has_decided(id, speaker_id)) {
    fail calls.invalid("A speaker has answered about this passage, so it stays in the register.")
  }

  if @is_in_a_lesson(id) {
    fail calls.invalid("A lesson lists this passage, so it stays in the register.")
  }

  @passages.remove(id)
}

fn State.check_passage(self, id: Str, passage: Passage) {
  // One of an older pair can still be corrected in other ways.
  if @passages.get(id)?.title != passage.title and @is_title_taken(passage.title, id) {
    fail calls.invalid(
      "Another passage has that title. Add a year or a name to tell them apart.",
      field: "title",
    )
  }

  if not passage.speaker_ids.all(speaker_id => @names.has(speaker_id)) {
    fail calls.invalid("One of those people is no longer in the program.", field: "speaker_ids")
  }

  if Set.of(passage.speaker_ids).size < passage.speaker_ids.size {
    fail calls.invalid("List each person once.", field: "speaker_ids")
  }
}
