// The screens where a coordinator lists a passage, or corrects one.
import calls { Edit }
import editing { Draft }
import router
import widgets/combobox
import widgets/combobox { Option }
import widgets/dialog
import ../../share/wording { speaker_names }
import ../../src/passages { Details }
import ../../src/people { Person }
import ./layout { Field, Shell }
import ./searching

view NewPassageScreen() at "/passages/new" in Shell {
  live people = await Server.people.list()
  var draft = Draft<Details>.blank()

  <title>"List a passage"</title>
  <main class="flow reading">
    <h1>"List a passage"</h1>
    <form
      class="card"
      edits={edit @draft}
      key={1}
      on.submit={
        id = await Server.passages.add(form)
        router.push("/passages/{id}")
      }
    >
      <PassageFields details={edit @draft} people={@people}/>
      <footer>
        <button type="button" on.click={router.push("/passages")}>"Cancel"</button>
        <button class="primary">"Add to the register"</button>
      </footer>
    </form>
  </main>
}

view EditPassageScreen(id: Text) at "/passages/{id}/edit" in Shell {
  live people = await Server.people.list()
  live shown = await Server.passages.one(id)
  live decision = calls.deciding_on(@shown.passage.details)
  var draft = Draft.of(@shown.passage.details)

  fn save(change: Edit<Details>) {
    staying = @draft.speaker_ids.filter_map(part => part.value())
    unheard =
      @shown.passage.voices.filter(it => it.answer is :silent and not staying.has(it.speaker_id))
    if not unheard.is_empty() {
      question = "Take {speaker_names(unheard)} off this passage?"
      detail = "They haven't answered, and the passage may then be used without their answer. Only do this if they were listed by mistake."
      if not await dialog.confirm(question, detail, accept: "Take them off", is_destructive: true) {
        return
      }
    }

    await Server.passages.update(id, change)
    router.push("/passages/{id}")
  }

  fn delete() {
    question = "Delete “{@shown.passage.details.title}” from the register?"
    if await dialog.confirm(question, accept: "Delete it", is_destructive: true) {
      await Server.passages.delete(id, @decision.seen)
      router.push("/passages")
    }
  }

  <title>"Edit a passage"</title>
  <main class="flow reading">
    <header>
      <hgroup>
        <h1>"Edit a passage"</h1>
        <p>
          "This is for corrections. List a different recording as a new passage, so that its speakers are asked."
        </p>
      </hgroup>
    </header>
    <form class="card" edits={edit @draft} key={id} on.submit={await save(form)}>
      <PassageFields details={edit @draft} people={@people}/>
      <footer>
        <button type="button" class="ghost apart" on.click={await delete()}>"Delete"</button>
        <button type="button" on.click={router.push("/passages/{id}")}>"Cancel"</button>
        <button class="primary">"Save"</button>
      </footer>
    </form>
  </main>
}

view PassageFields(edit details: Draft<Details>, people: List<Person>) {
  var typed = ""
  live options = people.map(person => Option { value: person.id, label: person.name })

  // Someone who has gone since they were chosen stays in sight, so that they aren't left off
  // unnoticed.
  live speakers = @details.speaker_ids.filter_map(id => id.value()).map(id => Option {
    value: id,
    label: people.first_where(it => it.id == id)?.name else "Someone whose invitation was canceled",
  })

  fn choose(chosen: [Option]) {
    @details.speaker_ids.clear()
    for option in chosen { @details.speaker_ids.add().set(option.value) }
  }

  <Field label="Title" value={edit @details.title} required/>
  <fieldset name="speaker_ids">
    <legend>"Who is heard in it"</legend>
    <combobox.MultiSelect
      aria-label="Who is heard in it"
      form-part={edit @details.speaker_ids}
      chosen={@speakers}
      options={@options.filter(option => searching.contains(option.label, @typed))}
      no_options="Nobody has that name. Invite them from People first."
      on.search={@typed = value}
      on.change={choose(value)}
    >
      view row(option) {
        {option.label}
        <small class="hint">{people.first_where(it => it.id == option.value)?.email else ""}</small>
      }
    </combobox.MultiSelect>
    <small class="hint">
      "Include everyone, even for a few words. Each of them will be asked."
    </small>
  </fieldset>
  <label>
    "What it's about (optional)"
    <textarea
      value={edit @details.about}
      placeholder="Help its speakers recognize it, by saying when and where it was recorded."
    ></textarea>
  </label>
  <Field label="Where the recording is kept (optional)" value={edit @details.kept_at}/>
}
