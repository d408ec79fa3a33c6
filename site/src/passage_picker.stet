// A dialog that offers passages for a lesson, with those that are usable on its day first.
import time { Date }
import widgets/combobox
import widgets/dialog
import ../../share/permission { is_usable, obstacles }
import ../../share/wording { explain, long_date, speaker_names }
import ../../src/passages { Passage }
import ./searching

table Fit  | heading: Str {
  usable   | "Usable that day"
  waiting  | "Only if its speakers say yes first"
  mistaken | "Waiting for a coordinator's correction"
  refused  | "A speaker has said no"
}

fn fit(passage: Passage, day: Date) -> Fit {
  refusers = passage.voices.filter(voice => voice.answer.refuses(day))
  if refusers.any(voice => voice.answer is not :not_me) { return :refused }
  if not refusers.is_empty() { return :mistaken }
  if is_usable(passage.voices, day) { :usable } else { :waiting }
}

// Each option is drawn, so a long register is narrowed by typing.
const most_offered = 100

fn search(passages: [Passage], typed: Str, day: Date) -> List<Passage> {
  var found = passages.filter(passage => {
    searching.contains(
      "{passage.details.title} {speaker_names(passage.voices)} {passage.details.about}",
      typed.trim(),
    )
  })

  found.sort_by(passage => (Int(fit(passage, day)), passage.details.title[..]))
  found.truncate(most_offered)
  found
}

pub view PassagePicker(heading: Str, passages: List<Passage>, day: Date, on.pick: Text, on.close) {
  var typed = ""
  live offered = search(passages, @typed, day)

  <dialog.Dialog aria-label={heading} class="picker" on.close={on.close()}>
    <hgroup><h2>{heading}</h2><p>"For {long_date(day)}"</p></hgroup>
    <combobox.Combobox
      aria-label="Search by title or speaker"
      placeholder="Search by title or speaker"
      text={@typed}
      options={@offered}
      disabled={@offered.filter(passage => fit(passage, day) is :mistaken | :refused)}
      mode={:always_open}
      on.input={@typed = value}
      on.pick={on.pick(value.id)}
      on.keydown.enter={event.prevent_default()}
    >
      view heading(passage, index) {
        is_first = @offered.find_where(other => fit(other, day) == fit(passage, day)) == index
        if is_first { <p class="picker-group">{fit(passage, day).heading}</p> }
      }
      view row(passage) { <Offer passage={passage} day={day}/> }
    </combobox.Combobox>
    if passages.is_empty() {
      <p class="muted">"There are no other passages in the register."</p>
    }
    if @offered.size == most_offered { <p class="muted">"Type to find the rest."</p> }
    <footer><button type="button" on.click={on.close()}>"Close"</button></footer>
  </dialog.Dialog>
}

view Offer(passage: Passage, day: Date) {
  live reasons = obstacles(passage.voices, day).map(obstacle => explain(obstacle, day))

  <div>
    <strong>{passage.details.title}</strong>
    <small class="hint">
      if @reasons.is_empty() { "{speaker_names(passage.voices)}" } else { "{@reasons.join(" ")}" }
    </small>
  </div>
}
