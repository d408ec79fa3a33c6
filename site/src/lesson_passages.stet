// The part of a lesson's form where its passages are chosen, replaced and put in order.
import icons { Icon }
import time { Date }
import extra/sortable { Move, Sortable }
import ../../share/permission { obstacles }
import ../../src/passages { Passage }
import ./passage_picker { PassagePicker }
import ./verdict { Verdict }

type Picking = no | to_add | to_replace(Text)

pub view LessonPassages(
  ids: List<Text>,
  register: List<Passage>,
  day: Date?,
  replace: Text?,
  on.change: List<Text>,
) {
  var picking = if replace is some(id) and ids.has(id) {
    Picking.to_replace(id)
  } else {
    Picking.no
  }

  // A passage that has been deleted meanwhile drops out at the next change.
  live chosen = ids.filter_map(id => register.first_where(passage => passage.id == id))
  live chosen_ids = @chosen.map(passage => passage.id)

  fn move(step: Move<Text>) {
    var moved = copy @chosen_ids
    step.apply(edit moved, id => id)
    on.change(moved)
  }

  fn pick(new_id: Text) {
    match @picking {
      :to_replace(old_id) =>
        on.change(@chosen_ids.map(id => if id == old_id { new_id } else { id }))
      else => on.change(@chosen_ids + [new_id])
    }

    @picking = :no
  }

  <Sortable
    items={@chosen}
    id={passage => passage.id}
    name={passage => passage.details.title}
    label="The lesson's passages"
    by_handle_only={true}
    on.move={move(value)}
  >
    view row(passage) {
      <ChosenPassage
        passage={passage}
        day={day}
        on.replace={@picking = :to_replace(passage.id)}
        on.remove={on.change(@chosen_ids.filter(id => id != passage.id))}
      />
    }
  </Sortable>
  <div class="row">
    <button type="button" disabled={day is none} on.click={@picking = :to_add}>
      <Icon name={icons.plus}/>
      "Add a passage"
    </button>
    if day is none {
      <small class="hint">"Choose today or a later date, to see what's usable then."</small>
    }
  </div>
  if day is some(date) and @picking is not :no {
    <PassagePicker
      heading={if @picking is :to_add { "Add a passage" } else { "Choose a replacement" }}
      passages={register.filter(passage => not ids.has(passage.id))}
      day={date}
      on.pick={pick(value)}
      on.close={@picking = :no}
    />
  }
}

view ChosenPassage(passage: Passage, day: Date?, on.replace, on.remove) {
  live title = passage.details.title

  <div class="card-head chosen">
    <div>
      <span class="passage-title">{@title}</span>
      if day is some(date) {
        <Verdict obstacles={obstacles(passage.voices, date)} day={date} if_not="Needs replacing"/>
      }
    </div>
    <div class="row">
      if day is not none {
        <button type="button" aria-label="Replace {@title}" on.click={on.replace()}>
          "Replace"
        </button>
      }
      <button type="button" class="ghost" aria-label="Remove {@title}" on.click={on.remove()}>
        "Remove"
      </button>
    </div>
  </div>
}
