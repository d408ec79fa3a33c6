// The part of a lesson's form where its passages are chosen, replaced and put in order.
import icons { Icon }
import time { Date }
import extra/sortable { Move, Sortable }
import ../../share/permission { obstacles }
import ../../src/passages { Passage }
import ./passage_picker { PassagePicker }
import ./verdict { Verdict }

type Picking = no | to_add | to_replace(Text)

// `passage` is none if it has been deleted since it was chosen.
data Choice { id: Text, passage: Passage? }

fn Choice.title(self) -> Text {
  @passage?.details.title else "A passage that has been deleted"
}

fn picker_heading(picking: Picking, register: [Passage]) -> Text {
  :to_replace(id) = picking else return "Add a passage"
  passage = register.first_where(it => it.id == id)
    else return "Choose a replacement for the deleted passage"
  "Choose a replacement for “{passage.details.title}”"
}

pub view LessonPassages(
  ids: List<Text>,
  register: List<Passage>,
  day: Date?,
  replace: Text?,
  on.change: List<Text>,
) {
  var picking = if replace is some(id) and ids.has(id) {
    Picking.to_replace(id)
  } else {
    Picking.no
  }

  live chosen = ids.map(id => Choice { id, passage: register.first_where(it => it.id == id) })

  fn move(step: Move<Text>) {
    var moved = copy ids
    step.apply(edit moved, id => id)
    on.change(moved)
  }

  fn pick(new_id: Text) {
    match @picking {
      :to_replace(old_id) => on.change(ids.map(id => if id == old_id { new_id } else { id }))
      else => on.change(ids + [new_id])
    }

    @picking = :no
  }

  <Sortable
    items={@chosen}
    id={choice => choice.id}
    name={choice => choice.title()}
    label="The lesson's passages"
    by_handle_only={true}
    on.move={move(value)}
  >
    view row(choice) {
      <ChosenPassage
        choice={choice}
        day={day}
        on.replace={@picking = :to_replace(choice.id)}
        on.remove={on.change(ids.filter(id => id != choice.id))}
      />
    }
  </Sortable>
  <div class="row">
    <button type="button" disabled={day is none} on.click={@picking = :to_add}>
      <Icon name={icons.plus}/>
      "Add a passage"
    </button>
    if day is none {
      <small class="hint">"Choose today or a later date, to see what's usable then."</small>
    }
  </div>
  if day is some(date) and @picking is not :no {
    <PassagePicker
      heading={picker_heading(@picking, register)}
      passages={register.filter(passage => not ids.has(passage.id))}
      day={date}
      on.pick={pick(value)}
      on.close={@picking = :no}
    />
  }
}

view ChosenPassage(choice: Choice, day: Date?, on.replace, on.remove) {
  live title = choice.title()

  <div class="card-head chosen">
    <div>
      <span class="passage-title">{@title}</span>
      if day is some(date) and choice.passage is some(passage) {
        <Verdict obstacles={obstacles(passage.voices, date)} day={date} if_not="Needs replacing"/>
      }
    </div>
    <div class="row">
      if day is not none {
        <button type="button" aria-label="Replace {@title}" on.click={on.replace()}>
          "Replace"
        </button>
      }
      <button type="button" class="ghost" aria-label="Remove {@title}" on.click={on.remove()}>
        "Remove"
      </button>
    </div>
  </div>
}
