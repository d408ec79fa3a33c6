// The list in which a speaker ticks the passages to answer for.
import fields
import locale
import time { Date }
import extra/data_table
import ../../share/permission { Answer }
import ../../share/wording { and_list }
import ../../src/permissions { OwnPassage, OwnWords }
import ./answers { AnswerBadge, own_answer_text }
import ./searching

pub table Way | offer: Str                    | heading: Str                           | save: Str {
  renew       | "Renew several"               | "Renew several permissions"            | "Save my renewal"
  give        | "Give permission for several" | "Give permission for several passages" | "I give permission"
  refuse      | "Say no to several"           | "Say no to several passages"           | "Don't use them"
}

pub table lists(way: Way, answer: Answer) -> Bool {
  :renew or :refuse | :granted(_) => true
  :give or :refuse  | :silent     => true
  _                 | _           => false
}

// By id. Each passage is kept as it was when it was ticked, since that's what a yes is about.
pub type Ticks = Map<Text, OwnPassage>

// The last two are ticked too. One is `gone` if the speaker is no longer listed in it.
pub type Standing = unticked | ticked | changed | gone

pub data Choice { key id: Text, passage: OwnPassage, standing: Standing }

// A ticked passage stays even if it no longer qualifies, so that it can still be unticked.
pub fn choices(way: Way, words: OwnWords, ticks: Ticks) -> List<Choice> {
  var found = List<Choice>(), present = Set<Text>()
  for passage in words.passages {
    id = passage.question.passage_id
    present.add(id)
    if ticks.get(id) is some(was) {
      standing: Standing = if was.question == passage.question { :ticked } else { :changed }
      found.push(Choice { id, passage, standing })
    } else if lists(way, passage.question.answer) {
      found.push(Choice { id, passage, standing: :unticked })
    }
  }

  for id, passage in ticks {
    if not present.has(id) { found.push(Choice { id, passage, standing: :gone }) }
  }

  locale.sort_by(edit found, choice => choice.passage.question.title)
  if way is :renew {
    found.sort_by(choice => choice.passage.question.answer.last_day() else words.today)
  }

  found
}

// What the table searches.
data Row { id: Text, title: Text }

Row is fields.Fields

// The checkboxes are our own, since the table's selection only counts rows that are still listed,
// and a tick has to last through a search or a change to its passage. MultiSelect would hide the
// rows in a popup, and make a chip of every tick.
pub view ChoiceList(choices: List<Choice>, edit ticks: Ticks, today: Date, on.skip) {
  live by_id = Map.of(choices, choice => (choice.id, choice))
  live rows = choices.map(choice => Row { id: choice.id, title: choice.passage.question.title })
  live columns = [
    data_table.column("row.title", "Passage", sortable: false, cell_class: "wrap"),
    data_table.column("answer", "Your answer", cell_class: "wrap", has_data: false),
  ]
  live search = searching.table(@rows, row => row.id, @columns, is_paged: false)
  live shown_ids = @search.table.matching_rows().map(found => found.row.id)
  live are_all_ticked = not @shown_ids.is_empty() and @shown_ids.all(id => @ticks.has(id))

  fn set_ticks(ids: [Text], is_ticked: Bool) {
    for id in ids {
      if not is_ticked {
        _ = @ticks.swap_remove(id)
      } else if not @ticks.has(id) and @by_id.get(id) is some(choice) {
        @ticks[id] = choice.passage
      }
    }
  }

  <div class="stack" data-never-store="">
    <div class="row">
      <data_table.Search table={@search.table} label="Search by title"/>
      <button
        disabled={@shown_ids.is_empty()}
        on.click={set_ticks(@shown_ids, not @are_all_ticked)}
      >
        if @are_all_ticked { "Untick all that are shown" } else { "Tick all that are shown" }
      </button>
      <span class="muted ticked" role="status">
        "{@ticks.size.with_commas()} of {choices.size.with_commas()} ticked"
      </span>
      <button class="link end" on.click={on.skip()}>"Skip past the list"</button>
    </div>
    <data_table.Table
      table={@search.table}
      label="Your passages"
      empty="None of your passages belongs in this list now."
      class="choices"
    >
      view cell(found, field) {
        choice = @by_id.get(found.row.id) else return
        if field == "row.title" {
          <Tick choice={choice} on.change={set_ticks([choice.id], value)}/>
        } else {
          <PresentAnswer choice={choice} today={today}/>
        }
      }
    </data_table.Table>
  </div>
}

view Tick(choice: Choice, on.change: Bool) {
  live question = choice.passage.question
  live others = choice.passage.others

  <div>
    <label class="tick">
      <input
        type="checkbox"
        checked={choice.standing is not :unticked}
        on.change={on.change(checked)}
      />
      <span class="passage-title">{@question.title}</span>
    </label>
    if not @question.about.is_blank() { <p class="written">{@question.about}</p> }
    if not @others.is_empty() { <p class="muted">"Also heard: {and_list(@others)}"</p> }
  </div>
}

view PresentAnswer(choice: Choice, today: Date) {
  live answer = choice.passage.question.answer

  <div>
    if choice.standing is :gone {
      <p class="answer">"You're no longer listed as heard in it."</p>
    } else {
      <AnswerBadge answer={@answer} today={today}/>
      <p class="answer">{own_answer_text(@answer, today)}</p>
    }
    if choice.standing is :changed { <p class="warning">"It has changed since you ticked it."</p> }
  </div>
}
