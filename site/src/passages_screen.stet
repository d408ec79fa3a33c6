// The register of passages, and whether each can be used on a chosen day.
import fields
import icons { Icon }
import locale
import time { Date }
import extra/data_table
import extra/data_table { FilterOption }
import ../../share/permission { is_usable, obstacles }
import ../../share/wording { speaker_names }
import ../../src/account
import ../../src/passages { Passage }
import ./layout { Shell }
import ./searching
import ./verdict { Verdict }
import ./year_strip { YearStrip }

// What the table sorts, searches and filters by.
data Row { id: Text, title: Text, speakers: Text, about: Text, is_usable: Bool }

Row is fields.Fields

fn Row.new(passage: Passage, day: Date) -> Row {
  Row {
    id: passage.id,
    title: passage.details.title,
    speakers: speaker_names(passage.voices),
    about: passage.details.about,
    is_usable: is_usable(passage.voices, day),
  }
}

const usable_or_not = [
  FilterOption { value: "true", label: "Usable" },
  FilterOption { value: "false", label: "Not usable" },
]

view PassagesScreen(edit on_day: Date? = none) at "/passages" in Shell {
  live me = await Server.account.me()
  live register = await Server.passages.list()

  // Today's answers say nothing about a day that has passed.
  live day = max(@on_day else @register.today, @register.today)

  <title>"Passages"</title>
  <main class="flow">
    <header>
      <hgroup>
        <h1>"Passages"</h1>
        <p>"A passage is usable on a day only if everyone heard in it permits that day."</p>
      </hgroup>
      if @me.coordinates {
        <a class="button primary" href="/passages/new"><Icon name={icons.plus}/>"List a passage"</a>
      }
    </header>
    <RegisterTable passages={@register.passages} day={@day} today={@register.today}>
      <label class="inline">
        "Check a day"
        <input
          type="date"
          min="{@register.today}"
          value={@on_day else @register.today}
          on.change={@on_day = value}
        />
      </label>
      if @on_day is some(asked) and asked < @day {
        <small class="hint">"That day has passed, so this shows today."</small>
      }
    </RegisterTable>
  </main>
}

view RegisterTable(passages: List<Passage>, day: Date, today: Date, children: view()) {
  live by_id = Map.of(passages, passage => (passage.id, passage))
  live rows = passages.map(passage => Row(passage, day))
  live columns = [
    data_table.column("row.title", "Passage", cell_class: "wrap", also_shows: [
      "row.speakers", "row.about",
    ]),
    data_table.column(
      "row.is_usable",
      "Usable on {locale.date(day)}",
      options: usable_or_not,
      cell_class: "wrap",
    ),
    data_table.column("year", "The next twelve months", has_data: false),
  ]
  live search = searching.table(@rows, row => row.id, @columns, default_sort: "row.title")

  <data_table.DataTable
    table={@search.table}
    label="Passages"
    empty="No passages have been listed yet."
    class="register"
  >
    view filters() { children() }
    view cell(found, field) {
      row = found.row
      passage = @by_id.get(row.id) else return
      match field {
        "row.title" => {
          <a class="row-link passage-title" href="/passages/{row.id}">{row.title}</a>
          <small class="hint">{row.speakers}</small>
        }
        "row.is_usable" => <Verdict obstacles={obstacles(passage.voices, day)} day={day}/>
        else => <YearStrip
          answers={passage.voices.map(it => it.answer)}
          today={today}
          is_small={true}
        />
      }
    }
  </data_table.DataTable>
}
