// A teacher's first screen, which has their lessons. A coordinator sees everyone's.
import icons { Icon }
import locale
import extra/data_table
import widgets/tabs
import ../../src/account
import ../../src/lessons { Lesson }
import ./layout { Shell }
import ./lesson_card { LessonCard, to_replace }
import ./searching

type Shown = coming | affected | past

view LessonsScreen(edit show: Shown = :coming) at "/lessons" in Shell {
  live me = await Server.account.me()
  live schedule = await Server.lessons.coming()
  live affected = @schedule.lessons.filter(lesson => not to_replace(lesson).is_empty())
  live listed = if @show is :affected { @affected } else { @schedule.lessons }

  <title>"Lessons"</title>
  <main class="flow reading">
    <header>
      <hgroup>
        <h1>
          if @me.coordinates { "Lessons" } else { "Your lessons" }
        </h1>
        <p>"Each passage is checked against what its speakers permit on the lesson's day."</p>
      </hgroup>
      <a class="button primary" href="/lessons/new"><Icon name={icons.plus}/>"Plan a lesson"</a>
    </header>
    <tabs.Tabs
      id="lessons"
      aria-label="Lessons"
      items={Shown.all}
      selected={@show}
      on.select={@show = value}
    >
      view label(tab) {
        match tab {
          :coming => "Coming ({@schedule.lessons.size})"
          :affected => "Need changes ({@affected.size})"
          :past => "Past"
        }
      }
    </tabs.Tabs>
    <tabs.Panel id="lessons" class="stack">
      if @show is :past {
        <PastLessons/>
      } else if @schedule.lessons.is_empty() {
        <p class="empty">"No lessons are planned yet."</p>
      } else if @listed.is_empty() {
        <p class="empty">"Every passage in every coming lesson is usable on its day."</p>
      } else {
        for lesson in @listed {
          <LessonCard lesson={lesson} today={@schedule.today} shows_teacher={@me.coordinates}/>
        }
      }
    </tabs.Panel>
  </main>
}

view PastLessons() {
  live past = Server.lessons.past()
  live columns = [
    data_table.column("row.title", "Lesson", cell_class: "wrap"),
    data_table.column("row.date", "Date"),
    data_table.column("row.teacher", "Teacher", cell_class: "wrap"),
  ]
  live search = searching.table(@past, lesson => lesson.id, @columns, default_sort: "-row.date")

  <data_table.DataTable
    table={@search.table}
    label="Past lessons"
    empty="No lesson's day has passed yet."
  >
    view cell(found, field) {
      lesson = found.row
      match field {
        "row.title" => <a class="row-link" href="/lessons/{lesson.id}">{lesson.title}</a>
        "row.date" => "{locale.date(lesson.date)}"
        else => "{lesson.teacher}"
      }
    }
  </data_table.DataTable>
}
