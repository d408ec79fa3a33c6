// A drawing of the next twelve months, which shows those that are permitted.
import icons { Icon }
import locale
import time { Date, YearMonth }
import ../../share/permission
import ../../share/permission { Answer, Cover }
import ../../share/wording

// A month is filled in as far as all of `answers` permit it.
pub view YearStrip(answers: [Answer], today: Date) {
  <ol class="year" aria-label="The next twelve months">
    for month in permission.year_ahead(today) key month.month {
      cover = permission.cover(answers, month, today)
      <li class="cover-{shade(cover)}" title={describe(month, cover)}>
        <span aria-hidden="true">
          {locale.month_name(month.month, short: true)}
          <span class="mark">
            match cover {
              :whole => <Icon name={icons.check}/>
              :through(day) => "to {day}"
              :nothing => "–"
            }
          </span>
        </span>
        <span class="sr-only">{describe(month, cover)}</span>
      </li>
    }
  </ol>
}

table shade(cover: Cover) -> Literal {
  :whole      => "whole"
  :through(_) => "part"
  :nothing    => "nothing"
}

fn describe(month: YearMonth, cover: Cover) -> Text {
  name = "{wording.month_name(month.month)} {month.year}"
  match cover {
    :whole => "{name}: yes"
    :through(day) => "{name}: through day {day}"
    :nothing => "{name}: no"
  }
}
