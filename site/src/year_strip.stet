// A drawing of the next twelve months, which shows those that are permitted.
import icons { Icon }
import time { Date, YearMonth }
import ../../share/permission
import ../../share/permission { Answer, Cover }
import ../../share/wording

// A month is filled in as far as all of `answers` permit it.
pub view YearStrip(answers: [Answer], today: Date, is_small: Bool = false) {
  <ol class="year" class.brief={is_small} aria-label="The next twelve months">
    for month in permission.year_ahead(today) key month.month {
      cover = permission.cover(answers, month, today)
      name = wording.month_name(month.month)
      <li class="cover-{shade(cover)}" title={describe(month, cover)}>
        <span aria-hidden="true">
          if is_small {
            "{name.first_bytes(1)}"
          } else {
            "{name.first_bytes(3)}" <Mark cover={cover}/>
          }
        </span>
        <span class="sr-only">{describe(month, cover)}</span>
      </li>
    }
  </ol>
}

view Mark(cover: Cover) {
  <span class="mark">
    match cover {
      :whole => <Icon name={icons.check}/>
      :through(day) => "to {day}"
      :nothing => "–"
    }
  </span>
}

table shade(cover: Cover) -> Literal {
  :whole      => "whole"
  :through(_) => "part"
  :nothing    => "nothing"
}

fn describe(month: YearMonth, cover: Cover) -> Text {
  name = "{wording.month_name(month.month)} {month.year}"
  match cover {
    :whole => "{name}: yes"
    :through(day) => "{name}: through day {day}"
    :nothing => "{name}: no"
  }
}
