// A long word wraps on a phone, wherever it's shown.
import test_tabs { BrowserTab, css }
import server/scenarios
import ../account { signed_in }
import ../lessons { planned }
import ../main { play }
import ../passages { listed }
import ../people { invited }

with scenarios, test_tabs

const file_name = "1998_03_04_Ada_Smith_corn_story_part2.wav"

fn is_within(tab: BrowserTab, target: Str, width: Int) -> Bool {
  tab.bounding_boxes(target).all(box => box.x >= 0.0 and box.x + box.width <= F64(width))
}

test "a file's name stays inside a lesson's form, and inside the notice after a no" {
  (width, is_notice) = (each(390, 320), each(false, true))
  play(() => {
    ((ada, ada_id), (tom, _)) = (invited("Ada"), invited("Tom", :teacher))
    id = listed(signed_in("admin"), file_name, [ada_id])
    lesson = planned(tom, "2027-03-08", [id])
    tab = if is_notice {
      ada.open_tab("/my-words/{id}")
    } else {
      tom.open_tab("/lessons/{lesson}/edit")
    }

    tab.resize(width, 800)
    if is_notice {
      tab.click("Say no")
      tab.click("Don't use it")
      expect tab.has_text(css("[data-kind=success]"), file_name)
      expect is_within(tab, css("[data-kind=success], [data-kind=success] button"), width)
      expect not tab.overflows_horizontally(css("[data-kind=success]"))
    } else {
      expect tab.texts(css(".card .passage-title")) == [file_name]
      expect not tab.overflows_horizontally(css(".card, .chosen"))
    }

    expect not tab.overflows_horizontally(css("html"))
  })
}
