// A long word wraps on a phone, wherever it's shown.
import calls { Seen }
import test_tabs { BrowserTab, css }
import server/scenarios { TestClient, wait }
import ../../share/permission { Terms, terms }
import ../account { signed_in }
import ../lessons { Plan, plan_for, planned }
import ../main { play }
import ../passages { Details, listed }
import ../people { id_of, invited }
import ../permissions { question_for }
import ../state { Title }

with scenarios, test_tabs

const file_name = "1998_03_04_Ada_Smith_corn_story_part2.wav"

fn is_within(tab: BrowserTab, target: Str, width: Int) -> Bool {
  tab.bounding_boxes(target).all(box => box.x >= 0.0 and box.x + box.width <= F64(width))
}

test "a file's name stays inside a lesson's form, and inside the notice after a no" {
  (width, is_notice) = (each(390, 320), each(false, true))
  play(() => {
    ((ada, ada_id), (tom, _)) = (invited("Ada"), invited("Tom", :teacher))
    id = listed(signed_in("admin"), file_name, [ada_id])
    lesson = planned(tom, "2027-03-08", [id])
    tab = if is_notice {
      ada.open_tab("/my-words/{id}")
    } else {
      tom.open_tab("/lessons/{lesson}/edit")
    }

    tab.resize(width, 800)
    if is_notice {
      tab.click("Say no")
      tab.click("Don't use it")
      expect tab.has_text(css("[data-kind=success]"), file_name)
      expect is_within(tab, css("[data-kind=success], [data-kind=success] button"), width)
      expect not tab.overflows_horizontally(css("[data-kind=success]"))
    } else {
      expect tab.texts(css(".card .passage-title")) == [file_name]
      expect not tab.overflows_horizontally(css(".card, .chosen"))
    }

    expect not tab.overflows_horizontally(css("html"))
  })
}

// A field scrolls what's typed in it, some words are only for screen readers, and a menu's button
// reaches into its row's margin.
const all_shown = css(
  "html, body :is(button, dialog, fieldset, form, h1, h2, h3, label, li, main, p, small, td:not(:has(button)), .card, [data-kind], [role=option]):not(.sr-only, .sr-only *)"
)

// Opens a screen and presses these buttons. After each, nothing may spill out or be cut off.
fn tour(width: Int, person: TestClient, address: Str, buttons: [Text] = []) {
  tab = person.open_tab(address)
  tab.resize(width, 800)
  for done in 0..=buttons.size {
    if done > 0 { tab.click(buttons[done - 1]) }
    expect not tab.overflows_horizontally(all_shown)
    expect is_within(tab, css("main, dialog, table, [data-kind]"), width)
  }

  tab.close()
}

test "every screen fits its window when all that people write is one long word" {
  set_time_limit(10m)
  width = each(320, 390, 1280)
  play(() => {
    [speaker, teacher, absent, title, other, lesson_title, remark] = [
      "Ada", "Tom", "Wil", "Corn", "Cane", "Planting", "Remark",
    ].map(it => Title.of("{it}{"w".repeat(50)}") else never) else never
    (admin, (ada, ada_id), (tom, tom_id)) =
      (signed_in("admin"), invited(speaker), invited(teacher, :teacher))
    admin.send(Server.people.invite(absent, "{absent.lower_ascii()}@example.com", :speaker))
    wil_id = id_of(admin, absent)
    corn = admin.send(Server.passages.add(Details {
      title,
      about: remark,
      kept_at: remark,
      speaker_ids: [ada_id],
    }))

    cane = listed(admin, other, [ada_id, wil_id])
    ada.send(Server.permissions.grant(Seen.of(question_for(ada, corn)), Terms {
      ..terms("2027-04-01"),
      note: remark,
    }))

    _ = planned(tom, "2027-03-01", [corn], lesson_title)
    lesson = tom.send(Server.lessons.add(Plan {
      ..plan_for("2027-03-08", [corn, cane], lesson_title),
      notes: remark,
    }))

    wait(24h)

    tour(width, admin, "/overview")
    tour(width, admin, "/lessons")
    tour(width, admin, "/lessons?show=past")
    tour(width, admin, "/passages")
    tour(width, admin, "/passages/{corn}", ["Record a withdrawal for {speaker}"])
    tour(width, admin, "/passages/{cane}/edit", ["Who is heard in it"])
    tour(width, admin, "/passages/{cane}/edit", ["Delete", "Delete it"])
    tour(width, admin, "/people", [
      "Change {absent}",
      "Send a new link",
      "Change {absent}",
      "Close account",
    ])
    tour(width, tom, "/account")
    tour(width, tom, "/lessons/{lesson}", ["Delete"])
    tour(width, tom, "/lessons/{lesson}/edit", ["Remove {other}", "Replace {title}"])
    tour(width, ada, "/my-words")
    tour(width, ada, "/my-words/several/refuse", ["Tick all that are shown", "Review"])
    tour(width, ada, "/my-words/{cane}")
    tour(width, ada, "/my-words/{corn}", ["Withdraw permission", "Don't use it"])
    tour(width, tom, "/lessons/{lesson}/edit", ["Save the lesson"])
    tour(width, admin, "/people/{tom_id}/hand-over", [
      css("input[type=radio]"), "Review", "Hand them over",
    ])
  })
}
