// Every search of the page ignores case, in the syllabary too.
import test_tabs { BrowserTab, css }
import server/scenarios
import ../account { signed_in }
import ../main { play }
import ../passages { listed }
import ../people { id_of, invited }
import ../state { Title }

with scenarios, test_tabs

fn found_by(tab: BrowserTab, typed: Str, results: Str) -> List<Text> {
  tab.type(css("input:is([type=search], [role=combobox])"), typed)
  tab.texts(css(results))
}

test "a title in the syllabary is found in either case, and shown as it was typed" {
  play(() => {
    (admin, (ada, ada_id)) = (signed_in("admin"), invited("Ada"))
    for title in ["Ꮳꮃꭹ", "ᏎᎷ"] { _ = listed(admin, Title.of(title) else never, [ada_id]) }
    form = admin.open_tab("/lessons/new")
    form.type("Date", "2027-04-01")
    form.click("Add a passage")
    for (tab, titles) in [
      (admin.open_tab("/passages"), ".passage-title"),
      (form, "[role=option] strong"),
      (ada.open_tab("/my-words/several/refuse"), ".passage-title"),
    ] {
      expect found_by(tab, "ᏣᎳᎩ", titles) == ["Ꮳꮃꭹ"]
      expect found_by(tab, "ꮞꮇ", titles) == ["ᏎᎷ"]
    }
  })
}

test "a name in the syllabary is found in either case" {
  play(() => {
    admin = signed_in("admin")
    admin.send(Server.people.invite("Ꮳꮒ", "john@example.com", :speaker))
    expect found_by(admin.open_tab("/people"), "ᏣᏂ", "tbody strong") == ["Ꮳꮒ"]
    expect found_by(admin.open_tab("/passages/new"), "ᏣᏂ", "[role=option] small")
      == ["john@example.com"]
  })
}
