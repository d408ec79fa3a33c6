// Every search of the page ignores case, in the syllabary too.
import calls { Edit }
import test_tabs { BrowserTab, css }
import server/scenarios { wait }
import ../account { signed_in }
import ../lessons { planned }
import ../main { play }
import ../passages { listed }
import ../people { id_of, invited }
import ../state { Title, UserName }

with scenarios, test_tabs

const search_box = css("input:is([type=search], [role=combobox])")

fn found_by(tab: BrowserTab, typed: Str, results: Str) -> List<Text> {
  tab.type(search_box, typed)
  tab.texts(css(results))
}

test "a title in the syllabary is found in either case, and shown as it was typed" {
  play(() => {
    (admin, (ada, ada_id)) = (signed_in("admin"), invited("Ada"))
    for title in ["Ꮳꮃꭹ", "ᏎᎷ"] { _ = listed(admin, Title.of(title) else never, [ada_id]) }
    form = admin.open_tab("/lessons/new")
    form.type("Date", "2027-04-01")
    form.click("Add a passage")
    for (tab, titles) in [
      (admin.open_tab("/passages"), ".passage-title"),
      (form, "[role=option] strong"),
      (ada.open_tab("/my-words/several/refuse"), ".passage-title"),
    ] {
      expect found_by(tab, "ᏣᎳᎩ", titles) == ["Ꮳꮃꭹ"]
      expect found_by(tab, "ꮞꮇ", titles) == ["ᏎᎷ"]
    }
  })
}

test "a name in the syllabary is found in either case" {
  play(() => {
    admin = signed_in("admin")
    admin.send(Server.people.invite("Ꮳꮒ", "john@example.com", :speaker))
    expect found_by(admin.open_tab("/people"), "ᏣᏂ", "tbody strong") == ["Ꮳꮒ"]
    expect found_by(admin.open_tab("/passages/new"), "ᏣᏂ", "[role=option] small")
      == ["john@example.com"]
  })
}

// The syllabary's 86 letters. Each is in lower case if `is_lower` says so of its place.
fn syllabary(is_lower: fn(Int) -> Bool) -> Text {
  var text = ""
  for i in 0..86 {
    code = if not is_lower(i) { 0x13a0 + i } else if i < 80 { 0xab70 + i } else { 0x13f8 + i - 80 }
    text.push_char(Char.of(code) else never)
  }

  text
}

test "every search finds each letter of the syllabary, whichever case it's in on either side" {
  set_time_limit(3m)
  odd_or_even = each(0, 1)
  play(() => {
    name = Title.of("Café {syllabary(i => i % 2 == odd_or_even)}") else never
    (admin, (ada, ada_id)) = (signed_in("admin"), invited("Ada", :teacher))
    _ = ada.send(Server.account.rename(Edit.of("Ada", UserName.of(name) else never)))
    _ = planned(ada, "2027-03-01", [listed(admin, name, [ada_id])], name)
    _ = planned(admin, "2027-03-01", [listed(admin, "ᏎᎷ", [id_of(admin, "admin")])], "ᏎᎷ")
    _ = listed(admin, "Corn", [invited("Wil").1])
    wait(24h)

    form = admin.open_tab("/lessons/new")
    form.type("Date", "2027-04-01")
    form.click("Add a passage")
    for (tab, results) in [
      (form, "[role=option] strong"),
      (admin.open_tab("/passages"), ".passage-title"),
      (admin.open_tab("/passages/new"), "[role=option] small"),
      (admin.open_tab("/people"), "tbody strong"),
      (admin.open_tab("/lessons?show=past"), "tbody a"),
      (ada.open_tab("/my-words/several/give"), ".passage-title"),
    ] {
      for typed in [
        syllabary(_ => false),
        syllabary(_ => true),
        "CAFE {syllabary(i => i % 3 == 0)}",
      ] {
        tab.type(search_box, "")
        tab.paste(search_box, typed)
        expect tab.count(css(results)) == 1 and tab.value(search_box) == typed
      }

      expect found_by(tab, "ꭱꭰ", results).is_empty()
    }
  })
}
