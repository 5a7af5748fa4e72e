// What becomes of a reply on the page, when the classification is edited.
import test_tabs { BrowserTab, css, role }
import /site/src/page_steps {
  add_language, add_name, choose, count_rows, first_learned, how_many_rows, open_entry, open_step,
  remove_entry, shown_codes, start_with, write,
}

with test_tabs

// Writes what someone first learned, and that they speak English at home.
fn give(tab: BrowserTab, person: Str, words: Str) {
  tab.click("Questionnaire")
  open_step(tab, person)
  write(tab, "First learned", words)
  write(tab, "Spoken at home", "English")
}

test "a list stays a list while one of its names has a reply" {
  set_time_limit(120s)

  tab = start_with([("Mei", 9)])
  give(tab, "Mei", "Chinese and Zhuang")
  choose(tab, "Cantonese")
  open_entry(tab, "Chinese languages")
  tab.click("Rename")
  tab.type("Standard name", "Sinitic languages")
  tab.click("Save")
  tab.reload()
  expect first_learned(tab, "Mei") == ["2.1.2 Cantonese: clarified", "Not coded: not on our list"]
  tab.click("Trial")
  expect count_rows(tab, ["2.1.2"]) == ["2.1.2 Cantonese 1 0 0 1 1"]

  tab.click("Questionnaire")
  tab.click("Change reply on Chinese")
  expect shown_codes(tab) == ["Not coded", "1.1.1 English"]
  tab.click("Classification")
  expect tab.texts(css(".uncoded .words")) == ["Chinese and Zhuang"]
}

test "a new name joins two others only where neither has a reply" {
  set_time_limit(120s)

  tab = start_with([("Ana", 9), ("Bo", 9)])
  give(tab, "Ana", "Farsi/Dari")
  choose(tab, "Iranian Persian")
  give(tab, "Bo", "Farsi/Dari")
  add_name(tab, "Dari", "Farsi/Dari")
  expect first_learned(tab, "Ana") == ["1.6.1.1 Iranian Persian: clarified", "1.6.1.2 Dari: "]
  expect first_learned(tab, "Bo") == ["1.6.1.2 Dari: other name"] and tab.count(css(".prompt")) == 0
  tab.click("Trial")
  expect how_many_rows(tab)[..2] == ["One 1 2 0 0", "Two 1 0 0 1"]
}

test "taking back a reply lets a new name join its neighbor, and leaves the list's other reply" {
  set_time_limit(120s)

  tab = start_with([("Ana", 9)])
  write(tab, "First learned", "Farsi/Dari, Hindustani")
  for language in ["Iranian Persian", "Urdu"] { choose(tab, language) }

  add_name(tab, "Dari", "Farsi/Dari")
  expect first_learned(tab, "Ana")
    == ["1.6.1.1 Iranian Persian: clarified", "1.6.1.2 Dari: ", "1.5.2 Urdu: clarified"]
  tab.click("Change reply on Farsi")
  expect first_learned(tab, "Ana") == ["1.6.1.2 Dari: other name", "1.5.2 Urdu: clarified"]
}

test "a name that has a reply isn't split when it's no longer listed" {
  set_time_limit(120s)

  tab = start_with([("Ana", 9)])
  for label in ["Hindi", "Urdu"] { add_name(tab, label, "Hindi/Urdu") }

  give(tab, "Ana", "Hindi/Urdu")
  choose(tab, "Urdu")
  tab.click("Classification")
  tab.click("Restore standard")
  tab.click("Restore")
  expect first_learned(tab, "Ana") == ["1.5.2 Urdu: clarified"]
  tab.click("Trial")
  expect how_many_rows(tab)[0] == "One 1 1 0 0"
  expect count_rows(tab, ["1.5."]) == ["1.5.2 Urdu 1 0 0 1 1"]
}

test "someone whose language is removed and added again hasn't turned it down" {
  set_time_limit(120s)

  tab = start_with([("Ana", 9)])
  give(tab, "Ana", "Portugese")
  choose(tab, "Portuguese")
  remove_entry(tab, "Portuguese")
  expect first_learned(tab, "Ana") == ["Not coded: not on our list"]
  add_language(tab, "Portuguese", group: "1.2 Romance languages")
  expect first_learned(tab, "Ana") == ["Not coded: near spelling · not yet clarified"]
  expect tab.texts(css(".meaning strong")) == ["Portuguese"]
  expect tab.texts(css("[aria-current] small")) == ["1 to answer"]

  is_filed = each(false, true)
  if is_filed {
    tab.click("Classification")
    tab.type("Portugese is another name for", "Portuguese")
    tab.click(role(:option, "Portuguese"))
  } else {
    choose(tab, "Portuguese")
  }

  remark = if is_filed { "other name" } else { "clarified" }
  expect first_learned(tab, "Ana") == ["1.2.10 Portuguese: {remark}"]
  expect tab.texts(css("[aria-current] small")) == ["Complete"]
}

test "a language that was passed over stays turned down, while it's the only meaning" {
  set_time_limit(120s)

  tab = start_with([("Ana", 9)])
  give(tab, "Ana", "Hindustani")
  choose(tab, "Urdu")
  remove_entry(tab, "Urdu")
  expect first_learned(tab, "Ana") == ["Not coded: not what we suggested"]
  tab.click("Trial")
  expect count_rows(tab, ["1.5", "Not coded"]) == ["Not coded 1 0 0 1 1"]
  add_language(tab, "Urdu", group: "1.5 Indo-Aryan languages")
  write(tab, "Other names and spellings", "Hindustani")
  expect first_learned(tab, "Ana") == ["1.5 Indo-Aryan languages: not yet clarified"]
  expect tab.texts(css(".meaning strong")) == ["Hindi", "Urdu"]
}

test "a choice lapses when its group is removed, and comes back with the standard" {
  set_time_limit(120s)

  tab = start_with([("Ana", 9)])
  write(tab, "First learned", "Gaelic")
  choose(tab, "Manx")
  open_entry(tab, "Gaelic languages")
  tab.click("Remove Gaelic languages")
  expect tab.is_visible("Remove Gaelic languages, and all that's in it?")
  tab.click("Remove")
  expect tab.is_visible("134 languages in 25 groups.")
  expect first_learned(tab, "Ana") == ["Not coded: not on our list"]
  expect tab.texts(css(".written")) == ["Gaelic"]

  for button in ["Classification", "Restore standard", "Restore"] { tab.click(button) }

  expect first_learned(tab, "Ana") == ["1.3.1.3 Manx: clarified"] and tab.count(css(".prompt")) == 0
}

test "someone who wasn't sure is identified, once their name has just one meaning left" {
  set_time_limit(120s)

  tab = start_with([("Ana", 9)])
  write(tab, "First learned", "Tonga")
  tab.click("I'm not sure")
  expect first_learned(tab, "Ana") == ["0 All languages: group only"]
  remove_entry(tab, "Tonga of Zambia")
  expect first_learned(tab, "Ana") == ["5.2.3 Tongan: other name"]
  expect tab.count(css(".prompt")) == 0
}
