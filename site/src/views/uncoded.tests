import test_tabs { css, role }
import /site/src/page_steps { count_rows, listed, open_step, open_trial, start_with, write }

with test_tabs

test "an uncoded name can become a language, or another name for one" {
  set_time_limit(120s)

  tab = start_with([("Ana", 40)])
  for words in ["Wakhi ", "Cambrian", "wakhi", "Gaelic"] { write(tab, "First learned", words) }

  tab.click("Classification")
  expect tab.texts(css(".uncoded .words")) == ["Wakhi", "Cambrian"]
  tab.type("Cambrian is another name for", "wel")
  tab.click(role(:option, "Welsh"))
  expect tab.texts(css(".details h3")) == ["Welsh"]
  tab.click("Add Wakhi as a new language")
  tab.click("Save")
  expect tab.count(css(".uncoded")) == 0

  tab.click("Questionnaire")
  expect tab.texts(css(".coded"))
    == ["12 Wakhi", "1.3.2 Welsh", "12 Wakhi", "1.3.1 Gaelic languages"]
}

test "a name with no letters can't be filed, since it would never match" {
  set_time_limit(120s)

  tab = start_with([("Ana", 40)])
  write(tab, "First learned", "🤟")
  tab.click("Classification")
  tab.type("🤟 is another name for", "American Sign")
  tab.click(role(:option, "American Sign Language"))
  expect tab.stored(:local, "classification") is none
  expect tab.texts(css(".uncoded .problem")) == ["A name needs at least one letter."]
  tab.click("Questionnaire")
  expect tab.texts(css(".written")) == ["🤟"] and tab.texts(css(".coded")) == ["Not coded"]
}

test "every household's names are listed, and an edit recodes them all" {
  set_time_limit(120s)

  tab = open_trial()
  tab.click("Classification")
  expect tab.texts(css(".uncoded :is(.words, .people)"))
    == ["Pinghua", "2 people", "Sorbian", "1 person"]
  tab.click("Add Pinghua as a new language")
  tab.type("Belongs to", "2.1 Chinese languages")
  tab.click("Save")
  tab.click("Trial")
  expect count_rows(tab, ["2.1 ", "2.1.6", "Not"]) == [
    "2.1 Chinese languages 2 3 1 3 2",
    "2.1 Chinese languages, not further specified 1 0 0 1 1",
    "2.1.6 Pinghua 0 1 1 2 2",
    "Not coded 1 0 0 1 1",
  ]
  tab.click("Open household 3")
  open_step(tab, "Jan")
  expect tab.texts(css(".on-home .written")) == ["pinghua, Tonga"]
}

test "a household that's left out is listed too, and its open questions follow an edit" {
  set_time_limit(120s)

  tab = open_trial()
  for number in [2, 3] { tab.click("Count household {number}") }

  tab.click("Classification")
  expect tab.texts(css(".uncoded :is(.words, .people)"))[..2] == ["Pinghua", "2 people"]
  tab.click("Add Sorbian as a new language")
  tab.click("Save")
  tab.click("Trial")
  expect listed(tab)[2] == "Household 3 1 2 Left out"
}
