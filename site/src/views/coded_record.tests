import csv
import json
import test_tabs { BrowserTab, css }
import /site/src/page_steps { choose, open_example, start_with }

with test_tabs

fn column(tab: BrowserTab, number: Int) -> List<Text> {
  tab.texts(css("tbody td:nth-child({number})"))
}

test "the table has each answer's code beside its words" {
  tab = open_example("Coded record")
  expect column(tab, 1)[5..7] == ["Mei", "Andrés"]
  expect column(tab, 2)[3..5] == ["Spoken at home", "Used at work"]
  expect column(tab, 3)[..6] == ["Chinese", "Toisan", "cantonese", "English", "Chinese", "English"]
  expect column(tab, 4)[..6] == ["2.1.2", "2.1.2", "2.1.2", "1.1.1", "2.1", "1.1.1"]
  expect column(tab, 5)[2..5] == ["Cantonese", "English", "Chinese languages"]
  expect column(tab, 6)[..5]
    == ["clarified", "dialect", "counted once, with “Toisan”", "", "not yet clarified"]
  expect tab.texts(css("td code.group")) == ["2.1"]
  expect column(tab, 6).last() == "not asked under 15"
}

test "the record is provisional until its open questions are answered" {
  tab = open_example("Coded record")
  expect tab.has_text(css(".provisional"), "with 2 questions left")
  tab.click("Go to the final check")
  choose(tab, "Mandarin")
  tab.click("Yes, only Andrés")
  tab.click("See the coded record")
  expect tab.count(css(".provisional")) == 0 and column(tab, 4)[4] == "2.1.1"
}

test "what's typed reaches both downloads letter for letter, after a reload" {
  words = "  eSPAn\u{303}ol,  \"x\" <b> "
  tab = start_with([("Ana", 9)])
  tab.type("First learned", words)
  tab.click("Coded record")
  tab.reload()
  tab.click("Coded record")
  tab.click("JSON")
  tab.click("CSV")
  files = tab.downloads()
  expect json.decode<Record>(files[0].text()).lines[0].words == words
  expect csv.decode<Line>(files[1].text(), ',')[0].words == words
}

test "a new household has no record yet" {
  tab = open_example("Coded record")
  expect tab.texts(css(".open-household :is(strong, .badge)"))
    == ["Household 1", "Left out of the counts"]
  tab.click("Questionnaire")
  tab.click("Start a new household")
  tab.click("Coded record")
  expect tab.is_visible("There's no record yet")
}
