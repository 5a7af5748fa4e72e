import test_tabs { css }
import /site/src/page_steps { open_example, start_with, write }

with test_tabs

test "each person's languages are counted once, and so are the household's" {
  tab = open_example("Coded record")
  expect tab.texts(css(".total")) == ["4 languages, 2 names not identified"]
  expect tab.texts(css(".people small")) == [
    "2 languages, 1 name not identified",
    "3 languages",
    "3 languages",
    "1 language, 1 name not identified",
    "Infant, not asked",
  ]
}

test "each language is shown with all the household's names for it" {
  tab = open_example("Coded record")
  expect tab.texts(css(".languages code")) == ["2.1.2", "1.1.1", "2.1", "8.7", "1.2.1"]
  expect tab.texts(css(".languages li:nth-child(2) .words")) == ["English", "inglés", "Englsh"]
  expect tab.texts(css(".languages li:last-child .words")) == ["Pinghua"]
}

test "a thread runs from a person to a language, once for each question" {
  tab = start_with([("Ana", 40), ("Bo", 9)])
  write(tab, "First learned", "Welsh, Cymraeg")
  write(tab, "Used at work", "Gaelic")
  tab.click("Next: Bo")
  write(tab, "Spoken at home", "Greek")
  tab.click("Coded record")

  // The people are at 48 and 144, and the languages are at 32, 96 and 160.
  expect tab.count(css(".loom path")) == 3
  expect tab.attribute(css("path.on-first"), "d") == "M 0 41 C 50 41 50 25 100 25"
  expect tab.attribute(css("path.on-work.unsettled"), "d") == "M 0 55 C 50 55 50 103 100 103"
  expect tab.attribute(css("path.on-home"), "d") == "M 0 144 C 50 144 50 160 100 160"

  tab.hover(css(".people li:first-child"))
  expect tab.count(css(".faded")) == 1 and tab.count(css(".faded.on-home")) == 1
}
