import test_tabs { css, role }
import /site/src/helpers { start_with, write }

with test_tabs

test "an uncoded name can become a language, or another name for one" {
  set_time_limit(120s)

  tab = start_with([("Ana", 40)])
  for words in ["Wakhi ", "Cambrian", "wakhi", "Gaelic"] { write(tab, "First learned", words) }

  tab.click("Classification")
  expect tab.texts(css(".uncoded .words")) == ["Wakhi", "Cambrian"]
  tab.type("Cambrian is another name for", "wel")
  tab.click(role(:option, "Welsh"))
  expect tab.texts(css(".details h3")) == ["Welsh"]
  tab.click("Add Wakhi as a new language")
  tab.click("Save")
  expect tab.count(css(".uncoded")) == 0

  tab.click("Questionnaire")
  expect tab.texts(css(".coded"))
    == ["12 Wakhi", "1.3.2 Welsh", "12 Wakhi", "1.3.1 Gaelic languages"]
}

test "a name with no letters can't be filed, since it would never match" {
  set_time_limit(120s)

  tab = start_with([("Ana", 40)])
  write(tab, "First learned", "🤟")
  tab.click("Classification")
  tab.type("🤟 is another name for", "American Sign")
  tab.click(role(:option, "American Sign Language"))
  expect tab.stored(:local, "classification") is none
  expect tab.texts(css(".uncoded .problem")) == ["A name needs at least one letter."]
  tab.click("Questionnaire")
  expect tab.texts(css(".written")) == ["🤟"] and tab.texts(css(".coded")) == ["Not coded"]
}
