import test_tabs { css, open_tab, role }
import ./fixtures { older_household_text }
import ./page_steps { open_example, open_step, start_with, write }

with test_tabs

test "every screen fits a phone, even with very long names" {
  set_time_limit(120s)

  long = "Llanfairpwllgwyngyll".repeat(4)
  tab = start_with([("Ana", 40), (long, 41)])
  tab.resize(360, 740)
  write(tab, "Spoken at home", "Welsh, Chinese, {long}")
  open_step(tab, long)
  write(tab, "Spoken at home", "Greek")
  for step in ["Who lives here", "Ana", long, "Final check"] {
    open_step(tab, step)
    expect not tab.overflows_horizontally(css("html"))
  }

  for section in ["Coded record", "Trial", "Classification"] {
    tab.click(section)
    expect not tab.overflows_horizontally(css("html"))
  }
}

test "clicking and typing at random never breaks the page" {
  set_time_limit(120s)

  open_example(each("That's everyone", "Trial", "Classification")).run_random_steps(60)
}

test "a damaged classification is reported, and the answers are coded by the standard one" {
  tab = open_example("Coded record")
  tab.store(:local, "classification", "\{")
  tab.reload()
  tab.click("Coded record")
  expect tab.has_text(css(".alert.danger"), "couldn't be read")
  expect tab.texts(css(".total")) == ["4 languages, 2 names not identified"]
}

// The page saved households like this before near spellings and lists had follow-ups.
const older_answers: List<Text> = [
  `"words":"Latin","notes":{"Latin":{"reply":{"none_of":["Ladin"]},"is_confirmed":false}}`,
  `"words":"Chin","notes":{"Chin":{"reply":"unsure","is_confirmed":false}}`,
  `"words":"Romania","notes":{"Romania":{"reply":{"means":"Romani"},"is_confirmed":false}}`,
  `"words":"Sorbian","notes":{"Sorbian":{"reply":null,"is_confirmed":true}}`,
  `"words":"German, Pennsylvania","notes":{}`,
]

test "an older household keeps its wording and replies, and is asked what has no reply" {
  tab = open_tab("/")
  tab.store(:local, "household", older_household_text(40, :home, older_answers))
  tab.reload()
  open_step(tab, "Ana")
  expect tab.texts(css(".written"))
    == ["Latin", "Chin", "Romania", "Sorbian", "German, Pennsylvania"]
  expect tab.texts(css(".reading code")) == ["1.5.10", "1.1"]
  expect tab.texts(css(".follow-up bdi")) == ["Sorbian", "German"]
}

test "the browser asks before leaving just while a field of the form has something to lose" {
  tab = start_with([("Ana", 40)])
  field = each("First learned", "Spoken at home", "Used at work", "Name", "Age")
  if field is "Name" | "Age" { tab.click("Back") }
  words = each("7", " ")
  tab.type(field, words)
  tab.reload()
  expect tab.browser_messages().size == if words.is_blank() { 0 } else { 1 }
}

test "the browser doesn't ask once an answer has been added" {
  tab = start_with([("Ana", 40)])
  tab.type("First learned", "Welsh")
  tab.click(each("Add to First learned", "Next: Final check", "Coded record"))
  tab.reload()
  expect tab.browser_messages().is_empty()
}

test "a saved group with an empty code is reported as damage, and the household is kept" {
  set_time_limit(120s)

  tab = open_example("Coded record")
  broken = `{"entries":[{"id":"x","code":[],"label":"Broken","is_group":true}]}`
  tab.store(:local, "classification", broken)
  tab.reload()
  tab.click("Classification")

  // The tree has 11 families, and is open down to Dari, which shows 10, 3 and 3 more entries.
  expect tab.is_visible("137 languages in 26 groups.") and tab.count(role(:treeitem)) == 27
  expect tab.has_text(css(".alert.danger"), "couldn't be read")
  tab.click("Coded record")
  expect tab.texts(css(".total")) == ["4 languages, 2 names not identified"]
}
