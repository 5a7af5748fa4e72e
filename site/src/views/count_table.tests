import csv
import json
import test_tabs { BrowserTab, css, open_tab }
import /site/src/codebook
import /site/src/fixtures { mixed_households, mixed_table, three_households, three_table }
import /site/src/model { Family }
import /site/src/page_steps {
  choose, count_rows, how_many_rows, key_of, listed, open_step, open_trial, write,
}
import /site/src/reports { TrialLine }

with test_tabs

fn covered(tab: BrowserTab) -> Text { tab.texts(css(".covered")).join("") }

fn figures(tab: BrowserTab, question: Str) -> Text {
  tab.texts(css(".responses .on-{question} dd")).join(", ")
}

fn record_of(tab: BrowserTab, number: Int) -> List<Text> {
  tab.click("Trial")
  tab.click("Open household {number}")
  tab.click("Coded record")
  tab.texts(css("tbody tr"))
}

test "the counts show every row of the table, and who was asked each question" {
  tab = open_trial()
  expect covered(tab) == "3 households are counted, and 3 have open questions."
  expect figures(tab, each("first", "home")) == "5 asked, 0 haven't answered"
  expect figures(tab, "work") == "4 asked, 1 hasn't answered, 1 hasn't worked"
  expect tab.texts(css(".figures th"))[1..]
    == ["First learned", "Spoken at home", "Used at work", "Any question", "Households"]
  expect count_rows(tab) == three_table
}

test "a row for names that are not further specified names its group" {
  tab = open_trial(mixed_households())
  expect count_rows(tab, ["2.1"])[1] == "2.1 Chinese languages, not further specified 1 0 0 1 1"
}

test "the counts follow a reply and a corrected age, and other households don't" {
  tab = open_trial()
  before = record_of(tab, 2)
  tab.click("Trial")
  tab.click("Open household 3")
  open_step(tab, "Jan")
  choose(tab, "Tongan")
  tab.click("Trial")
  expect listed(tab)[2] == "Household 3 1 2 Counted"
  expect count_rows(tab, ["0 All languages,", "5"]) == [
    "5 Austronesian languages 0 1 0 1 1",
    "5.2 Polynesian languages 0 1 0 1 1",
    "5.2.3 Tongan 0 1 0 1 1",
  ]

  tab.click("Open household 1")
  tab.click("Edit Ana")
  tab.type(css("dialog [inputmode]"), "14")
  tab.click("Save")
  tab.click("Trial")
  expect count_rows(tab, ["1.1.1"]) == ["1.1.1 English 0 1 0 1 1"]
  expect figures(tab, "work") == "3 asked, 1 hasn't answered, 1 hasn't worked"
  expect before.size == 8 and record_of(tab, 2) == before
}

test "a household that's left out isn't counted, until it's put back" {
  tab = open_trial()
  tab.click("Count household 2")
  expect count_rows(tab, ["2", "Not"]) == ["Not coded 1 1 0 1 1"]
  tab.click("Count household 2")
  expect count_rows(tab) == three_table
}

test "the downloads have the households that are counted" {
  tab = open_trial()
  (left_out, sizes) = each((false, [10, 8, 4]), (true, [10, 0, 4]))
  if left_out { tab.click("Count household 2") }
  for label in ["Counts as CSV", "Record as CSV", "Record as JSON"] { tab.click(label) }

  files = tab.downloads()
  expect files.map(it => it.name) == ["counts.csv", "trial-record.csv", "trial-record.json"]
  expect files[0].text().contains("Cantonese") == not left_out
  from_csv = csv.decode<TrialLine>(files[1].text(), ',')
  for lines in [from_csv, json.decode<TrialRecord>(files[2].text()).lines] {
    expect [1, 2, 3].map(number => lines.count(it => it.household == number)) == sizes[..]
  }
}

test "the example gets a new number, and is counted once it's put in" {
  tab = open_trial()
  tab.click("Remove household 3")
  tab.click("Remove")
  tab.reload()
  tab.click("Start a new household")
  tab.click("Try an example household")
  tab.click("Trial")
  expect listed(tab)[2] == "Household 4 5 2 Left out"
  expect covered(tab) == "2 households are counted, and 2 have open questions."
  expect count_rows(tab, ["0"]) == ["0 All languages 4 4 1 4 2"]
  tab.click("Count household 4")
  expect count_rows(tab, ["2.1.2"]) == ["2.1.2 Cantonese 2 5 0 5 2"]
}

test "a damaged household isn't counted" {
  tab = open_trial()
  tab.store(:local, key_of(tab, 2), "\{")
  expect covered(tab) == "2 households are counted, and 2 have open questions."
  expect count_rows(tab, ["2"]).is_empty()
}

test "with every household left out, there's nothing to count" {
  tab = open_tab("/")
  tab.click("Try an example household")
  tab.click("Trial")
  expect covered(tab) == "0 households are counted, and 0 have open questions."
  expect tab.is_visible("There are no answers to count.")
  expect how_many_rows(tab)
    == mixed_table(one: "0 0 0 0", two: "0 0 0 0", more: "0 0 0 0", not_known: "0 0 0 0")
}

test "how many languages people have is shown with its note, and downloaded" {
  tab = open_trial(mixed_households())
  expect tab.texts(css(".how-many th"))
    == ["Languages", "First learned", "Spoken at home", "Used at work", "Any question"]
  expect how_many_rows(tab) == mixed_table()
  expect tab.has_text(css(".how-many small"), "“Not known” covers")

  tab.click("How many as CSV")
  expect tab.downloads().map(it => it.name) == ["how-many-languages.csv"]
  expect tab.downloads()[0].text().replace("\u{feff}", "").lines() == [
    "languages,first,home,work,any_question",
    "One,4,3,1,1",
    "Two,0,2,1,1",
    "Three or more,0,0,0,2",
    "Not known,1,0,1,1",
  ]
}

test "how many languages people have follows an answer and a reply, from another tab too" {
  tab = open_trial(mixed_households())
  other = open_tab("/")
  other.click("Trial")
  other.click("Open household 2")
  open_step(other, "Mei")
  other.click("Change reply on Chinese")
  expect how_many_rows(tab) == mixed_table()
  other.click("None of these")
  expect how_many_rows(tab) == mixed_table(one: "3 3 1 1", two: "0 2 1 0", not_known: "2 0 1 2")
  other.click("Change reply on Chinese")
  choose(other, "Mandarin")
  expect how_many_rows(tab) == mixed_table()

  open_step(other, "Tom")
  write(other, "Used at work", "Greek, Hindi, Thai")
  other.click("Trial")
  for it in [tab, other] {
    expect how_many_rows(it) == mixed_table(more: "0 0 1 3", not_known: "1 0 0 0")
  }
}

test "how many languages people have drops a household that's left out, in its file too" {
  tab = open_trial(mixed_households())
  tab.click("Count household 2")
  expect how_many_rows(tab) == mixed_table(one: "2 1 1 1", two: "0 2 1 0", not_known: "1 0 0 0")
  tab.click("How many as CSV")
  expect tab.downloads()[0].text().lines()[1] == "One,2,1,1,1"
}

test "how many languages people have follows an edit to the classification" {
  set_time_limit(120s)

  tab = open_trial(mixed_households())
  tab.click("Classification")
  tab.click("Add Pinghua as a new language")
  tab.type("Belongs to", "2.1 Chinese languages")
  tab.click("Save")
  tab.click("Trial")
  expect how_many_rows(tab) == mixed_table(one: "5 3 1 1", not_known: "0 0 1 1")
}

test "every row is drawn, however many there are" {
  tab = open_trial()
  labels = codebook.standard.entries.map(entry => entry.label).join(", ")
  home = json.encode(three_households()[2]).replace("Sorbian", labels)
  tab.store(:local, key_of(tab, 3), home)
  expect count_rows(tab).size > 150 and count_rows(tab).last() == "Not coded 0 1 1 2 2"
}

test "the page counts any trial as the model says" (one: Family, two: Family) {
  set_time_limit(120s)

  tab = open_trial([one.household(), two.household()])
  expect tab.texts(css(".counts tr:has(.heading)")) == model.count_rows([one, two])
  expect how_many_rows(tab) == model.how_many_rows([one, two])
}

test "on a phone, every section's tab and every figure is in sight" {
  set_time_limit(120s)

  tab = open_trial()
  tab.resize(360, 740)
  expect tab.bounding_boxes(css("[role=tab], .counts td")).all(box => box.x + box.width <= 360.0)
  expect not tab.overflows_horizontally(css(".how-many *"))
}
