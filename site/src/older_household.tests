import json
import test_tabs { BrowserTab, css, open_blank_tab, role }
import ./fixtures { older_household_text, three_households }
import ./page_steps { add_person, count_rows, key_of, listed, open_step, showing, write }

with test_tabs

// The page saved this before it had trials. "Irish" was copied out of the list above it.
const before_trials =
  `{"residents":[{"id":1,"name":"Ana","age":40,"has_no_work":false}],"answers":[`
    + `{"id":2,"resident":1,"question":"first","words":"Irish and British Sign Language",`
    + `"notes":{"Irish":{"reply":"unsure","is_confirmed":false}},"followed_by":[]},`
    + `{"id":3,"resident":1,"question":"home","words":"Irish",`
    + `"notes":{"Irish":{"reply":"unsure","is_confirmed":false}},`
    + `"followed_by":["British Sign Language"]}],"next_id":4}`

fn open_older(text: Str, is_full: Bool = false) -> BrowserTab {
  tab = open_blank_tab()
  tab.store(:local, "household", text)
  tab.set_storage_full(is_full)
  tab.visit("/")
  tab
}

fn household_keys(tab: BrowserTab) -> List<Text> {
  tab.stored_keys(:local).filter(key => key.starts_with("household"))
}

test "an older household becomes number 1, with the same record, just once" {
  tab = open_older(before_trials)

  // A tab that opens in the same instant may still see the old key.
  if each(false, true) { tab.store(:local, "household", before_trials) }
  tab.reload()
  expect showing(tab) == "Household 1, Ana" and household_keys(tab) == [key_of(tab, 1)]
  tab.click("Coded record")
  expect tab.texts(css("tbody tr")) == [
    "Ana First learned Irish and British Sign Language 0 All languages group only",
    "Ana First learned Irish and British Sign Language 10.2 British Sign Language",
    "Ana Spoken at home Irish 0 All languages group only",
    "Ana Used at work no answer yet",
  ]
}

test "an older household stays where it was until it has been saved in the trial" {
  tab = open_older(before_trials, is_full: true)
  expect showing(tab) == "Household 1, Ana" and tab.stored(:local, "household") == before_trials
  tab.set_storage_full(false)
  open_step(tab, "Ana")
  write(tab, "Used at work", "Welsh")
  tab.reload()
  expect showing(tab) == "Household 1, Ana" and household_keys(tab) == [key_of(tab, 1)]
}

test "an older household with nobody in it takes no number, and a damaged one is reported" {
  (text, number) = each((`{"residents":[],"answers":[],"next_id":7}`, 1), ("\{", 2))
  tab = open_older(text)
  add_person(tab, "Ana", 40)
  expect showing(tab) == "Household {number}, Ana" and tab.count(role(:alert)) == number - 1
}

test "an older household is counted, though it doesn't say whether it's left out" {
  tab = open_older(json.encode(three_households()[1]).replace(`,"is_left_out":false`, ""))
  tab.click("Trial")
  expect listed(tab) == ["Household 1 2 1 Counted"]
  expect count_rows(tab, ["2.1.2"]) == ["2.1.2 Cantonese 0 2 0 2 1"]
}

// The page saved households like this before near spellings and lists had follow-ups.
const older_answers: List<Text> = [
  `"words":"Latin","notes":{"Latin":{"reply":{"none_of":["Ladin"]},"is_confirmed":false}}`,
  `"words":"Chin","notes":{"Chin":{"reply":"unsure","is_confirmed":false}}`,
  `"words":"Romania","notes":{"Romania":{"reply":{"means":"Romani"},"is_confirmed":false}}`,
  `"words":"Sorbian","notes":{"Sorbian":{"reply":null,"is_confirmed":true}}`,
  `"words":"German, Pennsylvania","notes":{}`,
]

test "an older household keeps its wording and replies, and is asked what has no reply" {
  tab = open_older(older_household_text(40, :home, older_answers))
  open_step(tab, "Ana")
  expect tab.texts(css(".written"))
    == ["Latin", "Chin", "Romania", "Sorbian", "German, Pennsylvania"]
  expect tab.texts(css(".reading code")) == ["1.5.10", "1.1"]
  expect tab.texts(css(".follow-up bdi")) == ["Sorbian", "German"]
}
