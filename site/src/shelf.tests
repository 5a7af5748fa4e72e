import test_tabs { BrowserTab, css, open_blank_tab, open_tab, role }
import ./page_steps { add_person, key_of, open_step, start_with, write }

with test_tabs

// The household that's open, and who lives there.
fn showing(tab: BrowserTab) -> Text {
  tab.texts(css(".open-household strong, .who strong")).join(", ")
}

fn saved_text(tab: BrowserTab, number: Int) -> Text {
  tab.stored(:local, key_of(tab, number)) else panic("it has a key")
}

fn start_another(tab: BrowserTab, name: Str) {
  tab.click("Start a new household")
  add_person(tab, name, 30)
}

test "a household gets its number with its first resident, and the last one is kept" {
  tab = open_tab("/")
  expect showing(tab) == "New household"
  add_person(tab, "Ana", 40)
  before = saved_text(tab, 1)
  tab.click("Start a new household")
  tab.reload()
  expect showing(tab) == "New household"
  add_person(tab, "Bo", 41)
  expect showing(tab) == "Household 2, Bo" and saved_text(tab, 1) == before
  expect showing(open_tab("/")) == "Household 2, Bo"
}

test "a household keeps its number when its last resident is removed" {
  tab = open_tab("/")
  add_person(tab, "Ana", 40)
  tab.click("Remove Ana")
  tab.click("Remove")
  tab.reload()
  expect showing(tab) == "Household 1"
  start_another(tab, "Bo")
  expect showing(tab) == "Household 2, Bo"
}

test "a resident who's left in the form is dropped, after asking" {
  tab = open_tab("/")
  add_person(tab, "Ana", 40)
  tab.type("Name", "Bo")
  tab.click("Start a new household")
  tab.click("Cancel")
  expect showing(tab) == "Household 1, Ana" and tab.value("Name") == "Bo"
  tab.click("Start a new household")
  tab.click("Leave")
  expect showing(tab) == "New household" and tab.value("Name") == ""
  expect not saved_text(tab, 1).contains("Bo")
}

test "a tab that has missed another's new household doesn't take its number" {
  tab = open_tab("/")
  add_person(tab, "Ana", 40)
  tab.store(:local, "household/2/other", saved_text(tab, 1), is_heard: false)
  start_another(tab, "Bo")
  expect showing(tab) == "Household 3, Bo" and saved_text(tab, 2) == saved_text(tab, 1)
}

test "tabs that start households in the same instant end up with one each" {
  tab = open_tab("/")
  add_person(tab, "Ana", 40)
  theirs = saved_text(tab, 1).replace("Ana", "Bo")
  (id, ours) = each(("-", 2), ("z", 1))
  tab.store(:local, "household/1/{id}", theirs)
  add_person(tab, "Cy", 9)
  expect showing(tab) == "Household {ours}, Ana, Cy"
  expect tab.stored(:local, "household/1/{id}") == theirs
  start_another(tab, "Di")
  expect showing(tab) == "Household 3, Di"
}

test "what's typed for a household that another tab removes doesn't reach the next one" {
  tab = start_with([("Ana", 40)])
  tab.type("First learned", "Welsh")
  tab.store(:local, key_of(tab, 1), "removed")
  add_person(tab, "Bo", 41)
  expect showing(tab) == "Household 2, Bo"
  tab.click("That's everyone")
  expect tab.value("First learned") == "" and tab.count(css(".written")) == 0
}

test "when the browser can't save, the page says so, and saves it all once it can" {
  tab = start_with([("Ana", 40)])
  tab.set_storage_full(true)
  write(tab, "First learned", "Welsh")
  expect tab.has_text(role(:alert), "couldn't save") and tab.texts(css(".written")) == ["Welsh"]
  tab.click("Back")
  start_another(tab, "Bo")
  tab.set_storage_full(false)
  add_person(tab, "Cy", 9)
  expect tab.count(role(:alert)) == 0 and showing(tab) == "Household 2, Bo, Cy"
  expect saved_text(tab, 1).contains("Welsh") and saved_text(tab, 2).contains("Bo")
}

test "the browser asks before a reload loses what couldn't be saved" {
  tab = open_tab("/")
  tab.set_storage_full(true)
  add_person(tab, "Ana", 40)
  tab.reload()
  expect tab.browser_messages() == ["Leave site?"]
}

test "a household that couldn't be saved doesn't overwrite one that another tab has started" {
  (tab, other) = (open_tab("/"), open_tab("/"))
  tab.set_storage_full(true)
  add_person(tab, "Ana", 40)
  tab.set_storage_full(false)
  add_person(other, "Bo", 41)
  for it in [tab, other] { it.reload() }

  expect showing(other) == "Household 1, Bo" and showing(tab) == "Household 2, Ana"
}

// The page saved this before it had trials. "Irish" was copied out of the list above it.
const earlier = `{"residents":[{"id":1,"name":"Ana","age":40,"has_no_work":false}],"answers":[`
  + `{"id":2,"resident":1,"question":"first","words":"Irish and British Sign Language",`
  + `"notes":{"Irish":{"reply":"unsure","is_confirmed":false}},"followed_by":[]},`
  + `{"id":3,"resident":1,"question":"home","words":"Irish",`
  + `"notes":{"Irish":{"reply":"unsure","is_confirmed":false}},`
  + `"followed_by":["British Sign Language"]}],"next_id":4}`

fn open_earlier(text: Str, is_full: Bool = false) -> BrowserTab {
  tab = open_blank_tab()
  tab.store(:local, "household", text)
  tab.set_storage_full(is_full)
  tab.visit("/")
  tab
}

fn household_keys(tab: BrowserTab) -> List<Text> {
  tab.stored_keys(:local).filter(key => key.starts_with("household"))
}

test "case 8: an earlier household becomes number 1, with the same record, just once" {
  tab = open_earlier(earlier)

  // A tab that opens in the same instant may still see the old key.
  if each(false, true) { tab.store(:local, "household", earlier) }
  tab.reload()
  expect showing(tab) == "Household 1, Ana" and household_keys(tab) == [key_of(tab, 1)]
  tab.click("Coded record")
  expect tab.texts(css("tbody tr")) == [
    "Ana First learned Irish and British Sign Language 0 All languages group only",
    "Ana First learned Irish and British Sign Language 10.2 British Sign Language",
    "Ana Spoken at home Irish 0 All languages group only",
    "Ana Used at work no answer yet",
  ]
}

test "an earlier household stays where it was until it has been saved in the trial" {
  tab = open_earlier(earlier, is_full: true)
  expect showing(tab) == "Household 1, Ana" and tab.stored(:local, "household") == earlier
  tab.set_storage_full(false)
  open_step(tab, "Ana")
  write(tab, "Used at work", "Welsh")
  tab.reload()
  expect showing(tab) == "Household 1, Ana" and household_keys(tab) == [key_of(tab, 1)]
}

test "an earlier household with nobody in it takes no number, and a damaged one is reported" {
  (text, number) = each((`{"residents":[],"answers":[],"next_id":7}`, 1), ("\{", 2))
  tab = open_earlier(text)
  add_person(tab, "Ana", 40)
  expect showing(tab) == "Household {number}, Ana" and tab.count(role(:alert)) == number - 1
}

test "a household that's damaged while it's open is reported, and left as it is" {
  tab = open_tab("/")
  add_person(tab, "Ana", 40)
  tab.store(:local, key_of(tab, 1), "\{")
  add_person(tab, "Bo", 41)
  expect tab.has_text(role(:alert), "Household 1 is damaged")
  expect showing(tab) == "Household 2, Bo" and saved_text(tab, 1) == "\{"
}
