import test_tabs { BrowserTab, css, open_tab, role }
import /site/src/page_steps { add_person, key_of, listed, open_step, open_trial, write }

with test_tabs

fn open_number(tab: BrowserTab) -> Text { tab.texts(css(".open-household strong")).join("") }

fn open(tab: BrowserTab, number: Int, step: Str) {
  tab.click("Trial")
  tab.click("Open household {number}")
  open_step(tab, step)
}

test "the list has each household's people and open questions" {
  expect listed(open_trial())
    == ["Household 1 3 1 Counted", "Household 2 2 1 Counted", "Household 3 1 3 Counted"]
}

test "an empty trial offers the example, which starts left out" {
  tab = open_tab("/")
  tab.click("Trial")
  expect tab.is_visible("There are no households yet")
  tab.click("Try an example household")
  expect listed(tab) == ["Household 1 5 2 Left out"]
  tab.click("Count household 1")
  tab.reload()
  tab.click("Trial")
  expect listed(tab) == ["Household 1 5 2 Counted"]
}

test "a new household has its own names, follow-ups and queries, and keeps what's typed" {
  tab = open_trial()
  tab.click("Start a new household")
  for name in ["Eva", "Tom"] { add_person(tab, name, 30) }

  tab.click("That's everyone")
  expect open_number(tab) == "Household 4" and tab.count(css(".reuse")) == 0
  write(tab, "First learned", "Chinese")
  expect tab.texts(css(".follow-up bdi")) == ["Chinese"]
  write(tab, "Spoken at home", "Spanish")
  open_step(tab, "Tom")
  write(tab, "Spoken at home", "English")
  open_step(tab, "Final check")
  expect tab.texts(css(".unshared bdi")) == ["Spanish", "English"]

  open_step(tab, "Tom")
  tab.type("Used at work", "Welsh")
  tab.click(each("Trial", "Who lives here 2 people"))
  tab.click("Start a new household")
  expect open_number(tab) == "New household" and tab.count(css(".who")) == 0
  open(tab, 4, "Tom")
  expect tab.texts(css(".on-work .written")) == ["Welsh"]
}

test "removing the open household has to be confirmed, and leaves an empty questionnaire" {
  tab = open_trial()
  tab.click("Questionnaire")
  tab.type("Name", "Di")
  tab.click("Trial")
  tab.click("Remove household 2")
  tab.click("Cancel")
  tab.click("Remove household 1")
  tab.click("Remove")
  expect listed(tab) == ["Household 2 2 1 Counted", "Household 3 1 3 Counted"]
  expect tab.stored(:local, key_of(tab, 1)) == "removed"
  tab.click("Questionnaire")
  expect open_number(tab) == "New household" and tab.count(css(".who")) == 0
  expect tab.value("Name") == ""
}

test "a resident in the form is asked about only if another household is opened" {
  tab = open_trial()
  tab.click("Questionnaire")
  tab.type("Name", "Di")
  open(tab, 1, "Who lives here")
  expect tab.value("Name") == "Di"
  tab.click("Trial")
  tab.click("Open household 2")
  tab.click("Leave")
  expect open_number(tab) == "Household 2" and tab.value("Name") == ""
}

test "starting a new household asks about a resident in the form, even if none is open" {
  tab = open_trial()
  tab.click("Start a new household")
  tab.type("Name", "Di")
  for button in ["Trial", "Start a new household", "Leave"] { tab.click(button) }

  expect open_number(tab) == "New household" and tab.value("Name") == ""
}

test "each tab keeps its own household, and neither overwrites the other" {
  set_time_limit(120s)

  tab = open_trial()
  open(tab, 1, "Bo")
  tab.type("Spoken at home", "Welsh")
  other = open_tab("/")
  open(other, 2, "Mei")
  write(other, "Spoken at home", "Hakka")
  tab.click("Add to Spoken at home")
  for it in [tab, other] { it.reload() }

  expect open_number(tab) == "Household 1" and open_number(other) == "Household 2"
  for it in [tab, other] { it.click("Coded record") }

  expect tab.texts(css("tbody tr", showing: "Welsh")) == ["Bo Spoken at home Welsh 1.3.2 Welsh"]
  expect other.texts(css("tbody tr", showing: "Hakka")) == ["Mei Spoken at home Hakka 2.1.4 Hakka"]
  expect not tab.screen().contains("Hakka") and not other.screen().contains("Welsh")

  for it in [tab, other] { it.click("Questionnaire") }
  for it in [tab, other] { it.click("Start a new household") }
  for it in [tab, other] { add_person(it, "Di", 30) }

  expect open_number(tab) == "Household 4" and open_number(other) == "Household 5"
}

test "leaving a household out keeps what another tab has just written in it" {
  tab = open_trial()
  newer = (tab.stored(:local, key_of(tab, 2)) else "").replace("Toisan", "Hakka")
  tab.store(:local, key_of(tab, 2), newer, is_heard: false)
  tab.click("Count household 2")
  expect tab.stored(:local, key_of(tab, 2))
    == newer.replace(`"is_left_out":false`, `"is_left_out":true`)
}

test "a damaged household is reported, and the others are as they were" {
  tab = open_trial()
  before = [1, 3].map(number => tab.stored(:local, key_of(tab, number)))
  tab.store(:local, key_of(tab, 2), `{"residents":[{"id"`)
  tab.reload()
  expect tab.has_text(role(:alert), "Household 2 is damaged")
  tab.click("Start a new household")
  add_person(tab, "Di", 30)
  expect open_number(tab) == "Household 4"
  expect [1, 3].map(number => tab.stored(:local, key_of(tab, number))) == before

  tab.click("Trial")
  expect tab.texts(css("tr", showing: "Damaged")) == ["Household 2 Damaged"]
  tab.click("Remove household 2")
  tab.click("Remove")
  expect tab.count(role(:alert)) == 0
  expect listed(tab)
    == ["Household 1 3 1 Counted", "Household 3 1 3 Counted", "Household 4 1 3 Counted"]
}

test "no heading is cut short, whatever room the names take" {
  set_time_limit(120s)

  tab = open_tab("/")
  tab.click("Try an example household")
  if each(false, true) { add_person(tab, "Maria de los Ángeles ".repeat(8), 30) }

  tab.click("Trial")
  for width in [1920, 1280, 1024, 800] {
    tab.resize(width, 900)
    expect tab.is_visible("People")
    expect not tab.overflows_horizontally(css(".households th button span"))
  }
}
