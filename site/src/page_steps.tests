// What the page tests share: ways to open the page, to act on it, and to read it back. The data
// that they start from is in fixtures.tests.
import json
import test_tabs { BrowserTab, css, open_blank_tab, open_tab }
import ./fixtures { three_households }
import ./household { Household }

// Opens the page, lists these people, and goes on to the first one's questions.
pub fn start_with(people: [(Text, Int)]) -> BrowserTab {
  tab = open_tab("/")
  for (name, age) in people { add_person(tab, name, age) }

  tab.click("That's everyone")
  tab
}

pub fn open_example(section: Str) -> BrowserTab {
  tab = open_tab("/")
  tab.click("Try an example household")
  tab.click(section)
  tab
}

// Opens the section Trial, with household 1 open.
pub fn open_trial(homes: [Household] = three_households()) -> BrowserTab {
  tab = open_blank_tab()
  for at, home in homes {
    tab.store(:local, "household/{at + 1}/id{at + 1}", json.encode(home))
  }

  tab.store(:local, "open household", "id1")
  tab.visit("/")
  tab.click("Trial")
  tab
}

pub fn add_person(tab: BrowserTab, name: Str, age: Int) {
  tab.type("Name", name)
  tab.type("Age", "{age}")
  tab.click("Add person")
}

pub fn start_another(tab: BrowserTab, name: Str) {
  tab.click("Start a new household")
  add_person(tab, name, 30)
}

pub fn write(tab: BrowserTab, question: Str, words: Str) {
  tab.type(question, words)
  tab.press_in(question, "enter")
}

pub fn open_step(tab: BrowserTab, title: Str) { tab.click(css(".step strong", text: title)) }

pub fn choose(tab: BrowserTab, language: Str) { tab.click(css(".meaning strong", text: language)) }

pub fn open_entry(tab: BrowserTab, label: Str) {
  tab.click("Classification")
  tab.type("Find a name", label)
  tab.click(css("[role=treeitem] span", text: label))
}

pub fn add_language(tab: BrowserTab, label: Str, group: Text? = none) {
  tab.click("Classification")
  tab.click("Add an entry")
  tab.type("Standard name", label)
  if group is some(chosen) { tab.type("Belongs to", chosen) }
  tab.click("Save")
}

pub fn add_name(tab: BrowserTab, label: Str, name: Str) {
  open_entry(tab, label)
  write(tab, "Other names and spellings", name)
}

pub fn remove_entry(tab: BrowserTab, label: Str) {
  open_entry(tab, label)
  tab.click("Remove {label}")
  tab.click("Remove")
}

// The household that's open, and who lives there.
pub fn showing(tab: BrowserTab) -> Text {
  tab.texts(css(".open-household strong, .who strong")).join(", ")
}

pub fn shown_codes(tab: BrowserTab) -> List<Text> { tab.texts(css(".reading .coded")) }

// The code and the remarks of each name that someone first learned.
pub fn first_learned(tab: BrowserTab, person: Str) -> List<Text> {
  tab.click("Questionnaire")
  open_step(tab, person)
  remarks = tab.texts(css(".on-first .reading small"))
  codes = tab.texts(css(".on-first .reading .coded"))
  List.filled_by(codes.size, at => "{codes[at]}: {remarks[at]}")
}

// Each household's number, people and open questions, and whether it's counted.
pub fn listed(tab: BrowserTab) -> List<Text> {
  cells = tab.texts(
    css(".households td :is(strong, label), .households td:is(:nth-child(2), :nth-child(3))")
  )
  cells.chunks(4).map(row => row.join(" "))
}

// The rows of the counts whose text starts with any of these.
pub fn count_rows(tab: BrowserTab, starts: [Text] = [""]) -> List<Text> {
  tab.texts(css(".figures tbody tr")).filter(row => starts.any(start => row.starts_with(start)))
}

pub fn how_many_rows(tab: BrowserTab) -> List<Text> { tab.texts(css(".how-many tbody tr")) }

// The key under which the page has saved a household.
pub fn key_of(tab: BrowserTab, number: Int) -> Text {
  tab.stored_keys(:local).first_where(key => key.starts_with("household/{number}/"))
    else panic("that household isn't saved")
}

pub fn saved_text(tab: BrowserTab, number: Int) -> Text {
  tab.stored(:local, key_of(tab, number)) else panic("it has a key")
}
