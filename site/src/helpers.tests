// Steps that the page tests share.
import test_tabs { BrowserTab, css, open_tab }

pub fn add_person(tab: BrowserTab, name: Str, age: Int) {
  tab.type("Name", name)
  tab.type("Age", "{age}")
  tab.click("Add person")
}

// Opens the page, lists these people, and goes on to the first one's questions.
pub fn start_with(people: [(Text, Int)]) -> BrowserTab {
  tab = open_tab("/")
  for (name, age) in people { add_person(tab, name, age) }

  tab.click("That's everyone")
  tab
}

pub fn write(tab: BrowserTab, question: Str, words: Str) {
  tab.type(question, words)
  tab.press_in(question, "enter")
}

pub fn open_step(tab: BrowserTab, title: Str) { tab.click(css(".step strong", text: title)) }

pub fn choose(tab: BrowserTab, language: Str) { tab.click(css(".meaning strong", text: language)) }

pub fn open_entry(tab: BrowserTab, label: Str) {
  tab.click("Classification")
  tab.type("Find a name", label)
  tab.click(css("[role=treeitem] span", text: label))
}

pub fn shown_codes(tab: BrowserTab) -> List<Text> {
  tab.click("Questionnaire")
  tab.texts(css(".reading .coded"))
}

// The key under which the page has saved a household.
pub fn key_of(tab: BrowserTab, number: Int) -> Text {
  tab.stored_keys(:local).first_where(key => key.starts_with("household/{number}/"))
    else panic("that household isn't saved")
}

pub fn open_example(section: Str) -> BrowserTab {
  tab = open_tab("/")
  tab.click("Try an example household")
  tab.click(section)
  tab
}
