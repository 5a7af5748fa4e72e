import test_tabs { BrowserTab, css, open_tab, role }
import ./helpers { open_step, start_with, write }

with test_tabs

fn add_language(tab: BrowserTab, label: Str) {
  tab.click("Classification")
  tab.click("Add an entry")
  tab.type("Standard name", label)
  tab.click("Save")
}

fn add_answer(tab: BrowserTab, words: Str) {
  tab.click("Questionnaire")
  open_step(tab, "Ana")
  write(tab, "First learned", words)
}

fn says_unsaved(tab: BrowserTab) -> Bool {
  tab.texts(role(:alert)).any(it => it.contains("couldn't"))
}

test "case 8: an edit that couldn't be saved is saved with a later answer" {
  set_time_limit(120s)

  tab = start_with([("Ana", 9)])
  add_language(tab, "Breton")
  tab.set_storage_full(true)
  add_language(tab, "Wakhi")
  expect says_unsaved(tab)

  tab.set_storage_full(false)
  add_answer(tab, "English")
  expect not says_unsaved(tab)
  tab.reload()
  tab.click("Classification")
  expect tab.browser_messages().is_empty() and tab.is_visible("139 languages in 26 groups.")
  tab.type("Find a name", "Wakhi")
  expect tab.count(css("[role=treeitem] span", text: "Wakhi")) == 1
}

test "case 8: the browser asks before a reload loses an edit that couldn't be saved" {
  set_time_limit(120s)

  tab = start_with([("Ana", 9)])
  add_language(tab, "Breton")
  tab.set_storage_full(true)
  add_language(tab, "Wakhi")
  tab.reload()
  expect tab.browser_messages() == ["Leave site?"]
}
