// What the page does when the browser can't save: it says so, and tries again with each later
// change.
import json
import test_tabs { BrowserTab, css, open_tab, role }
import ./classification { Classification }
import ./codebook { standard }
import ./page_steps {
  add_language, add_person, key_of, open_step, open_trial, saved_text, showing, start_another,
  start_with, write,
}

with test_tabs

fn add_answer(tab: BrowserTab, words: Str) {
  tab.click("Questionnaire")
  open_step(tab, "Ana")
  write(tab, "First learned", words)
}

fn says_unsaved(tab: BrowserTab) -> Bool {
  tab.texts(role(:alert)).any(it => it.contains("couldn't save"))
}

test "when the browser can't save, the page says so, and saves it all once it can" {
  tab = start_with([("Ana", 40)])
  tab.set_storage_full(true)
  write(tab, "First learned", "Welsh")
  expect tab.has_text(role(:alert), "couldn't save") and tab.texts(css(".written")) == ["Welsh"]
  tab.click("Back")
  start_another(tab, "Bo")
  tab.set_storage_full(false)
  add_person(tab, "Cy", 9)
  expect tab.count(role(:alert)) == 0 and showing(tab) == "Household 2, Bo, Cy"
  expect saved_text(tab, 1).contains("Welsh") and saved_text(tab, 2).contains("Bo")
}

test "the browser asks before a reload loses what couldn't be saved" {
  tab = open_tab("/")
  tab.set_storage_full(true)
  add_person(tab, "Ana", 40)
  tab.reload()
  expect tab.browser_messages() == ["Leave site?"]
}

test "a household that couldn't be saved doesn't overwrite one that another tab has started" {
  (tab, other) = (open_tab("/"), open_tab("/"))
  tab.set_storage_full(true)
  add_person(tab, "Ana", 40)
  tab.set_storage_full(false)
  add_person(other, "Bo", 41)
  for it in [tab, other] { it.reload() }

  expect showing(other) == "Household 1, Bo" and showing(tab) == "Household 2, Ana"
}

test "an edit that couldn't be saved is saved with a later answer" {
  set_time_limit(120s)

  tab = start_with([("Ana", 9)])
  add_language(tab, "Breton")
  tab.set_storage_full(true)
  add_language(tab, "Wakhi")
  expect says_unsaved(tab)

  tab.set_storage_full(false)
  add_answer(tab, "English")
  expect not says_unsaved(tab)
  tab.reload()
  tab.click("Classification")
  expect tab.browser_messages().is_empty() and tab.is_visible("139 languages in 26 groups.")
  tab.type("Find a name", "Wakhi")
  expect tab.count(css("[role=treeitem] span", text: "Wakhi")) == 1
}

test "the browser asks before a reload loses an edit that couldn't be saved" {
  set_time_limit(120s)

  tab = start_with([("Ana", 9)])
  add_language(tab, "Breton")
  tab.set_storage_full(true)
  add_language(tab, "Wakhi")
  tab.reload()
  expect tab.browser_messages() == ["Leave site?"]
}

type Edit = add | rename | add_name | remove | restore

// The editor opens on Dari.
fn make_edit(tab: BrowserTab, kind: Edit) {
  tab.click("Classification")
  match kind {
    :add => add_language(tab, "Wakhi")
    :rename => {
      tab.click("Rename or move")
      tab.type("Standard name", "Dari Persian")
      tab.click("Save")
    }
    :add_name => write(tab, "Dialects and varieties", "Herati")
    :remove => for button in ["Remove Dari", "Remove"] { tab.click(button) }
    :restore => for button in ["Restore standard", "Restore"] { tab.click(button) }
  }
}

type Later = answer | leave_out | remove_household | open_household | other_tab | another_edit

fn make_change(tab: BrowserTab, kind: Later) {
  tab.click("Trial")
  match kind {
    :answer => add_answer(tab, "Welsh")
    :leave_out => tab.click("Count household 2")
    :remove_household => for button in ["Remove household 2", "Remove"] { tab.click(button) }
    :open_household => tab.click("Open household 2")
    :other_tab => tab.store(:local, key_of(tab, 3), "removed")
    :another_edit => add_language(tab, "Zhuang")
  }
}

fn with_language(label: Str) -> Text {
  var edited = standard
  edited.add(label, label, []) catch _ { panic("it isn't listed") }
  json.encode(edited)
}

// Compares all that's saved of the classification with all that the page would download.
fn is_saved_as_shown(tab: BrowserTab) -> Bool {
  tab.click("Classification")
  tab.click("Codebook")
  shown = tab.downloads().last() else panic("nothing was downloaded")
  stored = json.try_decode<Classification>(tab.stored(:local, "classification") else "")
  stored is some(found) and codebook.write(found).ends_with(shown.text())
}

test "any edit that couldn't be saved is reported until any later change saves it" {
  set_time_limit(120s)

  later = Later.all[each(0..Later.all.size)]
  tab = open_trial()
  tab.store(:local, "classification", with_language("Breton"))
  tab.set_storage_full(true)
  make_edit(tab, Edit.all[Int(later) % Edit.all.size])
  expect says_unsaved(tab) and not is_saved_as_shown(tab)

  // A household's change is left unsaved too, and an edit has to try that again in its turn.
  tab.click("Trial")
  tab.click("Count household 1")

  tab.set_storage_full(false)
  make_change(tab, later)
  expect not says_unsaved(tab) and is_saved_as_shown(tab)
  expect tab.stored(:local, key_of(tab, 1)) is some(text) and text.contains(`"is_left_out":true`)
  tab.reload()
  expect tab.browser_messages().is_empty()
}

test "the first edit of all is tried again too, even in place of a damaged classification" {
  set_time_limit(120s)

  tab = start_with([("Ana", 9)])
  if each(false, true) { tab.store(:local, "classification", "\{") }
  tab.set_storage_full(true)
  make_edit(tab, :add)
  tab.set_storage_full(false)
  add_answer(tab, "Welsh")
  expect not says_unsaved(tab) and is_saved_as_shown(tab)
}

test "trying again never overwrites a classification that another tab has saved since" {
  set_time_limit(120s)

  (kind, is_heard) = each((Edit.add, true), (Edit.add, false), (Edit.restore, false))
  tab = open_trial()
  if kind is :restore { tab.store(:local, "classification", with_language("Breton")) }
  tab.set_storage_full(true)
  make_edit(tab, kind)
  tab.set_storage_full(false)
  theirs = with_language("Cornish")
  tab.store(:local, "classification", theirs, is_heard: is_heard)
  for later in [Later.answer, :leave_out, :remove_household, :other_tab, :another_edit] {
    make_change(tab, later)
    expect tab.stored(:local, "classification") == theirs and says_unsaved(tab)
  }

  tab.reload()
  expect tab.browser_messages() == ["Leave site?"]
}
