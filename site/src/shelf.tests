import test_tabs { BrowserTab, css, open_blank_tab, open_tab, role }
import ./page_steps { add_person, key_of, saved_text, showing, start_another, start_with }

with test_tabs

test "a household gets its number with its first resident, and the last one is kept" {
  tab = open_tab("/")
  expect showing(tab) == "New household"
  add_person(tab, "Ana", 40)
  before = saved_text(tab, 1)
  tab.click("Start a new household")
  tab.reload()
  expect showing(tab) == "New household"
  add_person(tab, "Bo", 41)
  expect showing(tab) == "Household 2, Bo" and saved_text(tab, 1) == before
  expect showing(open_tab("/")) == "Household 2, Bo"
}

test "a tab with a new household stays on it, whichever one another tab opens" {
  tab = open_tab("/")
  add_person(tab, "Ana", 40)
  tab.click("Start a new household")
  expect tab.stored(:local, "open household") == ""
  add_person(open_tab("/"), "Bo", 41)
  tab.reload()
  expect showing(tab) == "New household"
}

test "a household keeps its number when its last resident is removed" {
  tab = open_tab("/")
  add_person(tab, "Ana", 40)
  tab.click("Remove Ana")
  tab.click("Remove")
  tab.reload()
  expect showing(tab) == "Household 1"
  start_another(tab, "Bo")
  expect showing(tab) == "Household 2, Bo"
}

test "a resident who's left in the form is dropped, after asking" {
  tab = open_tab("/")
  add_person(tab, "Ana", 40)
  tab.type("Name", "Bo")
  tab.click("Start a new household")
  tab.click("Cancel")
  expect showing(tab) == "Household 1, Ana" and tab.value("Name") == "Bo"
  tab.click("Start a new household")
  tab.click("Leave")
  expect showing(tab) == "New household" and tab.value("Name") == ""
  expect not saved_text(tab, 1).contains("Bo")
}

test "a tab that has missed another's new household doesn't take its number" {
  tab = open_tab("/")
  add_person(tab, "Ana", 40)
  tab.store(:local, "household/2/other", saved_text(tab, 1), is_heard: false)
  start_another(tab, "Bo")
  expect showing(tab) == "Household 3, Bo" and saved_text(tab, 2) == saved_text(tab, 1)
}

test "tabs that start households in the same instant end up with one each" {
  tab = open_tab("/")
  add_person(tab, "Ana", 40)
  theirs = saved_text(tab, 1).replace("Ana", "Bo")
  (id, ours) = each(("-", 2), ("z", 1))
  tab.store(:local, "household/1/{id}", theirs)
  add_person(tab, "Cy", 9)
  expect showing(tab) == "Household {ours}, Ana, Cy"
  expect tab.stored(:local, "household/1/{id}") == theirs
  start_another(tab, "Di")
  expect showing(tab) == "Household 3, Di"
}

test "what's typed for a household that another tab removes doesn't reach the next one" {
  tab = start_with([("Ana", 40)])
  tab.type("First learned", "Welsh")
  tab.store(:local, key_of(tab, 1), "removed")
  add_person(tab, "Bo", 41)
  expect showing(tab) == "Household 2, Bo"
  tab.click("That's everyone")
  expect tab.value("First learned") == "" and tab.count(css(".written")) == 0
}

test "a household that's damaged while it's open is reported, and left as it is" {
  tab = open_tab("/")
  add_person(tab, "Ana", 40)
  tab.store(:local, key_of(tab, 1), "\{")
  add_person(tab, "Bo", 41)
  expect tab.has_text(role(:alert), "Household 1 is damaged")
  expect showing(tab) == "Household 2, Bo" and saved_text(tab, 1) == "\{"
}
