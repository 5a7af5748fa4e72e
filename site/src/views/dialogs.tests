// A dialog stays open in one tab, while another tab changes what it's about.
import test_tabs { css, open_tab }
import /site/src/helpers { add_person, open_entry, open_step, write }

with test_tabs

test "case 6: changing a name doesn't undo another tab's correction of the age" {
  tab = open_tab("/")
  add_person(tab, "Anna", 14)
  tab.click("Edit Anna")

  other = open_tab("/")
  other.click("Edit Anna")
  other.type(css("dialog [inputmode]"), "41")
  other.click("Save")
  open_step(other, "Anna")
  write(other, "Used at work", "English")

  tab.type(css("#corrected-name"), "Ana")
  tab.click("Save")
  expect tab.texts(css(".who")) == ["Ana Age 41 · 3 questions"]
  tab.click("Coded record")
  expect tab.texts(css("tbody tr")).last() == "Ana Used at work English 1.1.1 English"
}

test "case 6: renaming a language doesn't undo another tab's move" {
  set_time_limit(120s)

  (tab, other) = (open_tab("/"), open_tab("/"))
  for it in [tab, other] {
    open_entry(it, "Dari")
    it.click("Rename or move")
  }

  other.type("Belongs to", "1.6 Iranian languages")
  other.click("Save")
  tab.type("Standard name", "Dari Persian")
  tab.click("Save")
  expect tab.texts(css(".details h3, .details .place code")) == ["Dari Persian", "1.6.4"]
}
