// A dialog stays open in one tab, while another tab changes what it's about.
import test_tabs { BrowserTab, css, open_tab }
import /site/src/page_steps { add_person, open_entry, open_step, remove_entry, write }

with test_tabs

test "changing a name doesn't undo another tab's correction of the age" {
  tab = open_tab("/")
  add_person(tab, "Anna", 14)
  tab.click("Edit Anna")

  other = open_tab("/")
  other.click("Edit Anna")
  other.type(css("dialog [inputmode]"), "41")
  other.click("Save")
  open_step(other, "Anna")
  write(other, "Used at work", "English")

  tab.type(css("#corrected-name"), "Ana")
  tab.click("Save")
  expect tab.texts(css(".who")) == ["Ana Age 41 · 3 questions"]
  tab.click("Coded record")
  expect tab.texts(css("tbody tr")).last() == "Ana Used at work English 1.1.1 English"
}

test "renaming a language doesn't undo another tab's move" {
  set_time_limit(120s)

  (tab, other) = (open_tab("/"), open_tab("/"))
  for it in [tab, other] {
    open_entry(it, "Dari")
    it.click("Rename or move")
  }

  other.type("Belongs to", "1.6 Iranian languages")
  other.click("Save")
  tab.type("Standard name", "Dari Persian")
  tab.click("Save")
  expect tab.texts(css(".details h3, .details .place code")) == ["Dari Persian", "1.6.4"]
}

// A field of a dialog, with what each of two tabs would put there.
data Field { selector: Text, earlier: Text, later: Text }

// One tab changes every field, and then the other changes any of them. Returns what they should be.
fn save_both(earlier: BrowserTab, later: BrowserTab, fields: [Field]) -> List<Text> {
  var due = List<Text>()
  for field in fields {
    earlier.type(css(field.selector), field.earlier)
    is_changed_again = each(false, true)
    if is_changed_again { later.type(css(field.selector), field.later) }
    due.push(if is_changed_again { field.later } else { field.earlier })
  }

  for tab in [earlier, later] { tab.click("Save") }

  due
}

test "each of a resident's details ends up as it was last changed, in whichever tab" {
  tab = open_tab("/")
  add_person(tab, "Anna", 14)
  other = open_tab("/")
  for it in [tab, other] { it.click("Edit Anna") }

  due = save_both(other, tab, [
    Field { selector: "#corrected-name", earlier: "Hanna", later: "Ana" },
    Field { selector: "dialog [inputmode]", earlier: "9", later: "10" },
  ])
  for it in [tab, other] {
    expect it.texts(css(".who")) == ["{due[0]} Age {due[1]} · 2 questions"]
  }
}

test "an entry's name and group each end up as they were last changed, in whichever tab" {
  set_time_limit(120s)

  (tab, other) = (open_tab("/"), open_tab("/"))
  for it in [tab, other] {
    it.click("Classification")
    it.click("Rename or move")
  }

  due = save_both(other, tab, [
    Field { selector: "dialog input", earlier: "Kabuli", later: "Dari Persian" },
    Field {
      selector: "dialog select",
      earlier: "1.6 Iranian languages",
      later: "1.3 Celtic languages",
    },
  ])
  for it in [tab, other] {
    expect it.texts(css(".details h3")) == [due[0]]
    expect it.has_text(css(".details .place"), "in {due[1].cut(' ').1 else ""}")
  }
}

test "a language can be renamed after another tab has moved it, and removed its old group" {
  set_time_limit(120s)

  (tab, other) = (open_tab("/"), open_tab("/"))
  for it in [tab, other] {
    it.click("Classification")
    it.click("Rename or move")
  }

  other.type("Belongs to", "1.6 Iranian languages")
  other.click("Save")
  remove_entry(other, "Persian languages")
  tab.type("Standard name", "Dari Persian")
  tab.click("Save")
  expect tab.texts(css(".details h3, .details .place code")) == ["Dari Persian", "1.6.4"]
}
