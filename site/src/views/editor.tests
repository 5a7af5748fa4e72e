import test_tabs { BrowserTab, css, role }
import /site/src/page_steps {
  choose, first_learned, open_entry, remove_entry, shown_codes, start_with, write,
}

with test_tabs

fn after_writing(words: Str) -> BrowserTab {
  tab = start_with([("Ana", 40)])
  write(tab, "First learned", words)
  tab
}

test "a new name recodes an answer, and a second use of it raises a follow-up" {
  set_time_limit(120s)

  tab = after_writing("Valleys talk")
  open_entry(tab, "Welsh")
  write(tab, "Dialects and varieties", "Valleys Talk")
  tab.click("Questionnaire")
  expect shown_codes(tab) == ["1.3.2 Welsh"] and tab.texts(css(".reading small")) == ["dialect"]

  open_entry(tab, "English")
  write(tab, "Dialects and varieties", "Valleys Talk")
  expect tab.texts(css(".ambiguous p")) == ["“Valleys Talk” could mean English, Welsh."]
  tab.click("Questionnaire")
  expect shown_codes(tab) == ["1 Indo-European languages"]
  expect tab.texts(css(".meaning strong")) == ["English", "Welsh"]
  expect tab.texts(css(".written")) == ["Valleys talk"]
}

test "a name that's left half entered goes to the entry that it was typed for" {
  set_time_limit(120s)

  tab = after_writing("Cambrian")
  open_entry(tab, "Welsh")
  tab.type("Other names and spellings", "Cambrian")
  open_entry(tab, "Greek")
  tab.click("Questionnaire")
  expect shown_codes(tab) == ["1.3.2 Welsh"]
}

test "a clarification follows its language through a move, and lapses if that's removed" {
  set_time_limit(120s)

  tab = after_writing("Gaelic")
  choose(tab, "Manx")
  open_entry(tab, "Manx")
  tab.click("Rename or move")
  tab.type("Standard name", "Manks")
  tab.type("Belongs to", "1.3 Celtic languages")
  tab.click("Save")
  expect tab.texts(css(".place")) == ["1.3.3 A language in Celtic languages"]
  tab.click("Questionnaire")
  expect shown_codes(tab) == ["1.3.3 Manks"]

  remove_entry(tab, "Manks")
  tab.click("Questionnaire")
  expect shown_codes(tab) == ["1.3.1 Gaelic languages"] and tab.count(css(".meaning")) == 2
}

test "renaming a language drops its old name" {
  set_time_limit(120s)

  tab = start_with([("Ana", 9)])
  write(tab, "First learned", "Dari")
  open_entry(tab, "Dari")
  tab.click("Rename or move")
  tab.type("Standard name", "Dari Persian")
  tab.click("Save")
  expect first_learned(tab, "Ana") == ["Not coded: not on our list"]
  expect tab.count(css(".prompt")) == 0
}

test "an entry is added unless its name is taken, and stays until the standard is restored" {
  set_time_limit(120s)

  tab = after_writing("Breton")
  tab.click("Classification")
  expect tab.is_visible("137 languages in 26 groups.") and not tab.is_visible("Restore standard")
  tab.click("Add an entry")
  tab.type("Standard name", "welsh")
  tab.type("Belongs to", "1.3 Celtic languages")
  tab.click("Save")
  expect tab.has_text(role(:alert), "Another entry already has that name.")
  tab.type("Standard name", "Breton")
  tab.click("Save")
  expect tab.texts(css(".details h3")) == ["Breton"]
  tab.click("Questionnaire")
  expect shown_codes(tab) == ["1.3.3 Breton"]

  tab.reload()
  tab.click("Classification")
  expect tab.is_visible("138 languages in 26 groups.")
  tab.click("Codebook")
  expect tab.downloads()[0].text().contains("Breton")
  tab.click("Restore standard")
  tab.click("Restore")
  expect tab.is_visible("137 languages in 26 groups.")
}

test "a new group takes the answers that name it, without a follow-up while it's empty" {
  set_time_limit(120s)

  tab = after_writing("Sami")
  tab.click("Classification")
  tab.click("Add an entry")
  tab.type("Standard name", "Sámi languages")
  tab.click("This is a group of languages")
  tab.click("Save")
  tab.click("Questionnaire")
  expect shown_codes(tab) == ["12 Sámi languages"] and tab.is_visible("group only")
}

test "a search finds an entry by any of its names" {
  set_time_limit(120s)

  tab = after_writing("Welsh")
  tab.click("Classification")
  tab.type("Find a name", "quebec")
  expect tab.count(role(:treeitem)) == 3 and tab.is_visible("French") and tab.is_visible("1.2.2")
  tab.type("Find a name", "zzz")
  expect tab.is_visible("No entry has such a name.")
}

test "a language isn't moved if its new name is refused" {
  set_time_limit(120s)

  tab = after_writing("Manx")
  open_entry(tab, "Manx")
  tab.click("Rename or move")
  tab.type("Standard name", "Irish")
  tab.type("Belongs to", "1.3 Celtic languages")
  tab.click("Save")
  expect tab.has_text(role(:alert), "Another entry already has that name.")
  tab.click("Cancel")
  tab.click("Questionnaire")
  expect shown_codes(tab) == ["1.3.1.3 Manx"]
}

test "a name with no letters is refused in each of an entry's fields, with a message" {
  set_time_limit(120s)

  tab = after_writing("Ameslan")
  open_entry(tab, "American Sign Language")
  for field in ["Other names and spellings", "Local names", "Dialects and varieties"] {
    write(tab, field, "?!")
  }

  expect tab.texts(css(".details .problem")) == List.filled(3, "A name needs at least one letter.")
  expect tab.stored(:local, "classification") is none and not tab.is_visible("Remove: ?!")
  write(tab, "Dialects and varieties", "Ameslan")
  expect tab.count(css(".names-dialect .problem")) == 0 and tab.is_visible("Remove: Ameslan")
  tab.click("Questionnaire")
  expect shown_codes(tab) == ["10.1 American Sign Language"]
}

const odd_codes: List<Text> = ["", "0", "-1", "1", "1,0", "1,1", "2", "2,1", "1,1,1", "4294967296"]

test "whatever code a saved entry has, the editor draws a tree, and says if it started afresh" {
  set_time_limit(120s)

  tab = after_writing("Welsh")
  (is_group, beside) =
    (each(false, true), each("", `,{"id":"g","code":[1],"label":"G","is_group":true}`))
  for code in odd_codes {
    odd = `{"id":"x","label":"Odd",` + "\"code\":[{code}],\"is_group\":{is_group}}"
    tab.store(:local, "classification", `{"entries":[` + odd + beside + "]}")
    tab.reload()
    tab.click("Classification")
    is_standard = tab.is_visible("137 languages in 26 groups.")
    expect tab.count(css(".alert.danger")) == if is_standard { 1 } else { 0 }
    expect tab.count(css(".editor [role=tree]")) == 1
    if not is_standard { expect tab.is_visible("Restore standard") }
  }
}
