import test_tabs { css, open_tab, role }
import /site/src/page_steps { add_person }

with test_tabs

test "residents are listed with the questions that they'll get, and outlast a reload" {
  tab = open_tab("/")
  add_person(tab, "Ana", 40)
  add_person(tab, "Bo", 14)
  add_person(tab, "Cy", 0)
  expect tab.value("Name") == "" and tab.is_focused("Name")
  tab.reload()
  expect tab.texts(css(".who strong")) == ["Ana", "Bo", "Cy"]
  expect tab.texts(css(".who small"))
    == ["Age 40 · 3 questions", "Age 14 · 2 questions", "Under 1 · no questions for infants"]
}

test "a missing name or a wrong age is explained, and what was typed stays" {
  tab = open_tab("/")
  tab.click("Add person")
  expect tab.has_text(role(:alert), "Give a name")
  add_person(tab, "Ana", 400)
  expect tab.has_text(role(:alert), "Give an age") and tab.value("Name") == "Ana"
  expect tab.count(css(".who")) == 0
}

test "a correction counts only when it's saved" {
  tab = open_tab("/")
  add_person(tab, "Ana", 4)
  for (button, expected) in [("Cancel", "Age 4 · 2 questions"), ("Save", "Age 40 · 3 questions")] {
    tab.click("Edit Ana")
    tab.type(css("dialog [inputmode]"), "40")
    tab.click(button)
    expect tab.texts(css(".who small")) == [expected]
  }
}

test "removing someone has to be confirmed" {
  tab = open_tab("/")
  add_person(tab, "Ana", 40)
  add_person(tab, "Bo", 14)
  tab.click("Remove Ana")
  tab.click("Cancel")
  tab.click("Remove Bo")
  tab.click("Remove")
  expect tab.texts(css(".who strong")) == ["Ana"]
}
