import test_tabs { css, role }
import /site/src/page_steps { open_example }

with test_tabs

test "a damaged classification is reported, and the answers are coded by the standard one" {
  tab = open_example("Coded record")
  tab.store(:local, "classification", "\{")
  tab.reload()
  tab.click("Coded record")
  expect tab.has_text(css(".alert.danger"), "couldn't be read")
  expect tab.texts(css(".total")) == ["4 languages, 2 names not identified"]
}

test "a saved group with an empty code is reported as damage, and the household is kept" {
  set_time_limit(120s)

  tab = open_example("Coded record")
  broken = `{"entries":[{"id":"x","code":[],"label":"Broken","is_group":true}]}`
  tab.store(:local, "classification", broken)
  tab.reload()
  tab.click("Classification")

  // The tree has 11 families, and is open down to Dari, which shows 10, 3 and 3 more entries.
  expect tab.is_visible("137 languages in 26 groups.") and tab.count(role(:treeitem)) == 27
  expect tab.has_text(css(".alert.danger"), "couldn't be read")
  tab.click("Coded record")
  expect tab.texts(css(".total")) == ["4 languages, 2 names not identified"]
}
