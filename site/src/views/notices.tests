import test_tabs { css, role }
import /site/src/page_steps { key_of, open_example, open_trial }

with test_tabs

test "a damaged classification is reported, and the answers are coded by the standard one" {
  tab = open_example("Coded record")
  tab.store(:local, "classification", "\{")
  tab.reload()
  tab.click("Coded record")
  expect tab.has_text(css(".alert.danger"), "couldn't be read")
  expect tab.texts(css(".total")) == ["4 languages, 2 names not identified"]
}

test "a saved group with an empty code is reported as damage, and the household is kept" {
  set_time_limit(120s)

  tab = open_example("Coded record")
  broken = `{"entries":[{"id":"x","code":[],"label":"Broken","is_group":true}]}`
  tab.store(:local, "classification", broken)
  tab.reload()
  tab.click("Classification")

  // The tree has 11 families, and is open down to Dari, which shows 10, 3 and 3 more entries.
  expect tab.is_visible("137 languages in 26 groups.") and tab.count(role(:treeitem)) == 27
  expect tab.has_text(css(".alert.danger"), "couldn't be read")
  tab.click("Coded record")
  expect tab.texts(css(".total")) == ["4 languages, 2 names not identified"]
}

test "several damaged households are reported together, and only the rest are counted" {
  tab = open_trial()
  expect tab.has_text(css(".covered"), "3 households are counted")
  for number in [1, 3] { tab.store(:local, key_of(tab, number), "null") }

  expect tab.texts(role(:alert))
    == ["Households 1, 3 are damaged. They couldn't be read, and aren't counted."]
  expect tab.has_text(css(".covered"), "1 household is counted")
}
