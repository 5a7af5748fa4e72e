import test_tabs { css, open_tab }

test "a name can be tried without being recorded" with test_tabs {
  tab = open_tab("/")
  expect tab.texts(css(".verdict > *"))
    == ["1.3.1 Gaelic languages", "We'd ask: Irish, Scottish Gaelic or Manx?"]
  tab.click("Québécois")
  expect tab.texts(css(".verdict > *"))
    == ["1.2.2 French", "Matched by dialect, in Romance languages."]
  tab.click("Portugese")
  expect tab.texts(css(".verdict > *")) == ["Not coded", "We'd ask: did you mean Portuguese?"]
  tab.type("Try a language", "عربي، ΕΛΛΗΝΙΚΑ, Creole, Wakhi")
  expect tab.texts(css(".coded"))
    == ["3.1.1 Arabic", "1.7 Greek", "9 Creole languages", "Not coded"]
  expect tab.is_visible("We'd ask which of 7 languages you mean.")
  tab.type("Try a language", "German, Pennsylvania")
  expect tab.is_visible("We'd ask: German or Pennsylvania German?")
  expect not tab.stored_keys(:local).any(key => key.starts_with("household"))
}

test "an unlisted name that's tried is said to be kept for a person to code" with test_tabs {
  tab = open_tab("/")
  tab.type("Try a language", "Wakhi")
  expect tab.texts(css(".verdict > *"))
    == ["Not coded", "It isn't on our list, so it would be kept for a person to code."]
}
