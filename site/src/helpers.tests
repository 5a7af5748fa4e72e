// Steps that the page tests share.
import test_tabs { BrowserTab }

pub fn add_person(tab: BrowserTab, name: Str, age: Int) {
  tab.type("Name", name)
  tab.type("Age", "{age}")
  tab.click("Add person")
}
