import test_tabs { css, open_tab, role }
import ./page_steps { open_example, open_step, start_with, write }

with test_tabs

test "every screen fits a phone, even with very long names" {
  set_time_limit(120s)

  long = "Llanfairpwllgwyngyll".repeat(4)
  tab = start_with([("Ana", 40), (long, 41)])
  tab.resize(360, 740)
  write(tab, "Spoken at home", "Welsh, Chinese, {long}")
  open_step(tab, long)
  write(tab, "Spoken at home", "Greek")
  for step in ["Who lives here", "Ana", long, "Final check"] {
    open_step(tab, step)
    expect not tab.overflows_horizontally(css("html"))
  }

  for section in ["Coded record", "Trial", "Classification"] {
    tab.click(section)
    expect not tab.overflows_horizontally(css("html"))
  }
}

test "clicking and typing at random never breaks the page" {
  set_time_limit(120s)

  open_example(each("That's everyone", "Trial", "Classification")).run_random_steps(60)
}

test "the browser asks before leaving just while a field of the form has something to lose" {
  tab = start_with([("Ana", 40)])
  field = each("First learned", "Spoken at home", "Used at work", "Name", "Age")
  if field is "Name" | "Age" { tab.click("Back") }
  words = each("7", " ")
  tab.type(field, words)
  tab.reload()
  expect tab.browser_messages().size == if words.is_blank() { 0 } else { 1 }
}

test "the browser doesn't ask once an answer has been added" {
  tab = start_with([("Ana", 40)])
  tab.type("First learned", "Welsh")
  tab.click(each("Add to First learned", "Next: Final check", "Coded record"))
  tab.reload()
  expect tab.browser_messages().is_empty()
}
