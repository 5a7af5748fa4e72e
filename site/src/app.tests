import test_tabs { css, open_tab, role }
import ./page_steps { choose, open_example, open_step, start_with, write }

with test_tabs

test "README.md's example goes from a first resident to the record that it shows" {
  tab = start_with([("Ana", 40), ("Bo", 9)])
  tab.type("First learned", "Chinese")
  tab.click("Add to First learned")
  expect tab.is_visible("For now it's coded as 2.1 Chinese languages.")
  choose(tab, "Cantonese")
  write(tab, "Spoken at home", "Toisan and English")
  write(tab, "Used at work", "English")
  tab.click("Next: Bo")
  write(tab, "First learned", "English")
  write(tab, "Spoken at home", "inglés")
  tab.click("Next: Final check")
  expect tab.texts(css(".asked")) == ["Nobody else here speaks “Toisan” at home. Is that right?"]
  tab.click("Yes, only Ana")
  tab.click("See the coded record")
  expect tab.texts(css(".people small")) == ["2 languages", "1 language"]
  tab.click("CSV")
  expect tab.downloads().map(it => it.name) == ["record.csv"]
  expect tab.downloads()[0].text().lines() == [
    `number,person,resident,age,question,words,name,code,label,status,is_language,is_repeat,remarks`,
    `"1","1","Ana","40","first","Chinese","Chinese","'2.1.2","Cantonese","clarified","true","false","clarified"`,
    `"2","1","Ana","40","home","Toisan and English","Toisan","'2.1.2","Cantonese","identified","true","false","dialect · confirmed"`,
    `"3","1","Ana","40","home","Toisan and English","English","'1.1.1","English","identified","true","false",""`,
    `"4","1","Ana","40","work","English","English","'1.1.1","English","identified","true","false",""`,
    `"5","2","Bo","9","first","English","English","'1.1.1","English","identified","true","false",""`,
    `"6","2","Bo","9","home","inglés","inglés","'1.1.1","English","identified","true","false","other name"`,
    `7,2,Bo,9,work,,,,,skipped,false,false,not asked under 15`,
  ]
}

test "every screen fits a phone, even with very long names" {
  set_time_limit(120s)

  long = "Llanfairpwllgwyngyll".repeat(4)
  tab = start_with([("Ana", 40), (long, 41)])
  tab.resize(360, 740)
  write(tab, "Spoken at home", "Welsh, Chinese, {long}")
  open_step(tab, long)
  write(tab, "Spoken at home", "Greek")
  for step in ["Who lives here", "Ana", long, "Final check"] {
    open_step(tab, step)
    expect not tab.overflows_horizontally(css("html"))
  }

  for section in ["Coded record", "Trial", "Classification"] {
    tab.click(section)
    expect not tab.overflows_horizontally(css("html"))
  }
}

test "clicking and typing at random never breaks the page" {
  set_time_limit(120s)

  open_example(each("That's everyone", "Trial", "Classification")).run_random_steps(60)
}

test "the browser asks before leaving just while a field of the form has something to lose" {
  tab = start_with([("Ana", 40)])
  field = each("First learned", "Spoken at home", "Used at work", "Name", "Age")
  if field is "Name" | "Age" { tab.click("Back") }
  words = each("7", " ")
  tab.type(field, words)
  tab.reload()
  expect tab.browser_messages().size == if words.is_blank() { 0 } else { 1 }
}

test "the browser doesn't ask once an answer has been added" {
  tab = start_with([("Ana", 40)])
  tab.type("First learned", "Welsh")
  tab.click(each("Add to First learned", "Next: Final check", "Coded record"))
  tab.reload()
  expect tab.browser_messages().is_empty()
}
