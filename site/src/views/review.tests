import test_tabs { css }
import /site/src/page_steps { choose, open_step, shown_codes, start_with, write }

with test_tabs

test "the final check gathers what's open, until nothing is" {
  tab = start_with([("Ana", 40), ("Bo", 9)])
  write(tab, "First learned", "Kurdish")
  write(tab, "Spoken at home", "Türkçe, German")
  expect tab.count(css(".unshared")) == 0
  tab.click("Next: Bo")
  write(tab, "First learned", "German")
  tab.type("Spoken at home", "Deutsch")
  tab.click("Next: Final check")
  expect tab.is_visible("3 questions left to answer.")
  expect tab.texts(css(".check > p"))
    == ["First learned", "Spoken at home", "Used at work has no answer yet."]
  expect tab.texts(css(".unshared bdi")) == ["Türkçe"]

  choose(tab, "Kurmanji")
  tab.click("Yes, only Ana")
  expect tab.is_visible("1 question left to answer.") and not tab.is_visible("Thank you")
  tab.click("Go to Ana's answers")
  write(tab, "Used at work", "German")
  tab.click("Next: Bo")
  tab.click("Next: Final check")
  expect tab.is_visible("Thank you")
}

test "a household of infants has nothing to answer" {
  tab = start_with([("Cy", 0)])
  expect tab.is_visible("There's nothing left to answer.")
}

test "a double click answers one follow-up, and not the next that slides under the pointer" {
  set_time_limit(120s)

  tab = start_with([("Ana", 9)])
  tab.type("First learned", "Chinese")
  tab.type("Spoken at home", "Chinese")
  tab.click("Next: Final check")
  clicked = tab.bounding_box(css(".on-first .meaning:first-child"))
  tab.double_click(css(".on-first .meaning:first-child"))
  expect tab.texts(css(".check > p")) == ["Spoken at home"]
  expect tab.bounding_box(css(".on-home .meaning:first-child")).overlaps(clicked)
}

test "a near spelling is an open question, and is identified once it's added as a language" {
  set_time_limit(120s)

  tab = start_with([("Ana", 40)])
  tab.type("First learned", "Sorbian")
  tab.type("Spoken at home", "sorbian")
  tab.click("Ana hasn't worked in the past year")
  tab.click("Coded record")
  expect tab.texts(css(".people small")) == ["1 name not identified"]
  tab.click("Go to the final check")
  expect tab.is_visible("2 questions left to answer.")
  expect tab.texts(css(".on-first .meaning strong")) == ["Serbian"]
  tab.click(css(".on-first button", text: "None of these"))
  expect tab.is_visible("1 question left to answer.")
  open_step(tab, "Ana")
  expect shown_codes(tab) == ["Not coded", "Not coded"]

  tab.click("Classification")
  tab.click("Add Sorbian as a new language")
  tab.click("Save")
  tab.click("Questionnaire")
  expect shown_codes(tab) == ["12 Sorbian", "12 Sorbian"]
  expect tab.count(css(".prompt")) == 0
}

test "nobody is queried over a near spelling of a housemate's language, until it's turned down" {
  tab = start_with([("Ana", 40), ("Bo", 41)])
  tab.type("Spoken at home", "Serbian")
  tab.click("Next: Bo")
  tab.type("Spoken at home", "Sorbian")
  tab.click("Next: Final check")
  expect tab.texts(css(".follow-up bdi")) == ["Sorbian"] and tab.count(css(".unshared")) == 0
  is_chosen = each(false, true)
  if is_chosen { choose(tab, "Serbian") } else { tab.click("None of these") }
  expect tab.count(css(".follow-up")) == 0
  expect tab.texts(css(".unshared bdi")).join(" ") == if is_chosen { "" } else { "Serbian Sorbian" }
}

test "someone who's left in the form is an open question, until they're added" {
  tab = start_with([("Cy", 0)])
  tab.click("Back")
  tab.type("Name", "Di")
  tab.type("Age", "1")
  open_step(tab, "Final check")
  expect tab.is_visible("1 question left to answer.") and not tab.is_visible("Thank you")
  tab.click("Go to who lives here")
  tab.click("That's everyone")
  expect tab.is_visible("Thank you") and tab.is_visible("2 people")
}

test "no way out of a half-filled form leads to a finished record" {
  set_time_limit(120s)

  tab = start_with([("Cy", 0)])
  tab.click("Back")
  (name, age) = each(("Di", "30"), ("Di", ""), ("", "30"), ("Di", "old"), (" ", ""))
  tab.type("Name", name)
  tab.type("Age", age)
  tab.click(
    css(".step strong, [role=tab]", text: each("Final check", "Coded record", "Classification"))
  )
  tab.click("Coded record")
  expect tab.count(css(".provisional")) == if (name + age).is_blank() { 0 } else { 1 }
}
