import test_tabs { BrowserTab, css, open_tab }
import /site/src/page_steps {
  choose, first_learned, open_step, saved_text, shown_codes, start_with, write,
}

with test_tabs

test "an ambiguous name has its group's code until it's clarified, and again if that's undone" {
  tab = start_with([("Ana", 40)])
  write(tab, "First learned", "gaelic")
  expect tab.texts(css(".meaning strong")) == ["Irish", "Scottish Gaelic", "Manx"]
  expect shown_codes(tab) == ["1.3.1 Gaelic languages"]
  expect tab.is_visible("For now it's coded as 1.3.1 Gaelic languages.")
  choose(tab, "Manx")
  expect shown_codes(tab) == ["1.3.1.3 Manx"] and tab.count(css(".prompt")) == 0
  expect tab.texts(css(".written")) == ["gaelic"] and tab.is_focused(css(".answer"))
  tab.click("Change reply on gaelic")
  expect shown_codes(tab) == ["1.3.1 Gaelic languages"] and tab.count(css(".prompt")) == 1
}

test "each choice in a follow-up has familiar names under it" {
  tab = start_with([("Ana", 9)])
  write(tab, "First learned", "Chinese")
  expect tab.texts(css(".meaning > *")).chunks(2).map(choice => choice.join(": ")) == [
    "Mandarin: Pǔtōnghuà, Sichuanese",
    "Cantonese: Gwóngdūng wá, Taishanese, Toisan",
    "Min Nan: Bân-lâm-gí, Taiwanese, Teochew",
    "Hakka: Hak-kâ-fa",
    "Wu: Wúyǔ, Shanghainese, Wenzhounese",
  ]
}

test "the respondent doesn't have to choose" {
  tab = start_with([("Ana", 40)])
  write(tab, "First learned", "Hindustani")
  tab.click("I'm not sure")
  write(tab, "First learned", "Patois")
  tab.click("None of these")
  expect shown_codes(tab) == ["1.5 Indo-Aryan languages", "Not coded"]
  expect tab.count(css(".prompt")) == 0
}

test "the same name can mean one language at home and another at work" {
  tab = start_with([("Ana", 40)])
  write(tab, "Spoken at home", "Chinese")
  choose(tab, "Hakka")
  write(tab, "Used at work", "Chinese, Tonga")
  choose(tab, "Mandarin")
  expect shown_codes(tab) == ["2.1.4 Hakka", "2.1.1 Mandarin", "0 All languages"]
}

test "a near spelling is asked about, and can be turned down" {
  tab = start_with([("Ana", 40)])
  write(tab, "First learned", "Latin")
  expect tab.texts(css(".asked")) == ["“Latin” isn't on our list. Did you mean…?"]
  expect shown_codes(tab) == ["Not coded"] and tab.is_visible("For now it has no code.")
  tab.click("None of these")
  expect shown_codes(tab) == ["Not coded"] and tab.count(css(".prompt")) == 0
}

test "a near spelling is coded once its language is chosen, and until that's taken back" {
  tab = start_with([("Ana", 40)])
  write(tab, "First learned", "Portugese")
  write(tab, "Used at work", "Português")
  expect shown_codes(tab) == ["Not coded", "1.2.3 Portuguese"]
  choose(tab, "Portuguese")
  tab.click("Coded record")
  expect tab.texts(css("tbody tr:first-child td"))[2..]
    == ["Portugese", "1.2.3", "Portuguese", "clarified"]
  expect tab.texts(css(".people small")) == ["1 language"]
  tab.click("Questionnaire")
  tab.click("Change reply on Portugese")
  expect shown_codes(tab)[0] == "Not coded" and tab.texts(css(".meaning strong")) == ["Portuguese"]
}

test "a near spelling of a group's name never gets the group's code, even when it's copied" {
  tab = start_with([("Ana", 40)])
  write(tab, "First learned", "Chin")
  expect tab.texts(css(".meaning strong")) == ["Mandarin", "Cantonese", "Min Nan", "Hakka", "Wu"]
  expect shown_codes(tab) == ["Not coded"]
  tab.click("I'm not sure")
  tab.click(css(".on-home .reuse button", text: "Chin (not sure)"))
  write(tab, "Used at work", "Chinese")
  tab.click("I'm not sure")
  expect shown_codes(tab) == ["Not coded", "Not coded", "2.1 Chinese languages"]
  expect tab.count(css(".prompt")) == 0
}

test "a slip is only found with the words in their listed order" {
  tab = start_with([("Ana", 9)])
  write(tab, "First learned", "Chinese (Mandrin)")
  expect first_learned(tab, "Ana") == ["Not coded: not on our list"]
  expect tab.count(css(".prompt")) == 0
  write(tab, "First learned", "Mandrin Chinese")
  expect shown_codes(tab) == ["Not coded", "Not coded"]
  expect tab.texts(css(".meaning strong")) == ["Mandarin"]
}

test "two names together are marked as that, beside the language that they have in common" {
  tab = start_with([("Ana", 9)])
  write(tab, "First learned", "Taiwanese Chinese")
  expect first_learned(tab, "Ana") == ["2.1.3 Min Nan: two names together"]
  expect tab.count(css(".prompt")) == 0 and tab.texts(css(".reading button")) == ["Not Min Nan"]
}

test "two names together get no follow-up, but can be turned down" {
  tab = start_with([("Ana", 40)])
  write(tab, "First learned", "Afghan Farsi")
  expect shown_codes(tab) == ["1.6.1.2 Dari"] and tab.count(css(".prompt")) == 0
  tab.click("Not Dari")
  expect shown_codes(tab) == ["Not coded"]
}

test "a name that may share words with a later item is asked about, and counted as what's chosen" {
  tab = start_with([("Ana", 40)])
  tab.type("First learned", "Irish and British Sign Language")
  expect tab.texts(css(".preview")) == ["Reads as one of 2 languages, British Sign Language"]
  tab.press_in("First learned", "enter")
  expect shown_codes(tab) == ["0 All languages", "10.2 British Sign Language"]
  expect tab.texts(css(".meaning strong")) == ["Irish", "Irish Sign Language"]
  choose(tab, "Irish Sign Language")
  tab.click("Coded record")
  expect tab.texts(css(".languages code")) == ["10.3", "10.2"]
  expect tab.texts(css(".people small")) == ["2 languages"]
}

test "a name that's ambiguous in its list stays so when it's copied, even if the original goes" {
  tab = start_with([("Bo", 41), ("Ana", 40)])
  write(tab, "Spoken at home", "BSL")
  tab.click("Next: Ana")
  write(tab, "Spoken at home", "Irish and British Sign Language")
  (reply, code) = each(
    ("I'm not sure", "0 All languages"),
    ("None of these", "Not coded"),
    ("Irish Sign Language", "10.3 Irish Sign Language"),
  )
  tab.click(css(".follow-up strong, .follow-up .row button", text: reply))
  is_by_query = each(false, true)
  if is_by_query {
    tab.click("Bo does too")
  } else {
    open_step(tab, "Bo")
    tab.click(css(".on-work .reuse button:last-child"))
  }

  open_step(tab, "Ana")
  tab.click("Remove Irish and British Sign Language from Spoken at home")
  tab.reload()
  open_step(tab, "Bo")
  expect tab.texts(css(".written")) == ["BSL", "Irish"] and shown_codes(tab)[1] == code
  tab.click("Change reply on Irish")
  expect shown_codes(tab)[1] == "0 All languages"
  expect tab.texts(css(".meaning strong")) == ["Irish", "Irish Sign Language"]
}

fn with_unshared_manx() -> BrowserTab {
  tab = start_with([("Bo", 9), ("Ana", 40), ("Cy", 0)])
  write(tab, "Spoken at home", "English")
  tab.click("Next: Ana")
  write(tab, "Spoken at home", "inglés, Gaelic")
  choose(tab, "Manx")
  expect tab.texts(css(".asked")) == ["Nobody else here speaks “Gaelic” at home. Is that right?"]
  expect tab.texts(css(".prompt button")) == ["Yes, only Ana", "Bo does too"]
  tab
}

test "an unshared home language can be confirmed, but that doesn't carry over to another" {
  tab = with_unshared_manx()
  tab.click("Yes, only Ana")
  expect tab.count(css(".prompt")) == 0 and tab.is_visible("clarified · confirmed")
  tab.click("Change reply on Gaelic")
  choose(tab, "Irish")
  expect tab.is_visible("Yes, only Ana")
}

test "an unshared home language can be added for someone else, with its meaning" {
  tab = with_unshared_manx()
  tab.click("Bo does too")
  expect tab.count(css(".prompt")) == 0
  open_step(tab, "Bo")
  expect tab.texts(css(".on-home .written")) == ["English", "Gaelic"]
  expect shown_codes(tab) == ["1.1.1 English", "1.3.1.3 Manx"]
}

test "a query shows the reply that it would copy, if there is one" {
  tab = start_with([("Bo", 9), ("Ana", 9)])
  write(tab, "Spoken at home", "English")
  tab.click("Next: Ana")
  write(tab, "Spoken at home", "Welsh, Gaelic, Chinese, Tonga")
  choose(tab, "Manx")
  tab.click(css("[aria-label='Follow-up on Chinese'] button", text: "None of these"))
  tab.click("I'm not sure")
  open_step(tab, "Final check")
  expect tab.texts(css(".unshared bdi")) == ["English", "Welsh", "Gaelic", "Chinese", "Tonga"]
  expect tab.texts(css(".unshared .copied")) == ["Manx", "none of these", "not sure"].map(
    it => "Anyone who does too gets the same reply: {it}."
  )
}

test "each kind of reply reaches only its own name, and can be taken back" {
  tab = start_with([("Ana", 40)])
  write(tab, "First learned", "Hindustani")
  write(tab, "Spoken at home", "Hindustani, Gaelic")
  before: List<Text> = [
    "1.5 Indo-Aryan languages",
    "1.5 Indo-Aryan languages",
    "1.3.1 Gaelic languages",
  ]
  expect shown_codes(tab) == before and tab.count(css(".reading button")) == 0

  (reply, remark) = each(
    ("Urdu", "clarified"),
    ("I'm not sure", "group only"),
    ("None of these", "not what we suggested"),
  )
  within = ".on-home [aria-label='Follow-up on Hindustani']"
  tab.click(css("{within} strong, {within} .row button", text: reply))
  expect tab.texts(css(".reading small")) == ["not yet clarified", remark, "not yet clarified"]
  expect tab.count(css(".reading button")) == 1 and tab.count(css(".prompt")) == 2
  tab.click("Change reply on Hindustani")
  expect shown_codes(tab) == before and tab.count(css(".prompt")) == 3
}

test "each kind of reply is saved in the form that trials already have" {
  tab = start_with([("Ana", 9)])
  write(tab, "First learned", "Hindustani")
  (button, reply, offered) = each(
    ("Urdu", `{"means":"Urdu"}`, `,"offered":["Hindi","Urdu"]`),
    ("I'm not sure", `"unsure"`, ""),
    ("None of these", `{"none_of":["Hindi","Urdu"]}`, ""),
  )
  tab.click(css(".follow-up strong, .follow-up .row button", text: button))
  tab.click(css(".on-home .reuse button"))

  // The answer has the note, and so does its copy.
  note = `{"Hindustani":{"reply":` + reply + `,"is_confirmed":false` + offered + "}}"
  expect saved_text(tab, 1).split_text(note).list().size == 3
}

test "two tabs that take turns to write and reply keep their answers apart" {
  tab = start_with([("Ana", 40), ("Bo", 41)])
  other = open_tab("/")
  open_step(other, "Bo")
  for it in [tab, other] { it.type("First learned", "Chinese") }
  for it in [tab, other] { it.press_in("First learned", "enter") }
  choose(other, "Wu")
  choose(tab, "Hakka")
  expect shown_codes(tab) == ["2.1.4 Hakka"] and shown_codes(other) == ["2.1.5 Wu"]
}
