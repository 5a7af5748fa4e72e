import json
import test_tabs { css, open_tab }
import /site/src/codebook { standard }
import /site/src/fixtures { Person, household_of }
import /site/src/model { Sample }
import /site/src/notes { Note, SavedReply }
import /site/src/page_steps { choose, key_of, open_step, shown_codes, start_with, write }

with test_tabs

test "each answer is shown beside its code, and how it was recognized" {
  tab = start_with([("Ana", 40)])
  for words in ["nederlands", "Flemish and Portugese", "Wakhi"] {
    write(tab, "First learned", words)
  }

  expect tab.texts(css(".on-first .written")) == ["nederlands", "Flemish and Portugese", "Wakhi"]
  expect shown_codes(tab) == ["1.1.6 Dutch", "1.1.6 Dutch", "Not coded", "Not coded"]
  expect tab.texts(css(".reading small")) == [
    "local name",
    "dialect · counted once, with “nederlands”",
    "near spelling · not yet clarified",
    "not on our list",
  ]
  tab.click("Remove nederlands from First learned")
  expect tab.texts(css(".reading small"))
    == ["dialect", "near spelling · not yet clarified", "not on our list"]
}

test "a name is read as it's typed, and the field is left alone" {
  tab = start_with([("Ana", 40)])
  tab.type("Spoken at home", "espanol, gaelic, wakhi")
  expect tab.texts(css(".preview"))
    == ["Reads as Spanish, one of 3 languages, a name that we don't know"]
  expect tab.value("Spoken at home") == "espanol, gaelic, wakhi"
  tab.type("Spoken at home", "Sorbian")
  expect tab.texts(css(".preview")) == ["Reads as a spelling that we'll ask about"]
}

test "while an unlisted name is typed, the page says that it can still be added" {
  tab = start_with([("Ana", 9)])
  tab.type("First learned", "Wakhi")
  expect tab.texts(css(".preview")) == ["Not on our list so far. You can add it all the same."]
}

test "a blank answer isn't added" {
  tab = start_with([("Ana", 40)])
  write(tab, "First learned", each("", " \u{a0}"))
  expect tab.count(css(".answer")) == 0
}

test "what's typed but not added is kept, for the right person" {
  tab = start_with([("Ana", 40), ("Bo", 41)])
  tab.type("First learned", "Welsh")
  tab.type("Used at work", "Greek")
  tab.click("Next: Bo")
  expect tab.count(css(".answer")) == 0 and tab.value("First learned") == ""
  expect tab.is_focused(css("h2", text: "Bo"))
  tab.click("Back")
  expect tab.texts(css(".on-first .written")) == ["Welsh"]
  expect tab.texts(css(".on-work .written")) == ["Greek"]
}

test "someone who's still in the form is added before going on" {
  tab = open_tab("/")
  tab.type("Name", "Ana")
  tab.click("That's everyone")
  expect tab.has_text(css(".problem"), "Give an age")
  tab.type("Age", "40")
  tab.click("That's everyone")
  expect tab.texts(css("h2")) == ["Ana"]
}

test "an infant is skipped, and a child isn't asked about work" {
  tab = start_with([("Cy", 1), ("Bo", 2)])
  expect tab.texts(css(".question h3"))
    == ["Which language did Bo first learn?", "Which languages does Bo speak at home?"]
  expect tab.texts(css(".step:disabled small")) == ["Infant, skipped"]
}

test "a person is complete once each question has an answer" {
  tab = start_with([("Ana", 70)])
  write(tab, "First learned", "Welsh")
  write(tab, "Spoken at home", "Welsh")
  expect tab.texts(css("[aria-current] small")) == ["1 to answer"]
  tab.click("Ana hasn't worked in the past year")
  expect tab.texts(css("[aria-current] small")) == ["Complete"]
}

test "a person who's removed in another tab leaves nothing behind in this one" {
  tab = start_with([("Ana", 40), ("Bo", 41)])
  tab.type("First learned", "Welsh")
  other = open_tab("/")
  other.click("Remove Ana")
  other.click("Remove")
  expect tab.is_visible("Who lives here?")
  open_step(tab, "Bo")
  open_step(other, "Bo")
  write(tab, "First learned", "Urdu")
  write(other, "First learned", "Greek")
  expect tab.texts(css(".written")) == ["Urdu", "Greek"]
  expect tab.stored(:local, key_of(tab, 1)) is some(text) and not text.contains("Welsh")
}

test "a name that's been given can be used again with one press, and isn't asked about twice" {
  tab = start_with([("Ana", 40), ("Bo", 9)])
  write(tab, "First learned", "cymraeg, Welsh, Chinese")
  expect tab.texts(css(".on-home .reuse button")) == ["cymraeg"]
  choose(tab, "Wu")
  tab.click("Next: Bo")
  expect tab.texts(css(".on-first .reuse button")) == ["cymraeg", "Chinese (Wu)"]
  tab.click(css(".on-first .reuse button", text: "Chinese (Wu)"))
  expect tab.texts(css(".written")) == ["Chinese"] and tab.texts(css(".coded")) == ["2.1.5 Wu"]
  expect tab.texts(css(".on-first .reuse button")) == ["cymraeg"]
}

test "a double click removes one answer, and not the one below it too" {
  set_time_limit(120s)

  tab = start_with([("Ana", 9)])
  for words in ["Welsh", "Greek"] { write(tab, "First learned", words) }

  clicked = tab.bounding_box("Remove Welsh from First learned")
  tab.double_click("Remove Welsh from First learned")
  expect tab.texts(css(".written")) == ["Greek"]
  expect tab.bounding_box("Remove Greek from First learned").overlaps(clicked)
}

test "the browser asks before an answer that's typed but not added is lost" {
  tab = start_with([("Ana", 40)])
  tab.type("First learned", "Welsh")
  tab.reload()
  expect tab.browser_messages() == ["Leave site?"]
}

test "a name that's offered again shows the reply that comes with it" {
  tab = start_with([("Ana", 9), ("Bo", 9)])
  write(tab, "First learned", "Chinese")
  tab.click("None of these")
  write(tab, "Spoken at home", "Chinese")
  tab.click("I'm not sure")
  tab.click("Next: Bo")
  expect tab.texts(css(".on-first .reuse button"))
    == ["Chinese (none of these)", "Chinese (not sure)"]
  tab.click(css(".on-first .reuse button", text: "Chinese (not sure)"))
  expect tab.texts(css(".written")) == ["Chinese"] and tab.count(css(".follow-up")) == 0
  expect tab.texts(css(".coded")) == ["2.1 Chinese languages"]
}

// Besides the model's samples, these have replies that the classification has since overtaken.
const overtaken: List<(Text, SavedReply?)> = [
  ("Hindustani", some(:means("Urdu"))),
  ("Welsh", some(:means("Gan"))),
  ("Welsh", some(:none_of(["Manx"]))),
  ("Welsh", some(:unsure)),
  ("Wakhi", some(:none_of(["Welsh"]))),
  ("Kurdish", none),
]

test "whatever reply a name has, its button says just what the copy is then recorded with" {
  var known = standard
  for id in ["Urdu", "Sorani"] { known.remove(id) }

  tab = start_with([("Ana", 9), ("Bo", 9)])
  tab.store(:local, "classification", json.encode(known))
  open_step(tab, "Bo")
  settled = Sample.all.filter(it => it.status != "asking")
  for (words, reply) in settled.map(it => (Text(it.words), it.reply())) + overtaken {
    var home = household_of([Person { age: 9 }, Person { name: "Bo", age: 9 }])
    home.write_with_note(1, :first, words, Note { reply })
    tab.store(:local, key_of(tab, 1), json.encode(home))
    shown = tab.texts(css(".on-first .reuse button"))
    tab.click(css(".on-first .reuse button"))
    said = match tab.texts(css(".reading small"))[0] {
      "clarified" => " ({tab.texts(css(".coded"))[0].cut(' ').1 else ""})"
      "not what we suggested" => " (none of these)"
      "group only" | "near spelling · not sure" if reply is not none => " (not sure)"
      else => ""
    }

    expect shown == [words + said] and tab.count(css(".follow-up")) == 0
  }
}
