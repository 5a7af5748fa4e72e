import json
import test_tabs { open_blank_tab }
import ./classification { Classification }
import ./fixtures { Person, household_of, older_household_text }
import ./mentions { in_household }
import ./notes { Note }
import ./page_steps { first_learned }
import ./splits { names_of }

// Gives the outcome of a name whose choice was saved with no offer.
fn older_choice(name: Text, chosen: Text, known: Classification) -> Text {
  var home = household_of([Person { first: [name] }])
  home.apply(:note(2, name, Note { reply: :means(chosen) }))
  in_household(home, Lexicon(known))[0].reading.coding.outcome.name
}

test "an older choice is taken to have passed over the name's standard meaning, and no other" {
  var known = standard
  for id in ["Urdu", "Sorani", "Portuguese", "Sylheti"] { known.remove(id) }

  expect older_choice("Hindustani", "Urdu", known) == "rejected"
  expect older_choice("Kurdish", "Sorani", known) == "rejected"

  known.set_names("Bengali", :dialect, ["Sylheti"])
  expect older_choice("Sylhetti", "Sylheti", known) == "asking"
  known.add("again", "Portuguese", [1, 2])
  expect older_choice("Portugese", "Portuguese", known) == "asking"
  known.set_names("again", :other, ["Portugese"])
  expect older_choice("Portugese", "Portuguese", known) == "identified"
}

test "an older choice has passed over the standard meaning even if the name is now a near spelling" {
  var known = standard
  known.remove("Urdu")
  known.set_names("Hindi", :other, ["Hindustanni"])
  expect older_choice("Hindustani", "Urdu", known) == "rejected"
}

test "an older choice isn't taken to have passed over a meaning that only its list gives the name" {
  var known = standard
  known.remove("Sorani")
  known.rename("Kurmanji", "Northern Kurdish")
  known.move("Kurmanji", [1])
  var home = household_of([Person { first: ["Kurdish, Northern"] }])
  home.apply(:note(2, "Kurdish", Note { reply: :means("Sorani") }))
  coded = in_household(home, Lexicon(known))[0].reading.coding
  expect coded.outcome == :asking and coded.code == some([1]) and coded.offer() == ["Kurmanji"]
}

// Gives an answer's names, where Dari has some more names. Its replies were saved with no split.
fn older_split(words: Text, replied: [Text], more_names: [Text] = []) -> List<Text> {
  var known = standard
  known.set_names("Dari", :other, more_names) catch _ { panic("each has letters") }
  notes = Map.of(replied, name => (name, Note { reply: :unsure }))
  names_of(Lexicon(known), Answer { id: 2, resident: 1, question: :first, words, notes })
}

test "an older reply gets its name back, if an edit has joined or split that" {
  expect older_split("Wakhi and Zhuang", ["Wakhi"]) == ["Wakhi", "Zhuang"]
  expect older_split("Farsi/Dari", ["Farsi"], more_names: ["Farsi/Dari"]) == ["Farsi", "Dari"]
  expect older_split(" Hindi/Urdu ", [" Hindi/Urdu "]) == [" Hindi/Urdu "]
  expect older_split("Hindi/Urdu, Farsi, Hindi/Urdu and Welsh", ["Hindi/Urdu", "Farsi"])
    == ["Hindi/Urdu", "Farsi", "Hindi/Urdu", "Welsh"]
}

test "an older reply doesn't split a longer name, while its own name is there" {
  expect older_split("Farsi, Farsi/Dari", ["Farsi"], more_names: ["Farsi/Dari"])
    == ["Farsi", "Farsi/Dari"]
}

test "of older replies about the same words, the one whose name is read today stands" {
  both: List<Text> = ["Farsi", "Farsi/Dari"]
  replied = each(both, both.reversed())
  expect older_split("Farsi/Dari", replied) == ["Farsi", "Dari"]
  expect older_split("Farsi/Dari", replied, more_names: ["Farsi/Dari"]) == ["Farsi/Dari"]
}

test "a reply about words that aren't there changes nothing" {
  expect older_split("Wakhi and Zhuang", [each("Zhu", "", ",")]) == ["Wakhi and Zhuang"]
}

// The page saved these before replies had their split and their offer.
const older_answers: List<Text> = [
  `"words":"Chinese and Zhuang","notes":{"Chinese":{"reply":{"means":"Cantonese"}}}`,
  `"words":"Hindi/Urdu","notes":{"Hindi/Urdu":{"reply":{"means":"Hindi"}}}`,
  `"words":"Hindustani","notes":{"Hindustani":{"reply":{"means":"Urdu"}}}`,
  `"words":"Portugese","notes":{"Portugese":{"reply":{"means":"Portuguese"}}}`,
]

test "an older trial opens with its replies mended, after edits that had lost or misread them"
    with test_tabs {
  var edited = standard
  edited.rename("Chinese languages", "Sinitic languages")
  for id in ["Urdu", "Portuguese"] { edited.remove(id) }

  edited.add("again", "Portuguese", [1, 2])
  tab = open_blank_tab()
  tab.store(:local, "classification", json.encode(edited))
  tab.store(:local, "household/1/a", older_household_text(9, :first, older_answers))
  tab.store(:local, "open household", "a")
  tab.visit("/")
  expect first_learned(tab, "Ana") == [
    "2.1.2 Cantonese: clarified",
    "Not coded: not on our list",
    "1.5.1 Hindi: clarified",
    "Not coded: not what we suggested",
    "Not coded: near spelling · not yet clarified",
  ]
}
