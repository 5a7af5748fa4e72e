import ./classification { Classification }
import ./fixtures { Person, household_of }
import ./mentions { in_household }
import ./notes { Note }

// Gives the outcome of a name whose choice was saved with no offer.
fn older_choice(name: Text, chosen: Text, known: Classification) -> Text {
  var home = household_of([Person { first: [name] }])
  home.apply(:note(2, name, Note { reply: :means(chosen) }))
  in_household(home, Lexicon(known))[0].reading.coding.outcome.name
}

test "an older choice is taken to have passed over the name's standard meaning, and no other" {
  var known = standard
  for id in ["Urdu", "Sorani", "Portuguese", "Sylheti"] { known.remove(id) }

  expect older_choice("Hindustani", "Urdu", known) == "rejected"
  expect older_choice("Kurdish", "Sorani", known) == "rejected"

  known.set_names("Bengali", :dialect, ["Sylheti"])
  expect older_choice("Sylhetti", "Sylheti", known) == "asking"
  known.add("again", "Portuguese", [1, 2])
  expect older_choice("Portugese", "Portuguese", known) == "asking"
  known.set_names("again", :other, ["Portugese"])
  expect older_choice("Portugese", "Portuguese", known) == "identified"
}

test "an older choice isn't taken to have passed over a meaning that only its list gives the name" {
  var known = standard
  known.remove("Sorani")
  known.rename("Kurmanji", "Northern Kurdish")
  known.move("Kurmanji", [1])
  var home = household_of([Person { first: ["Kurdish, Northern"] }])
  home.apply(:note(2, "Kurdish", Note { reply: :means("Sorani") }))
  coded = in_household(home, Lexicon(known))[0].reading.coding
  expect coded.outcome == :asking and coded.code == some([1]) and coded.offer() == ["Kurmanji"]
}
