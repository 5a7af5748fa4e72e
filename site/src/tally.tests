import ./codebook { standard }
import ./fixtures { Person, household_of, standard_lexicon }
import ./household { Household }
import ./lexicon { Lexicon }
import ./mentions { in_household }
import ./notes { Note }

// Gives the number of languages, and the number of names that aren't identified.
fn counts(home: Household) -> (Int, Int) {
  all = in_household(home, standard_lexicon)
  (languages(all).size, count_unidentified(all))
}

test "two names for the same language count once" {
  var home =
    household_of([Person { first: ["Dutch", "Vlaams", "nederlands, Spanich", "Castellano"] }])
  expect counts(home) == (2, 1)
  home.apply(:note(4, "Spanich", Note { reply: :means("Spanish") }))
  expect counts(home) == (2, 0)
}

test "an ambiguous name isn't counted until it's known to be another language" {
  var home = household_of([Person { first: ["Chinese", "Mandarin"] }])
  expect counts(home) == (1, 1)
  home.apply(:note(2, "Chinese", Note { reply: :means("Mandarin") }))
  expect counts(home) == (1, 0)
  home.apply(:note(2, "Chinese", Note { reply: :means("Cantonese") }))
  expect counts(home) == (2, 0)
}

test "unidentified names are told apart by their meanings or their spelling" {
  expect counts(household_of([Person { first: ["Chinese", "中文"] }])) == (0, 1)

  // Both have the code 1.
  expect counts(household_of([Person { first: ["Swiss", "Scottish"] }])) == (0, 2)
  expect counts(household_of([Person { first: ["Burushaski", "burushaski ", "Wakhi"] }])) == (0, 2)
  expect counts(household_of([Person { first: ["Sgaw Karen", "Karen (Sgaw)"] }])) == (0, 1)
  expect counts(household_of([Person { first: ["?, !", "🤟 & 👋"] }])) == (0, 2)
}

test "a repeat is only within one person's answers to one question" {
  var home = household_of([Person { first: ["Dutch", "Welsh", "Flemish"] }])
  home.apply(:write(1, :home, "Dutch"))
  home.apply(:add_resident("Bo", 9))
  home.apply(:write(6, :first, "Dutch"))
  all = in_household(home, standard_lexicon)
  repeats = List.filled_by(all.size, at => repeated(all, at)?.reading.name else "")
  expect repeats == ["", "", "Dutch", "", ""]
}

test "a language that's alone in a group of the same name is still counted, once" {
  var known = standard
  known.add("family", "Basque languages", [], is_group: true)
  if each(false, true) { known.move("Basque", [12]) }
  all = in_household(household_of([Person { first: ["Basque", "Euskara"] }]), Lexicon(known))
  expect all.map(mention => mention.reading.label) == ["Basque", "Basque"]
  expect languages(all).size == 1 and count_unidentified(all) == 0
}
