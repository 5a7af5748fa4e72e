import ./fixtures { Person, household_of, standard_lexicon }
import ./household { Age }
import ./notes { Note, SavedReply }

fn speaker(age: Age, at_home: Text) -> Person { Person { age, home: [at_home] } }

fn first_persons_checks(home: Household) -> List<Check> {
  for_resident(home.residents[0], home, mentions.in_household(home, standard_lexicon))
}

fn queried(home: Household) -> List<Text> {
  first_persons_checks(home).filter_map(check => {
    if check is :unshared(mention) { some(mention.reading.name) } else { none }
  })
}

test "a home language is queried if nobody else has it, under any name" {
  expect queried(household_of([speaker(40, "Dutch, Welsh"), speaker(9, "Vlaams")])) == ["Welsh"]
  expect queried(household_of([speaker(40, "Dutch, Flemish"), speaker(9, "Welsh")])) == ["Dutch"]
  expect queried(household_of([speaker(40, "Sgaw Karen"), speaker(9, "Karen (Sgaw)")])).is_empty()
}

test "a near spelling that nobody shares is queried once its follow-up is closed" {
  var home = household_of([speaker(40, "Dutch, Wakhi, Shina"), speaker(9, "wakhi")])
  expect queried(home) == ["Dutch"]
  home.apply(:note(2, "Shina", Note {
    reply: each(SavedReply.unsure, SavedReply.none_of(["Shona"])),
  }))

  expect queried(home) == ["Dutch", "Shina"]
}

test "a name in a list is shared even if nothing in that list is known" {
  expect queried(household_of([speaker(40, "Wakhi"), speaker(9, "Burushaski, Wakhi")])).is_empty()
}

test "a language that someone else only learned first isn't shared" {
  var home = household_of([speaker(40, "Dutch"), speaker(9, "Welsh")])
  home.apply(:write(3, :first, "Dutch"))
  home.apply(:write(1, :work, "Greek"))
  expect queried(home) == ["Dutch"]
}

test "the query waits for everyone's answer, but not for an infant's" {
  expect queried(household_of([speaker(40, "Dutch"), speaker(9, "Welsh"), Person { age: 2 }]))
    .is_empty()
  expect queried(household_of([speaker(40, "Dutch"), speaker(9, "Welsh"), Person { age: 1 }]))
    == ["Dutch"]
  expect queried(household_of([speaker(40, "Dutch"), speaker(9, "Welsh"), speaker(1, "Dutch")]))
    == ["Dutch"]
}

test "someone with nobody to talk to isn't queried" {
  expect queried(household_of([speaker(40, "Dutch")])).is_empty()
  expect queried(household_of([speaker(40, "Dutch"), Person { age: 0 }])).is_empty()
}

test "an ambiguous name may be shared, until it's clarified" {
  expect queried(household_of([speaker(40, "Cantonese"), speaker(9, "Chinese")])).is_empty()
  expect queried(household_of([speaker(40, "Cantonese"), speaker(9, "Tonga")])) == ["Cantonese"]

  var home = household_of([speaker(40, "Chinese"), speaker(9, "Cantonese")])
  home.apply(:note(2, "Chinese", Note { reply: :means("Hakka") }))
  expect queried(home) == ["Chinese"]
}

test "a confirmed language isn't queried again" {
  var home = household_of([speaker(40, "Dutch, Flemish, Greek"), speaker(9, "Welsh")])
  home.apply(:note(2, each("Dutch", "Flemish"), Note { is_confirmed: true }))
  expect queried(home) == ["Greek"]
}

test "checks come in the order of the questions, with a follow-up before a query" {
  expect first_persons_checks(household_of([speaker(15, "Gaelic"), speaker(9, "Welsh")]))
    is [:unanswered(:first), :follow_up(_), :unanswered(:work)]
  expect first_persons_checks(household_of([speaker(14, "Welsh")])) == [:unanswered(:first)]
}

test "a near spelling could be any language that's offered, until they're turned down" {
  var home = household_of([speaker(40, "Serbian"), speaker(40, "Sorbian")])
  (reply, expected): (SavedReply?, List<Text>) = each(
    (none, []),
    (some(:unsure), []),
    (some(:means("Serbian")), []),
    (some(:none_of(["Serbian"])), ["Serbian", "Sorbian"]),
  )
  home.apply(:note(4, "Sorbian", Note { reply }))
  all = mentions.in_household(home, standard_lexicon)
  expect all.filter(it => is_unshared(it, home, all)).map(it => it.reading.name) == expected
}
