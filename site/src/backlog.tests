import ./fixtures { Person, household_of, standard_lexicon, three_households, trial_of }
import ./household { Household }
import ./notes { Note }

fn lines(homes: [Household]) -> List<Text> {
  uncoded_names(trial_of(homes).coded(standard_lexicon))
    .map(it => "{it.first.reading.name} {it.people}")
}

// This person gives the same answer to two questions.
fn child(words: Text) -> Person { Person { age: 9, first: [words], home: [words] } }

test "the most people come first, in their first wording, and ties go by first appearance" {
  homes = [
    household_of([child("Zaza"), child("wakhi, WAKHI")]),
    household_of([child("Burushaski"), child("Wakhi"), child("Wakhi!"), child("Aari")]),
  ]
  expect lines(homes) == ["wakhi 3", "Zaza 1", "Burushaski 1", "Aari 1"]
}

test "someone who has given a name a code isn't counted, nor is an answer that's skipped" {
  var homes = [household_of([child("Sorbian")]), three_households()[2]]
  homes[1].apply(:note(2, "Sorbian", Note { reply: :means("Serbian") }))
  homes[0].apply(:write(1, :work, "Pinghua"))
  expect lines(homes) == ["Sorbian 1", "pinghua 1"]
}
