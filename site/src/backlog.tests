import ./codebook { standard }
import ./fixtures { three_households, trial_of }
import ./household { Household }
import ./lexicon { Lexicon }

const names = Lexicon(standard)

fn lines(homes: [Household]) -> List<Text> {
  uncoded_names(trial_of(homes).coded(names)).map(it => "{it.first.reading.name} {it.people}")
}

// Each of its people is called Ana, and gives the same answer to two questions.
fn home_of(answers: [Text]) -> Household {
  var home = Household()
  for words in answers {
    id = home.next_id
    home.apply(:add_resident("Ana", 9))
    home.apply(:write(id, :first, words))
    home.apply(:write(id, :home, words))
  }

  home
}

test "the most people come first, in their first wording, and ties go by first appearance" {
  homes = [home_of(["Zaza", "wakhi, WAKHI"]), home_of(["Burushaski", "Wakhi", "Wakhi!", "Aari"])]
  expect lines(homes) == ["wakhi 3", "Zaza 1", "Burushaski 1", "Aari 1"]
}

test "someone who has given a name a code isn't counted, nor is an answer that's skipped" {
  var homes = [home_of(["Sorbian"]), three_households()[2]]
  homes[1].apply(:note(2, "Sorbian", household.Note { reply: :means("Serbian") }))
  homes[0].apply(:write(1, :work, "Pinghua"))
  expect lines(homes) == ["Sorbian 1", "pinghua 1"]
}
