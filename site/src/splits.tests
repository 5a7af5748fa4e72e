import ./codebook { standard }
import ./fixtures { standard_lexicon }
import ./notes { Note }

test "a name that has a reply keeps its place, and the rest of its list is read afresh" {
  var known = standard
  known.set_names("Dari", :other, ["Farsi/Dari"])
  notes = Map.of(["Hindi/Urdu"], name => (Text(name), Note.of(:unsure)))
  split: List<Text> = ["Farsi", "Dari", "Hindi/Urdu", "Welsh"]
  words: Text = "Farsi/Dari, Hindi/Urdu and Welsh"
  answer = Answer { id: 2, resident: 1, question: :first, words, notes, split }
  expect names_of(Lexicon(known), answer) == ["Farsi/Dari", "Hindi/Urdu", "Welsh"]
}

test "a confirmation isn't a reply, and doesn't hold a list apart" {
  notes = Map.of(["Wakhi"], name => (Text(name), Note { is_confirmed: true }))
  split: List<Text> = ["Wakhi", "Zhuang"]
  answer = Answer { id: 2, resident: 1, question: :home, words: "Wakhi/Zhuang", notes, split }
  expect names_of(standard_lexicon, answer) == ["Wakhi/Zhuang"]
}

test "an answer has names whatever split and notes are saved with it" (answer: Answer) {
  expect not names_of(standard_lexicon, answer).is_empty()
}
