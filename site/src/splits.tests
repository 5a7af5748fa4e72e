import ./codebook { standard }
import ./fixtures { standard_lexicon }
import ./notes { Note }

// Gives an answer's names, where Dari has some more names. Its replies were saved with no split.
fn older(words: Text, replied: [Text], more_names: [Text] = []) -> List<Text> {
  var known = standard
  known.set_names("Dari", :other, more_names) catch _ { panic("each has letters") }
  notes = Map.of(replied, name => (name, Note { reply: :unsure }))
  names_of(Lexicon(known), Answer { id: 2, resident: 1, question: :first, words, notes })
}

test "an older reply gets its name back, if an edit has joined or split that" {
  expect older("Wakhi and Zhuang", ["Wakhi"]) == ["Wakhi", "Zhuang"]
  expect older("Farsi/Dari", ["Farsi"], more_names: ["Farsi/Dari"]) == ["Farsi", "Dari"]
  expect older(" Hindi/Urdu ", [" Hindi/Urdu "]) == [" Hindi/Urdu "]
  expect older("Hindi/Urdu, Farsi, Hindi/Urdu and Welsh", ["Hindi/Urdu", "Farsi"])
    == ["Hindi/Urdu", "Farsi", "Hindi/Urdu", "Welsh"]
}

test "an older reply doesn't split a longer name, while its own name is there" {
  expect older("Farsi, Farsi/Dari", ["Farsi"], more_names: ["Farsi/Dari"])
    == ["Farsi", "Farsi/Dari"]
}

test "of older replies about the same words, the one whose name is read today stands" {
  both: List<Text> = ["Farsi", "Farsi/Dari"]
  replied = each(both, both.reversed())
  expect older("Farsi/Dari", replied) == ["Farsi", "Dari"]
  expect older("Farsi/Dari", replied, more_names: ["Farsi/Dari"]) == ["Farsi/Dari"]
}

test "a reply about words that aren't there changes nothing" {
  expect older("Wakhi and Zhuang", [each("Zhu", "", ",")]) == ["Wakhi and Zhuang"]
}

test "a confirmation isn't a reply, and doesn't hold a list apart" {
  notes = Map.of(["Wakhi"], name => (Text(name), Note { is_confirmed: true }))
  split: List<Text> = ["Wakhi", "Zhuang"]
  answer = Answer { id: 2, resident: 1, question: :home, words: "Wakhi/Zhuang", notes, split }
  expect names_of(standard_lexicon, answer) == ["Wakhi/Zhuang"]
}

test "an answer has names whatever split and notes are saved with it" (answer: Answer) {
  expect not names_of(standard_lexicon, answer).is_empty()
}
