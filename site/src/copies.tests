import ./codebook { standard }
import ./fixtures { Person, household_of, list_samples, standard_lexicon }
import ./mentions { in_household }
import ./notes { SavedReply }
import ./replies { add_note }

test "a copy of a name, or of a copy, is coded as the name is in its list" (picks: List<u8>) {
  items = picks.first_items(4).map(pick => list_samples[Int(pick) % list_samples.size])
  var home = household_of([Person { first: [(["Irish"] + items).join(", ")] }])
  note = Note {
    reply: each(none, some(SavedReply.unsure), some(SavedReply.means("Irish Sign Language"))),
  }

  home.apply(:note(2, "Irish", note))
  for original in in_household(home, standard_lexicon) {
    var copied = copy home, latest = original
    for question in [Question.home, Question.work] {
      write_again(edit copied, standard_lexicon, latest, 1, question)
      latest = in_household(copied, standard_lexicon).last() else panic("there's a copy")
      expect latest.answer.question == question and latest.reading == original.reading
    }
  }
}

test "a copy of a choice has passed over the same languages" {
  var known = standard
  known.set_names("Welsh", :other, ["Cambrian"])
  known.set_names("Manx", :other, ["Cambrian"])
  var home = household_of([Person { first: ["Cambrian"] }])
  asked = in_household(home, Lexicon(known))[0]
  add_note(edit home, Lexicon(known), asked, Note.of(asked.reading.coding.choice("Manx")))
  write_again(edit home, Lexicon(known), in_household(home, Lexicon(known))[0], 1, :home)
  known.remove("Manx")
  expect in_household(home, Lexicon(known)).map(it => it.reading.coding.outcome)
    == [:rejected, :rejected]
}
