// Gives a name that the household has already written as another answer, as "Named already" and
// "… does too" do.
import ./household { Household, Question }
import ./lexicon { Lexicon }
import ./mentions { Mention, later_items }
import ./notes { Note }
import ./readings
import ./splits { names_of }
import ./tally

// Returns what the household has already named, other than what this person has for this question.
// Their own wording comes first.
pub fn reusable(all: [Mention], resident: Int, question: Question) -> List<Mention> {
  own = mentions.of_resident(all, resident)
  given = own.filter(mention => mention.answer.question == question)
  tally.distinct(own + all).filter(mention => {
    mention.reading.coding.outcome != :asking
      and not given.any(other => other.reading.is_same_as(mention.reading))
  })
}

// The copy comes with all that the name's meaning rests on.
pub fn write_again(
  edit home: Household,
  lexicon: Lexicon,
  mention: Mention,
  resident: Int,
  question: Question,
) {
  // A listed name has the same later items in the copy, so it's just as ambiguous there.
  spec own = mention.reading.name
  claim if (old home).resident(resident) is not none {
    home.answers.last() is some(added)
      and added.words == own
      and added.notes.get(own) == Note { reply: mention.note.reply, offered: mention.note.offered }
      and (not readings.is_listed(lexicon, own)
        or (names_of(lexicon, added) == [own]
          and later_items(lexicon, added, own) == later_items(lexicon, mention.answer, own)))
  }

  name = mention.reading.name
  later = later_items(lexicon, mention.answer, name)
  note = Note { ..mention.note, is_confirmed: false }
  home.write_with_note(resident, question, name, note, followed_by: later)
}
