// Saves a reply, or a confirmation, about one name of an answer.
import ./household { Household }
import ./lexicon { Lexicon }
import ./mentions { Mention }
import ./notes { Note }
import ./splits { names_of }

// Saves what the respondent has added about a name, in place of anything that they said before.
pub fn add_note(edit home: Household, lexicon: Lexicon, mention: Mention, note: Note) {
  // A reply fixes its name's place in the answer, and any other name that had one stays fixed.
  claim every before in (old home).answers {
    every after in home.answers {
      if after.id == before.id and before.id == mention.answer.id {
        after.notes.get(mention.reading.name) == note
          and every name in names_of(lexicon, before) { after.keeps(name) == after.has_reply(name) }
      }
    }
  }

  answer = home.answers.first_where(it => it.id == mention.answer.id) else return
  home.apply(:set_split(answer.id, names_of(lexicon, answer)))
  home.apply(:note(mention.answer.id, mention.reading.name, note))
}
