// What's kept in the browser, and what follows from it.
import storage
import ./checks { Check }
import ./codebook
import ./example
import ./household { Change, Household, Note, Question, Resident }
import ./lexicon { Lexicon }
import ./mentions { Mention }

live household_slot = storage.slot("household", Household())

pub live home = @household_slot.value
pub live names = Lexicon(codebook.standard)
pub live mentioned = mentions.in_household(@home, @names)

pub live open_checks = Map.of(@home.residents, resident => {
  (resident.id, checks.for_resident(resident, @home, @mentioned))
})

pub live open_count = @open_checks.values().sum(open => open.size)

pub fn apply(change: Change) { @household_slot.change(it => it.apply(change)) }

pub fn checks_for(resident: Resident) -> List<Check> { @open_checks.get(resident.id) else [] }

pub fn note(mention: Mention, added: Note) {
  apply(:note(mention.answer.id, mention.reading.name, added))
}

// Gives a name that's already been written as another answer, along with what it was said to mean.
pub fn write_again(mention: Mention, resident: Int, question: Question) {
  @household_slot.change(
    it => it.write_with_reply(resident, question, mention.reading.name, mention.note.reply)
  )
}

// Another tab may have begun a real household, and the example mustn't replace it.
pub fn fill_in_example() {
  @household_slot.change(it => if it.residents.is_empty() { example.fill_in(edit it) })
}
