// What's kept in the browser, and what follows from it.
import uuid
import ./checks { Check }
import ./classification { NameKind }
import ./codes { Code }
import ./copies
import ./example
import ./household { Change, Question, Resident }
import ./lexicon { Lexicon }
import ./mentions { Mention }
import ./notes { Note }
import ./replies
import ./shelf

pub live home = shelf.home
pub live known = shelf.known
pub live lexicon = Lexicon(@known)
pub live mentioned = mentions.in_household(@home, @lexicon)

// This is only worked out for the sections that read it, so answering doesn't wait for it.
pub live all_homes = shelf.kept.coded(@lexicon)

pub live open_checks = Map.of(@home.residents, resident => {
  (resident.id, checks.for_resident(resident, @home, @mentioned))
})

pub live open_count = @open_checks.values().sum(open => open.size)

pub fn apply(change: Change) { shelf.change(it => it.apply(change)) }

pub fn checks_for(resident: Resident) -> List<Check> { @open_checks.get(resident.id) else [] }

pub fn note(mention: Mention, added: Note) {
  shelf.change(it => replies.add_note(edit it, @lexicon, mention, added))
}

pub fn write_again(mention: Mention, resident: Int, question: Question) {
  shelf.change(it => copies.write_again(edit it, @lexicon, mention, resident, question))
}

// Another tab may have begun a real household, and the example mustn't replace it.
pub fn fill_in_example() {
  shelf.change(it => if it.residents.is_empty() { example.fill_in(edit it) })
}

// Returns the new entry's id.
pub fn add_entry(label: Str, group: [Int], is_group: Bool) -> Text {
  id = "{uuid.v4(Random.bytes(16))}"
  shelf.change_classification(it => it.add(id, label, group, is_group: is_group))
  id
}

// A label or a group that is none stays as it is.
pub fn revise_entry(id: Str, label: Text?, group: Code?) {
  shelf.change_classification(it => {
    if label is some(new_label) { it.rename(id, new_label) }
    if group is some(new_group) { it.move(id, new_group) }
  })
}

pub fn set_names(id: Str, kind: NameKind, given: [Text]) {
  shelf.change_classification(it => it.set_names(id, kind, given))
}

pub fn remove_entry(id: Str) { shelf.change_classification(it => it.remove(id)) }
