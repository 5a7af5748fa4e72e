// Every change that a view can make to a household or to the classification. The shelf saves each.
import uuid
import ./classification { NameKind }
import ./codebook
import ./codes { Code }
import ./copies
import ./derived
import ./example
import ./household { Change, Question }
import ./mentions { Mention }
import ./notes { Note }
import ./replies
import ./shelf

pub fn apply(change: Change) { shelf.change_home(it => it.apply(change)) }

pub fn set_note(mention: Mention, added: Note) {
  shelf.change_home(it => replies.add_note(edit it, derived.lexicon, mention, added))
}

pub fn write_again(mention: Mention, resident: Int, question: Question) {
  shelf.change_home(it => copies.write_again(edit it, derived.lexicon, mention, resident, question))
}

// Another tab may have begun a real household, and the example mustn't replace it.
pub fn fill_in_example() {
  shelf.change_home(it => if it.residents.is_empty() { example.fill_in(edit it) })
}

pub fn set_left_out(id: Str, is_left_out: Bool) {
  shelf.change_trial(it => {
    var changed = it.find(id)?.home() else return
    changed.apply(:set_left_out(is_left_out))
    it.put(id, :kept(changed))
  })
}

pub fn remove_household(id: Str) {
  shelf.change_trial(it => it.put(id, :removed))

  // That may have made room for an earlier household's changes.
  shelf.try_again()
}

// Returns the new entry's id.
pub fn add_entry(label: Str, group: [Int], is_group: Bool) -> Text {
  id = "{uuid.v4(Random.bytes(16))}"
  shelf.change_classification(it => it.add(id, label, group, is_group: is_group))
  id
}

// A label or a group that is none stays as it is.
pub fn revise_entry(id: Str, label: Text?, group: Code?) {
  shelf.change_classification(it => {
    if label is some(new_label) { it.rename(id, new_label) }
    if group is some(new_group) { it.move(id, new_group) }
  })
}

pub fn set_names(id: Str, kind: NameKind, given: [Text]) {
  shelf.change_classification(it => it.set_names(id, kind, given))
}

pub fn remove_entry(id: Str) { shelf.change_classification(it => it.remove(id)) }

pub fn restore_standard() { shelf.replace_classification(codebook.standard) }
