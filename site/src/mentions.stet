// Reads each name in a household's answers, in its list and with its own note.
import ./household { Answer, Household }
import ./lexicon { Lexicon }
import ./notes { Note }
import ./older_replies
import ./readings { Reading, read_in_list }
import ./splits { names_of }

// A name in someone's answer.
pub data Mention { answer: Answer, reading: Reading, note: Note }

// A name that's written twice in a list has one reply, so both are read from the first one's place.
fn items_after(items: [Text], name: Str) -> List<Text> {
  at = items.find(name) else return []
  items[at + 1..]
}

// The items that follow a name in its answer, or in the list that the answer was copied from.
pub fn later_items(lexicon: Lexicon, answer: Answer, name: Str) -> List<Text> {
  items_after(names_of(lexicon, answer), name) + answer.followed_by
}

// Every name is read by today's rule. Only an older choice may then be mended.
pub fn read_with_note(lexicon: Lexicon, name: Str, later: [Text], note: Note) -> Reading {
  claim if not note.is_older_choice() {
    result == read_in_list(lexicon, name, later, note.whole_reply())
  }

  reading = read_in_list(lexicon, name, later, note.whole_reply())
  if note.is_older_choice() and note.reply is some(:means(chosen)) {
    return older_replies.mended_reading(lexicon, reading, chosen)
  }

  reading
}

// An answer is left out if its question is no longer asked, as when an age has been corrected.
pub fn in_household(home: Household, lexicon: Lexicon) -> List<Mention> {
  claim every mention in result {
    any answer in home.answers { identical(mention.answer, answer) }
  }

  // An answer that's wanted is never lost, however it's split.
  claim every answer in home.answers {
    if is_wanted(home, answer) { result.any(mention => identical(mention.answer, answer)) }
  }

  // Each name in such an answer is read in its list, with its own reply, and there's nothing else.
  claim every answer in home.answers {
    if is_wanted(home, answer) {
      every name in names_of(lexicon, answer) {
        any mention in result {
          identical(mention.answer, answer) and mention.reading.name == name
        }
      }
    }
  }

  claim every mention in result {
    is_wanted(home, mention.answer) and is_read_from_answer(mention, lexicon)
  }

  var found = List<Mention>()
  for answer in home.answers {
    if not is_wanted(home, answer) { continue }
    found += in_answer(answer, lexicon)
  }

  found
}

// `returns` says that these calls don't run out of memory, which a proof that uses this needs.
spec fn is_read_from_answer(mention: Mention, lexicon: Lexicon) -> Bool {
  (answer, name, note) = (mention.answer, mention.reading.name, mention.note)
  names_of(lexicon, answer) returns _
    and later_items(lexicon, answer, name) returns _
    and read_with_note(lexicon, name, later_items(lexicon, answer, name), note) returns _
    and names_of(lexicon, answer).has(name)
    and note == (answer.notes.get(name) else Note {})
    and mention.reading == read_with_note(lexicon, name, later_items(lexicon, answer, name), note)
}

// Whether an answer's resident is asked its question. An infant is asked none.
fn is_wanted(home: Household, answer: Answer) -> Bool {
  claim result
    == (home.resident(answer.resident) is some(person)
      and person.age >= if answer.question == :work { 15 } else { 2 })

  home.resident(answer.resident) is some(resident) and resident.is_asked(answer.question)
}

fn in_answer(answer: Answer, lexicon: Lexicon) -> List<Mention> {
  claim not result.is_empty() and every mention in result { identical(mention.answer, answer) }
  claim every mention in result { is_read_from_answer(mention, lexicon) }
  claim result.map(mention => mention.reading.name) == names_of(lexicon, answer)

  items = names_of(lexicon, answer)
  var found = List<Mention>()
  for name in items {
    invariant every mention in found { is_read_from_answer(mention, lexicon) }

    // Reading a name may take a pass over its list, so a repeat isn't read again.
    if found.first_where(it => it.reading.name == name) is some(earlier) {
      found.push(earlier)
      continue
    }

    note = answer.notes.get(name) else Note {}
    later = items_after(items, name) + copy answer.followed_by
    reading = read_with_note(lexicon, name, later, note)
    found.push(Mention { answer, reading, note })
  }

  found
}

// Says how some words would be read, if they were given as an answer.
pub fn read_words(lexicon: Lexicon, words: Str) -> List<Reading> {
  draft = Answer { id: 0, resident: 0, question: :first, words }
  in_answer(draft, lexicon).map(mention => mention.reading)
}

pub fn of_resident(all: [Mention], resident: Int) -> List<Mention> {
  all.filter(mention => mention.answer.resident == resident)
}
