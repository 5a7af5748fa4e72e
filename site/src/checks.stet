// Works out what's still to be asked before a household's questionnaire is complete.
import ./codes { Code }
import ./household { Household, Question, Resident }
import ./mentions { Mention, Reading }

pub type Check = unanswered(Question) | follow_up(Mention) | unshared(Mention)

pub fn Check.question(self) -> Question {
  match self {
    :unanswered(question) => question
    :follow_up(mention) | :unshared(mention) => mention.answer.question
  }
}

pub fn for_resident(resident: Resident, home: Household, all: [Mention]) -> List<Check> {
  claim if resident.is_infant() { result.is_empty() }

  var open = List<Check>()
  for question in Question.all {
    if not resident.is_asked(question) { continue }
    if not home.has_answered(resident, question) { open.push(:unanswered(question)) }
    for position, mention in all {
      if mention.answer.resident != resident.id or mention.answer.question != question { continue }
      if for_mention(home, all, position) is some(check) { open.push(check) }
    }
  }

  open
}

// A name gets one question at a time, and two names for a language get one query between them.
pub fn for_mention(home: Household, all: [Mention], position: Int) -> Check? {
  mention = all[position]
  if mention.reading.coding.outcome == :asking { return :follow_up(mention) }
  if mentions.repeated(all, position) is not none or is_confirmed(mention, all) { return none }
  if is_unshared(mention, home, all) { :unshared(mention) } else { none }
}

// A confirmation holds for all of that person's names for the language.
pub fn is_confirmed(mention: Mention, all: [Mention]) -> Bool {
  all.any(other => {
    other.note.is_confirmed
      and other.answer.resident == mention.answer.resident
      and other.reading.subject() == mention.reading.subject()
  })
}

// This isn't known until everyone else has answered. Someone who lives alone, or only with infants,
// has nobody to share a language with, so theirs is never unusual.
pub fn is_unshared(mention: Mention, home: Household, all: [Mention]) -> Bool {
  claim if result { mention.answer.question == :home }

  // A language is never queried while another resident is put down as speaking it at home.
  claim if all.any(other => also_speaks(other, mention)) { not result }

  speaker = mention.answer.resident
  others = home.residents.filter(other => other.id != speaker and other.is_asked(:home))
  if mention.answer.question != :home or others.is_empty() { return false }
  if not others.all(other => home.has_answered(other, :home)) { return false }

  not all.any(other => {
    other.answer.resident != speaker
      and other.answer.question == :home
      and could_be_same(mention.reading, other.reading)
  })
}

spec fn also_speaks(other: Mention, mention: Mention) -> Bool {
  (theirs, ours) = (other.reading.coding, mention.reading.coding)
  is_same = theirs.is_language()
    and ours.is_language()
    and ours.code is not none
    and theirs.code == ours.code
  is_same and other.answer.resident != mention.answer.resident and other.answer.question == :home
}

// One person's "Chinese" may be another's "Cantonese", until it's clarified.
fn could_be_same(a: Reading, b: Reading) -> Bool {
  possible = possible_languages(b)
  a.subject() == b.subject() or possible_languages(a).any(code => possible.has(code))
}

fn possible_languages(reading: Reading) -> List<Code> {
  code = reading.coding.code else return []
  if reading.coding.is_language() {
    [code]
  } else {
    reading.coding.meanings.map(entry => entry.code)
  }
}
