// Works out what's still to be asked before a household's questionnaire is complete.
import ./codes { Code }
import ./household { Household, Question, Resident }
import ./mentions { Mention }
import ./readings { Reading }
import ./tally

pub type Check = unanswered(Question) | follow_up(Mention) | unshared(Mention)

pub fn Check.question(self) -> Question {
  match self {
    :unanswered(question) => question
    :follow_up(mention) | :unshared(mention) => mention.answer.question
  }
}

pub fn for_resident(resident: Resident, home: Household, all: [Mention]) -> List<Check> {
  claim if resident.is_infant() { result.is_empty() }

  // A resident is asked all that's open about their own answers, and nothing else.
  claim every question: Question {
    result.has(:unanswered(question))
      == (resident.is_asked(question) and not home.has_answered(resident, question))
  }

  claim every position, mention in all {
    if is_asked_of(resident, mention) and for_mention(home, all, position) is some(due) {
      any check in result { identical(check, due) }
    }
  }

  claim every check in result {
    check is :unanswered(_) or any position, mention in all {
      is_asked_of(resident, mention) and identical(for_mention(home, all, position), some(check))
    }
  }

  Question.all.flat_map(question => for_question(resident, question, home, all))
}

fn for_question(
  resident: Resident,
  question: Question,
  home: Household,
  all: [Mention],
) -> List<Check> {
  claim if not resident.is_asked(question) { result.is_empty() }
  claim every other: Question {
    result.has(:unanswered(other))
      == (other == question
        and resident.is_asked(question)
        and not home.has_answered(resident, question))
  }

  claim every position, mention in all {
    if is_asked_of(resident, mention)
        and mention.answer.question == question
        and for_mention(home, all, position) is some(due) {
      any check in result { identical(check, due) }
    }
  }

  claim every check in result {
    check is :unanswered(_) or any position, mention in all {
      is_asked_of(resident, mention) and identical(for_mention(home, all, position), some(check))
    }
  }

  if not resident.is_asked(question) { return [] }

  var open = List<Check>()
  if not home.has_answered(resident, question) { open.push(:unanswered(question)) }
  for position, mention in all {
    if mention.answer.resident != resident.id or mention.answer.question != question { continue }
    if for_mention(home, all, position) is some(check) { open.push(check) }
  }

  open
}

spec fn is_asked_of(resident: Resident, mention: Mention) -> Bool {
  mention.answer.resident == resident.id and resident.is_asked(mention.answer.question)
}

// A name gets one question at a time, and two names for a language get one query between them.
pub fn for_mention(home: Household, all: [Mention], position: Int) -> Check? {
  require 0 <= position < all.size
  spec own = all[position]
  spec is_first = every earlier in 0..position { not tally.says_the_same(all[earlier], own) }
  spec is_asking = own.reading.coding.outcome == :asking
  spec is_queried = is_first and is_unshared(own, home, all) and not is_confirmed(own, all)
  claim match result {
    some(:follow_up(about)) => identical(about, own) and is_asking
    some(:unshared(about)) => identical(about, own) and not is_asking and is_queried
    some(:unanswered(_)) => false
    none => not is_asking and not is_queried
  }

  mention = all[position]
  if mention.reading.coding.outcome == :asking { return :follow_up(mention) }
  if tally.repeated(all, position) is not none or is_confirmed(mention, all) { return none }
  if is_unshared(mention, home, all) { :unshared(mention) } else { none }
}

// A confirmation holds for all of that person's names for the language.
pub fn is_confirmed(mention: Mention, all: [Mention]) -> Bool {
  claim every language: Code {
    if mention.reading.is_coded_as(language) {
      result == any other in all {
        other.answer.resident == mention.answer.resident
          and other.reading.is_coded_as(language)
          and other.note.is_confirmed
      }
    }
  }

  all.any(other => {
    other.note.is_confirmed
      and other.answer.resident == mention.answer.resident
      and other.reading.is_same_as(mention.reading)
  })
}

// This isn't known until everyone else has answered. Someone who lives alone, or only with infants,
// has nobody to share a language with, so theirs is never unusual.
pub fn is_unshared(mention: Mention, home: Household, all: [Mention]) -> Bool {
  // A language is never queried while another resident is put down as speaking it at home.
  claim if all.any(other => also_speaks(other, mention)) { not result }

  // Nor is a name with no code, while another resident gives it there in any spelling that matches.
  claim every other in all {
    if is_housemates(other, mention)
        and readings.are_uncoded_twins(mention.reading, other.reading) {
      not result
    }
  }

  // Once the others have answered, it's queried unless one of their names could be that language.
  spec is_due = mention.answer.question == :home and is_ready(home, mention.answer.resident)
  claim if result { is_due }
  claim every language: Code {
    if is_due and mention.reading.is_coded_as(language) {
      result == every other in all {
        not (is_housemates(other, mention) and could_be(other.reading, language))
      }
    }
  }

  // A name that isn't identified is shared by the same name, or by any language that it could be.
  claim if is_due {
    result == every other in all {
      not (is_housemates(other, mention) and overlaps(mention.reading, other.reading))
    }
  }

  speaker = mention.answer.resident
  others = home.residents.filter(other => other.id != speaker and other.is_asked(:home))
  if mention.answer.question != :home or others.is_empty() { return false }
  if not others.all(other => home.has_answered(other, :home)) { return false }

  not all.any(other => {
    other.answer.resident != speaker
      and other.answer.question == :home
      and could_be_same(mention.reading, other.reading)
  })
}

// Whether the speaker lives with someone who isn't an infant, and all such people have answered.
spec fn is_ready(home: Household, speaker: Int) -> Bool {
  has_company = any other in home.residents { other.id != speaker and other.age >= 2 }
  has_company and every other in home.residents {
    other.id == speaker
      or other.age < 2
      or any answer in home.answers { answer.resident == other.id and answer.question == :home }
  }
}

spec fn is_housemates(other: Mention, mention: Mention) -> Bool {
  other.answer.resident != mention.answer.resident and other.answer.question == :home
}

spec fn could_be(reading: Reading, language: Code) -> Bool {
  coded = reading.coding
  if coded.outcome is :identified | :clarified { return coded.code == language }
  coded.outcome is :asking | :broad | :unsure
    and any entry in coded.meanings { entry.code == language }
}

spec fn overlaps(a: Reading, b: Reading) -> Bool {
  a.is_same_as(b) or any language: Code { could_be(a, language) and could_be(b, language) }
}

spec fn also_speaks(other: Mention, mention: Mention) -> Bool {
  (theirs, ours) = (other.reading.coding, mention.reading.coding)
  is_same = theirs.is_language()
    and ours.is_language()
    and ours.code is not none
    and theirs.code == ours.code
  is_same and is_housemates(other, mention)
}

// One person's "Chinese" may be another's "Cantonese", until it's clarified.
fn could_be_same(a: Reading, b: Reading) -> Bool {
  claim result == overlaps(a, b)

  possible = possible_languages(b)
  a.is_same_as(b) or possible_languages(a).any(code => possible.has(code))
}

fn possible_languages(reading: Reading) -> List<Code> {
  claim every language: Code { result.has(language) == could_be(reading, language) }

  coded = reading.coding
  match coded.outcome {
    :identified | :clarified => if coded.code is some(code) { [code] } else { [] }
    :asking | :broad | :unsure => coded.meanings.map(entry => entry.code)
    :rejected | :unlisted => []
  }
}
