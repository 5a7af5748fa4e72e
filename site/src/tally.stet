// Counts the languages among some mentions, so that two names for the same one count once.
import ./codes { Code }
import ./mentions { Mention }
import ./readings { are_uncoded_twins }

// Leaves out each mention that's the same as one that it has kept.
pub fn distinct(all: [Mention]) -> List<Mention> {
  claim every mention in result { all.has(mention) }
  claim every mention in all {
    result.any(other => other.reading.is_same_as(mention.reading))
  }

  claim every later in 0..result.size {
    every earlier in 0..later {
      not result[earlier].reading.is_same_as(result[later].reading)
    }
  }

  claim every later in 0..result.size {
    every earlier in 0..later {
      not are_uncoded_twins(result[earlier].reading, result[later].reading)
    }
  }

  var kept = List<Mention>()
  for mention in all {
    if not kept.any(other => other.reading.is_same_as(mention.reading)) { kept.push(mention) }
  }

  kept
}

// Returns the codes of the languages that these mentions name. A name that's still ambiguous or
// unknown isn't counted, since it may be another name for a language that is.
pub fn languages(all: [Mention]) -> List<Code> {
  claim every later in 0..result.size {
    every earlier in 0..later { result[earlier] != result[later] }
  }

  claim every code: Code {
    result.has(code) == all.any(mention => mention.reading.is_coded_as(code))
  }

  var found = List<Code>()
  for mention in all {
    coded = mention.reading.coding
    if coded.is_language() and coded.code is some(code) and not found.has(code) { found.push(code) }
  }

  found
}

// Counts the different names that haven't been tied to one language.
pub fn count_unidentified(all: [Mention]) -> Int {
  claim (result == 0) == every mention in all { mention.reading.coding.is_language() }

  distinct(all).count(mention => not mention.reading.coding.is_language())
}

// Returns an earlier name for the same thing, given for the same person and question.
pub fn repeated(all: [Mention], position: Int) -> Mention? {
  require 0 <= position < all.size
  claim (result is not none)
    == any earlier in 0..position { says_the_same(all[earlier], all[position]) }

  mention = all[position]
  all[..position].first_where(other => {
    other.answer.resident == mention.answer.resident
      and other.answer.question == mention.answer.question
      and other.reading.is_same_as(mention.reading)
  })
}

pub spec fn says_the_same(a: Mention, b: Mention) -> Bool {
  (a.answer.resident, a.answer.question) == (b.answer.resident, b.answer.question)
    and a.reading.is_same_as(b.reading)
}
