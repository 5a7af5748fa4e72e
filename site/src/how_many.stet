// Counts a trial's people by how many languages each has.
import fields
import ./codes { Code }
import ./counts
import ./household { Question, Resident }
import ./mentions { Mention }
import ./tally
import ./trial { CodedHome }

pub table Band  | label: Str {
  one           | "One"
  two           | "Two"
  three_or_more | "Three or more"
  not_known     | "Not known"
}

// Each figure is of people.
pub data Row { band: Band, first: Int, home: Int, work: Int, any_question: Int }

pub Row is fields.Fields

pub fn rows(all: [CodedHome]) -> List<Row> {
  spec included = all.filter(it => not it.home.is_left_out)

  claim result.map(row => row.band) == Band.all
  claim every row in result {
    row.first == people_in(row.band, [:first], included)
      and row.home == people_in(row.band, [:home], included)
      and row.work == people_in(row.band, [:work], included)
      and row.any_question == people_in(row.band, Question.all, included)
  }

  // Each column adds up to the people who belong in it.
  claim total(result.map(row => row.first)) == people_due([:first], included)
  claim total(result.map(row => row.home)) == people_due([:home], included)
  claim total(result.map(row => row.work)) == people_due([:work], included)
  claim total(result.map(row => row.any_question)) == people_due(Question.all, included)

  homes = counts.counted(all)
  first = column([:first], homes)
  home = column([:home], homes)
  work = column([:work], homes)
  any_question = column(Question.all, homes)
  Band.all.map(band => Row {
    band,
    first: first.count(it => it == band),
    home: home.count(it => it == band),
    work: work.count(it => it == band),
    any_question: any_question.count(it => it == band),
  })
}

proof fn bands_add_up(bands: [Band]) {
  claim bands.count(it => it == :one)
      + bands.count(it => it == :two)
      + bands.count(it => it == :three_or_more)
      + bands.count(it => it == :not_known)
    == bands.size

  if bands.size > 0 { bands_add_up(bands[1..]) }
}

spec fn people_in(band: Band, questions: [Question], homes: [CodedHome]) -> Int {
  homes.sum(it => it.home.residents.count(person => place(person, questions, it) == some(band)))
}

spec fn people_due(questions: [Question], homes: [CodedHome]) -> Int {
  homes.sum(it => it.home.residents.count(person => questions.any(asked => is_due(person, asked))))
}

spec fn total(figures: [Int]) -> Int { figures[0] + figures[1] + figures[2] + figures[3] }

spec fn is_due(person: Resident, question: Question) -> Bool {
  if question == :work { person.age >= 15 and not person.has_no_work } else { person.age >= 2 }
}

// Returns a band for each person who belongs in the column of these questions.
fn column(questions: [Question], homes: [CodedHome]) -> List<Band> {
  claim every band: Band {
    result.count(it => it == band) == people_in(band, questions, homes)
  }

  claim people_in(:one, questions, homes)
      + people_in(:two, questions, homes)
      + people_in(:three_or_more, questions, homes)
      + people_in(:not_known, questions, homes)
    == people_due(questions, homes)

  var found = List<Band>()
  for at, coded in homes {
    invariant every band: Band {
      found.count(it => it == band) == people_in(band, questions, homes[..at])
    }

    found += own_column(questions, coded)
  }

  prove found.size == people_due(questions, homes)
  proof bands_add_up(found)
  found
}

fn own_column(questions: [Question], coded: CodedHome) -> List<Band> {
  claim every band: Band {
    result.count(it => it == band)
      == coded.home.residents.count(person => place(person, questions, coded) == some(band))
  }

  claim result.size
    == coded.home.residents.count(person => questions.any(asked => is_due(person, asked)))

  var found = List<Band>()
  for person in coded.home.residents {
    if place(person, questions, coded) is some(band) { found.push(band) }
  }

  found
}

fn place(person: Resident, questions: [Question], coded: CodedHome) -> Band? {
  spec own = coded.mentioned.filter(it => {
    it.answer.resident == person.id
      and questions.has(it.answer.question)
      and is_due(person, it.answer.question)
  })

  spec is_whole = own.all(it => it.reading.coding.code is not none)
    and questions.all(it => not is_due(person, it) or coded.home.has_answered(person, it))

  claim (result is not none) == questions.any(it => is_due(person, it))
  claim if result is some(band) { band == band_of(choices_in(own), is_whole) }

  // A gap in someone's answers never passes for having just one or two languages.
  claim if result is some(:one | :two) { is_whole }

  // Two names for the same language never make anyone bilingual.
  claim every language: Code {
    if own.all(it => it.reading.is_coded_as(language)) { result is not some(:two | :three_or_more) }
  }

  due = questions.filter(it => person.is_asked(it) and not (it == :work and person.has_no_work))
  if due.is_empty() { return none }

  given =
    coded.mentioned.filter(it => it.answer.resident == person.id and due.has(it.answer.question))
  is_complete = due.all(it => coded.home.has_answered(person, it))
    and given.all(it => it.reading.coding.code is not none)
  prove identical(given, own) and is_complete == is_whole
  band_of(choices_in(given), is_complete)
}

// Returns the meanings of each different name that has a code.
fn choices_in(given: [Mention]) -> List<List<Code>> {
  // An identified language is there as itself, and a name for one adds nothing else.
  claim every language: Code {
    if given.any(it => it.reading.is_coded_as(language)) { result.has([language]) }
  }

  claim every language: Code {
    if given.all(it => it.reading.is_coded_as(language)) { result.all(it => it == [language]) }
  }

  named = tally.distinct(given.filter(it => it.reading.coding.code is not none))
  named.map(it => meanings(it, named))
}

// The languages that one of a person's coded names could mean. A group's code stands for a language
// of that group that isn't listed.
fn meanings(mention: Mention, named: [Mention]) -> List<Code> {
  coded = mention.reading.coding
  code = coded.code else return []
  if coded.is_language() { return [code] }

  // A group's name isn't taken for the one language that the group happens to have.
  var found = coded.meanings.map(entry => entry.code)
  if found.size == 1 { found.push(code) }

  // An empty group has no listed language to show that it overlaps a wider name.
  for other in named {
    if other.reading.coding.code is some(group)
        and not other.reading.coding.is_language()
        and other.reading.coding.meanings.is_empty()
        and codes.contains(code, group) {
      found.push(group)
    }
  }

  found
}

// `choices` has the languages that each of someone's names could mean. They're only put under a
// number that's right whichever those are.
fn band_of(choices: [List<Code>], is_complete: Bool) -> Band {
  claim (result == :three_or_more) == not any a: Code {
    any b: Code { are_enough(a, b, choices) }
  }

  claim if result == :one {
    is_complete and not choices.is_empty() and not could_be_two_or_more(choices)
  }

  claim if result == :two {
    is_complete
      and not could_be_three_or_more(choices)
      and not any a: Code { are_enough(a, a, choices) }
  }

  // A name needn't be narrowed down to count.
  claim if is_complete and choices is [only] and not only.is_empty() { result == :one }
  claim if is_complete and choices is [one, other] and not one.is_empty() and not other.is_empty() {
    if not one.any(it => other.has(it)) { result == :two }
  }

  if not could_be_two_or_fewer(choices) { return :three_or_more }
  if not is_complete { return :not_known }

  // Three names are no more than two languages if they have just two meanings between them.
  at_most = min(choices.size, Set.of(choices.flat_map(it => it)).size)
  if at_most == 1 { return :one }
  if at_most == 2 and not could_be_one_or_none(choices) { :two } else { :not_known }
}

// Whether every name could mean one of these languages.
spec fn are_enough(a: Code, b: Code, choices: [List<Code>]) -> Bool {
  every it in choices { it.has(a) or it.has(b) }
}

spec fn could_be_two_or_more(choices: [List<Code>]) -> Bool {
  any j in 0..choices.size {
    any i in 0..j {
      any a in choices[i] {
        any b in choices[j] { a != b }
      }
    }
  }
}

spec fn could_be_three_or_more(choices: [List<Code>]) -> Bool {
  any k in 0..choices.size {
    any j in 0..k {
      any i in 0..j {
        any a in choices[i] {
          any b in choices[j] {
            any c in choices[k] { a != b and b != c and a != c }
          }
        }
      }
    }
  }
}

fn could_be_one_or_none(choices: [List<Code>]) -> Bool {
  claim result == any a: Code { are_enough(a, a, choices) }

  narrowest = choices.min_by(it => it.size) else return true
  narrowest.any(language => choices.all(it => it.has(language)))
}

fn could_be_two_or_fewer(choices: [List<Code>]) -> Bool {
  claim result == any a: Code {
    any b: Code { are_enough(a, b, choices) }
  }

  // One of the two has to be a meaning of this name, which has the fewest to try.
  narrowest = choices.min_by(it => it.size) else return true
  narrowest.any(language => could_be_one_or_none(choices.filter(it => not it.has(language))))
}
