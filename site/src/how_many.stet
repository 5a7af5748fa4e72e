// Counts a trial's people by how many languages each has.
import fields
import ./codes { Code }
import ./counts
import ./household { Question, Resident }
import ./mentions { Mention }
import ./trial { CodedHome }

pub table Band  | label: Str {
  one           | "One"
  two           | "Two"
  three_or_more | "Three or more"
  not_known     | "Not known"
}

// Each figure is of people.
pub data Row { band: Band, first: Int, home: Int, work: Int, any_question: Int }

pub Row is fields.Fields

pub fn rows(all: [CodedHome]) -> List<Row> {
  homes = counts.counted(all)
  first = column([:first], homes)
  home = column([:home], homes)
  work = column([:work], homes)
  any_question = column(Question.all, homes)
  Band.all.map(band => Row {
    band,
    first: first.count(it => it == band),
    home: home.count(it => it == band),
    work: work.count(it => it == band),
    any_question: any_question.count(it => it == band),
  })
}

// Returns a band for each person who belongs in the column of these questions.
fn column(questions: [Question], homes: [CodedHome]) -> List<Band> {
  homes.flat_map(it => it.home.residents.filter_map(person => place(person, questions, it)))
}

fn place(person: Resident, questions: [Question], coded: CodedHome) -> Band? {
  due = questions.filter(it => person.is_asked(it) and not (it == :work and person.has_no_work))
  if due.is_empty() { return none }

  given =
    coded.mentioned.filter(it => it.answer.resident == person.id and due.has(it.answer.question))
  band_of(given, due.all(it => coded.home.has_answered(person, it)))
}

// A person is only put under a number that's right whichever languages their names mean.
fn band_of(given: [Mention], has_answered: Bool) -> Band {
  named = mentions.distinct(given.filter(it => it.reading.coding.code is not none))
  choices = named.map(it => meanings(it, named))
  if not could_be_two_or_fewer(choices) { return :three_or_more }
  if not has_answered or given.any(it => it.reading.coding.code is none) { return :not_known }

  // Three names are no more than two languages if they have just two meanings between them.
  at_most = min(choices.size, Set.of(choices.flat_map(it => it)).size)
  if at_most == 1 { return :one }
  if at_most == 2 and not could_be_one_or_none(choices) { :two } else { :not_known }
}

// The languages that one of a person's coded names could mean. A group's code stands for a language
// of that group that isn't listed.
fn meanings(mention: Mention, named: [Mention]) -> List<Code> {
  coded = mention.reading.coding
  code = coded.code else return []
  if coded.is_language() { return [code] }

  // A group's name isn't taken for the one language that the group happens to have.
  var found = coded.meanings.map(entry => entry.code)
  if found.size == 1 { found.push(code) }

  // An empty group has no listed language to show that it overlaps a wider name.
  for other in named {
    if other.reading.coding.code is some(group)
        and not other.reading.coding.is_language()
        and other.reading.coding.meanings.is_empty()
        and codes.contains(code, group) {
      found.push(group)
    }
  }

  found
}

// `choices` has each name's meanings.
fn could_be_one_or_none(choices: [List<Code>]) -> Bool {
  first = choices.first() else return true
  first.any(language => choices.all(it => it.has(language)))
}

fn could_be_two_or_fewer(choices: [List<Code>]) -> Bool {
  first = choices.first() else return true
  first.any(language => could_be_one_or_none(choices.filter(it => not it.has(language))))
}
