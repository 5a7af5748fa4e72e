// Counts a trial's speakers, from the lines of each household's coded record.
import fields
import ./classification { Classification }
import ./codes
import ./household { Question, Resident }
import ./record { Line }
import ./trial { CodedHome }

pub type Kind = language | group | not_further_specified | not_coded

// What a row is about. Its code is written as a record's is.
pub data Heading { kind: Kind, code: Text, label: Text }

// Each figure is of people, but for the last.
pub data Row {
  heading: Heading,
  first: Int,
  home: Int,
  work: Int,
  any_question: Int,
  households: Int,
}

pub Row is fields.Fields

pub data Response { question: Question, asked: Int, unanswered: Int }

pub data Counts {
  households: Int,
  unfinished: Int,  // The households that have open questions.
  responses: List<Response>,
  without_work: Int,
  rows: List<Row>,
}

pub fn counted(all: [CodedHome]) -> List<CodedHome> { all.filter(it => not it.home.is_left_out) }

pub fn Counts.new(known: Classification, all: [CodedHome]) -> Counts {
  spec included = all.filter(it => not it.home.is_left_out)

  // Each figure is the number of different people, or households, whose own record puts them there.
  claim every shown in result.rows { is_exact(shown, included) and shown.households > 0 }

  // However many names are given, no row has more people or households than the trial has.
  claim every shown in result.rows {
    max(shown.first, max(shown.home, shown.work)) <= shown.any_question
      and shown.any_question <= included.sum(it => it.home.residents.size)
      and shown.households <= included.size
  }

  // No row that has anybody is omitted.
  claim every heading in headings(known) {
    if households_in(heading, included) > 0 { result.rows.any(shown => shown.heading == heading) }
  }

  claim result.households == included.size
  claim result.responses.map(it => it.question) == Question.all
  claim every given in result.responses { is_response_of(given, included) }
  claim result.without_work == included.sum(
    it => it.home.residents.count(person => person.age >= 15 and person.has_no_work)
  )

  homes = counted(all)
  Counts {
    households: homes.size,
    unfinished: homes.count(it => it.open_count() > 0),
    responses: Question.all.map(question => response(question, homes)),
    without_work: homes.sum(it => it.home.residents.count(person => has_not_worked(person))),
    rows: headings(known).map(heading => row(heading, homes)).filter(it => it.households > 0),
  }
}

spec fn is_exact(shown: Row, homes: [CodedHome]) -> Bool {
  shown.first == people_in(shown.heading, [:first], homes)
    and shown.home == people_in(shown.heading, [:home], homes)
    and shown.work == people_in(shown.heading, [:work], homes)
    and shown.any_question == people_in(shown.heading, Question.all, homes)
    and shown.households == households_in(shown.heading, homes)
}

spec fn people_in(heading: Heading, questions: [Question], homes: [CodedHome]) -> Int {
  homes.sum(it => residents_in(heading, questions, it))
}

// People are told apart by their places in the record, and not by their names.
spec fn residents_in(heading: Heading, questions: [Question], coded: CodedHome) -> Int {
  range_list(0, coded.home.residents.size).count(at => any line in coded.record.lines {
    line.person == at + 1 and questions.has(line.question) and belongs(line, heading)
  })
}

spec fn households_in(heading: Heading, homes: [CodedHome]) -> Int {
  homes.count(it => any line in it.record.lines { belongs(line, heading) })
}

spec fn belongs(line: Line, heading: Heading) -> Bool {
  is_own = line.code == heading.code
  is_inside = heading.code == "0" or line.code.starts_with(heading.code + ".")
  match heading.kind {
    :language => is_own and line.is_language
    :group => line.code != "" and (is_own or is_inside)
    :not_further_specified => is_own
    :not_coded => line.code == "" and line.name != ""
  }
}

spec fn is_response_of(given: Response, homes: [CodedHome]) -> Bool {
  age = if given.question == :work { 15 } else { 2 }
  given.asked == homes.sum(it => it.home.residents.count(person => person.age >= age))
    and given.unanswered == homes.sum(it => it.home.residents.count(person => {
      person.age >= age and not it.home.has_answered(person, given.question)
    }))
}

fn has_not_worked(person: Resident) -> Bool { person.is_asked(:work) and person.has_no_work }

fn response(question: Question, homes: [CodedHome]) -> Response {
  claim result.question == question and is_response_of(result, homes)

  Response {
    question,
    asked: homes.sum(it => it.home.residents.count(person => person.is_asked(question))),
    unanswered: homes.sum(it => it.home.residents.count(person => {
      person.is_asked(question) and not it.home.has_answered(person, question)
    })),
  }
}

fn headings(known: Classification) -> List<Heading> {
  claim result.any(it => it.kind == :not_coded)
  claim has_heading(result, :group, []) and has_heading(result, :not_further_specified, [])
  claim every entry in known.entries {
    if entry.is_group {
      has_heading(result, :group, entry.code)
        and has_heading(result, :not_further_specified, entry.code)
    } else {
      has_heading(result, :language, entry.code)
    }
  }

  listed = known.in_order().flat_map(entry => {
    code = codes.text(entry.code)
    if entry.is_group {
      group_headings(code, entry.label)
    } else {
      [Heading { kind: :language, code, label: entry.label }]
    }
  })

  group_headings(codes.text([]), known.label_at([]))
    + listed
    + [Heading { kind: :not_coded, code: "", label: "Not coded" }]
}

spec fn has_heading(all: [Heading], kind: Kind, code: [Int]) -> Bool {
  any heading in all { heading.kind == kind and heading.code == codes.text(code) }
}

fn group_headings(code: Str, label: Str) -> List<Heading> {
  [
    Heading { kind: :group, code, label },
    Heading { kind: :not_further_specified, code, label: "{label}, not further specified" },
  ]
}

// Whether a line of a record puts its person in this row.
fn Heading.takes(self, line: Line) -> Bool {
  claim result == belongs(line, self)

  match @kind {
    :language => line.is_language and line.code == @code
    :group => line.code != "" and (@code == "0" or is_within(line.code, @code))
    :not_further_specified => line.code == @code
    :not_coded => line.name != "" and line.code == ""
  }
}

// 1.10 isn't within 1.1.
fn is_within(code: Str, group: Str) -> Bool {
  code.strip_prefix(group) is some(rest) and (rest == "" or rest.starts_with("."))
}

fn row(heading: Heading, homes: [CodedHome]) -> Row {
  claim result.heading == heading and is_exact(result, homes)
  claim max(result.first, max(result.home, result.work)) <= result.any_question
  claim result.any_question <= homes.sum(it => it.home.residents.size)

  var made = Row { heading, first: 0, home: 0, work: 0, any_question: 0, households: 0 }
  for at, it in homes {
    // The row is exact for the households so far.
    invariant made.heading == heading and is_exact(made, homes[..at])

    own = own_row(heading, it)
    made.first += own.first
    made.home += own.home
    made.work += own.work
    made.any_question += own.any_question
    made.households += own.households
  }

  made
}

fn own_row(heading: Heading, coded: CodedHome) -> Row {
  claim result.first == residents_in(heading, [:first], coded)
  claim result.home == residents_in(heading, [:home], coded)
  claim result.work == residents_in(heading, [:work], coded)
  claim result.any_question == residents_in(heading, Question.all, coded)
  claim result.households
    == if any line in coded.record.lines { belongs(line, heading) } { 1 } else { 0 }
  claim max(result.first, max(result.home, result.work)) <= result.any_question
  claim result.any_question <= coded.home.residents.size

  lines = coded.record.lines.filter(line => heading.takes(line))
  size = coded.home.residents.size
  proof one_question_has_no_more(size, lines)
  Row {
    heading,
    first: count_people(size, lines, [:first]),
    home: count_people(size, lines, [:home]),
    work: count_people(size, lines, [:work]),
    any_question: count_people(size, lines, Question.all),
    households: if lines.is_empty() { 0 } else { 1 },
  }
}

proof fn one_question_has_no_more(size: Size, lines: [Line]) {
  claim every question: Question {
    range_list(0, size).count(at => has_line(at + 1, lines, [question]))
      <= range_list(0, size).count(at => has_line(at + 1, lines, Question.all))
  }

  if size > 0 { one_question_has_no_more(size - 1, lines) }
}

// A record numbers its people from 1.
fn count_people(size: Size, lines: [Line], questions: [Question]) -> Int {
  claim result == range_list(0, size).count(at => has_line(at + 1, lines, questions))

  var found = 0
  for at in 0..size {
    if has_line(at + 1, lines, questions) { found += 1 }
  }

  found
}

fn has_line(person: Int, lines: [Line], questions: [Question]) -> Bool {
  lines.any(line => line.person == person and questions.has(line.question))
}
