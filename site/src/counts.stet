// Counts a trial's speakers, from the lines of each household's coded record.
import fields
import ./classification { Classification }
import ./codes
import ./household { Question, Resident }
import ./record { Line }
import ./trial { CodedHome }

pub type Kind = language | group | not_further_specified | not_coded

// What a row is about. Its code is written as a record's is.
pub data Heading { kind: Kind, code: Text, label: Text }

// Each figure is of people, but for the last.
pub data Row {
  heading: Heading,
  first: Int,
  home: Int,
  work: Int,
  any_question: Int,
  households: Int,
}

pub Row is fields.Fields

pub data Response { question: Question, asked: Int, unanswered: Int }

pub data Counts {
  households: Int,
  unfinished: Int,  // The households that have open questions.
  responses: List<Response>,
  without_work: Int,
  rows: List<Row>,
}

pub fn counted(all: [CodedHome]) -> List<CodedHome> { all.filter(it => not it.home.is_left_out) }

pub fn Counts.new(known: Classification, all: [CodedHome]) -> Counts {
  homes = counted(all)
  Counts {
    households: homes.size,
    unfinished: homes.count(it => it.open_count() > 0),
    responses: Question.all.map(question => response(question, homes)),
    without_work: homes.sum(it => it.home.residents.count(person => has_not_worked(person))),
    rows: headings(known).map(heading => row(heading, homes)).filter(it => it.households > 0),
  }
}

fn has_not_worked(person: Resident) -> Bool { person.is_asked(:work) and person.has_no_work }

fn response(question: Question, homes: [CodedHome]) -> Response {
  Response {
    question,
    asked: homes.sum(it => it.home.residents.count(person => person.is_asked(question))),
    unanswered: homes.sum(it => it.home.residents.count(person => {
      person.is_asked(question) and not it.home.has_answered(person, question)
    })),
  }
}

fn headings(known: Classification) -> List<Heading> {
  listed = known.in_order().flat_map(entry => {
    code = codes.text(entry.code)
    if entry.is_group {
      group_headings(code, entry.label)
    } else {
      [Heading { kind: :language, code, label: entry.label }]
    }
  })

  group_headings(codes.text([]), known.label_at([]))
    + listed
    + [Heading { kind: :not_coded, code: "", label: "Not coded" }]
}

fn group_headings(code: Str, label: Str) -> List<Heading> {
  [
    Heading { kind: :group, code, label },
    Heading { kind: :not_further_specified, code, label: "not further specified" },
  ]
}

// Whether a line of a record puts its person in this row.
fn Heading.takes(self, line: Line) -> Bool {
  match @kind {
    :language => line.is_language and line.code == @code
    :group => line.code != "" and (@code == "0" or is_within(line.code, @code))
    :not_further_specified => line.code == @code
    :not_coded => line.name != "" and line.code == ""
  }
}

// 1.10 isn't within 1.1.
fn is_within(code: Str, group: Str) -> Bool {
  code.strip_prefix(group) is some(rest) and (rest == "" or rest.starts_with("."))
}

fn row(heading: Heading, homes: [CodedHome]) -> Row {
  var made = Row { heading, first: 0, home: 0, work: 0, any_question: 0, households: 0 }
  for it in homes {
    lines = it.record.lines.filter(line => heading.takes(line))
    if lines.is_empty() { continue }

    size = it.home.residents.size
    made.first += count_people(size, lines, [:first])
    made.home += count_people(size, lines, [:home])
    made.work += count_people(size, lines, [:work])
    made.any_question += count_people(size, lines, Question.all)
    made.households += 1
  }

  made
}

// A record numbers its people from 1.
fn count_people(size: Int, lines: [Line], questions: [Question]) -> Int {
  var found = 0
  for at in 0..size {
    if lines.any(line => line.person == at + 1 and questions.has(line.question)) { found += 1 }
  }

  found
}
