// The coded record, which has the respondent's words beside each code.
import csv
import fields
import json { Json }
import ./codes
import ./household { Household, Question, Resident }
import ./mentions { Mention }

// There's a line for each name that was written, and for each question that has none.
pub data Line {
  number: Int = 0,
  person: Int,
  resident: Text,
  age: Int,
  question: Question,
  words: Text = "",  // The whole answer.
  name: Text = "",   // The part of the answer that this line codes.
  code: Text = "",
  label: Text = "",
  status: Text = "",
  is_language: Bool = false,  // Whether the code is a language's, and not a group's.
  is_repeat: Bool = false,
  remarks: Text = "",
}

pub Line is Json
pub Line is csv.Csv
pub Line is fields.Fields

// A person's languages, over all three questions.
pub data Total { person: Int, resident: Text, languages: List<Text>, unidentified_names: Int }
Total is Json

pub data Record { totals: List<Total>, lines: List<Line> }
pub Record is Json

pub fn Record.new(home: Household, all: [Mention]) -> Record {
  var made = Record { totals: [], lines: [] }
  for index, resident in home.residents {
    made.totals.push(total(index + 1, resident, all))
    for question in Question.all { made.lines += lines(index + 1, resident, question, all) }
  }

  for index, edit line in made.lines { line.number = index + 1 }

  made
}

fn total(person: Int, resident: Resident, all: [Mention]) -> Total {
  own = all.filter(mention => mention.answer.resident == resident.id)
  Total {
    person,
    resident: resident.name,
    languages: mentions.languages(own).map(code => codes.text(code)),
    unidentified_names: mentions.count_unidentified(own),
  }
}

fn lines(person: Int, resident: Resident, question: Question, all: [Mention]) -> List<Line> {
  blank = Line { person, resident: resident.name, age: resident.age, question }
  given = all.filter(
    mention => mention.answer.resident == resident.id and mention.answer.question == question
  )
  if not given.is_empty() { return coded_lines(blank, given) }

  (status, remarks) = if not resident.is_asked(question) {
    ("skipped", "not asked under {question.from_age}")
  } else if question == :work and resident.has_no_work {
    ("no_work", "hasn't worked")
  } else {
    ("unanswered", "no answer yet")
  }

  [Line { ..blank, status, remarks }]
}

fn coded_lines(blank: Line, given: [Mention]) -> List<Line> {
  claim result.size == given.size
  claim every at, line in result { line.words == given[at].answer.words }

  List.filled_by(given.size, at => {
    reading = given[at].reading
    Line {
      ..blank,
      words: given[at].answer.words,
      name: reading.name,
      code: reading.code_text(),
      label: reading.label,
      status: reading.coding.outcome.name,
      is_language: reading.coding.is_language(),
      is_repeat: mentions.repeated(given, at) is not none,
      remarks: mentions.remarks(given, at).join(" · "),
    }
  })
}

pub fn Record.json_text(self) -> Text { json.pretty(json.encode(self)) }

// A cell that a spreadsheet would run as a formula, or take for a date, gets a ' before it.
pub fn Record.csv_text(self) -> Text {
  var sheet = csv.Writer.for_people(',')
  sheet.write_header<Line>()
  for line in @lines {
    sheet.write_record(line) catch _ { panic("any Line can be written") }
  }

  "\u{feff}{sheet.take_text()}"
}
