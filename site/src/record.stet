// The coded record, which has the respondent's words beside each code.
import csv
import fields
import json { Json }
import ./codes
import ./household { Household, Question, Resident }
import ./mentions { Mention }
import ./remarks
import ./spreadsheet
import ./tally

// There's a line for each name that was written, and for each question that has none.
pub data Line {
  number: Int = 0,
  person: Int,
  resident: Text,
  age: Int,
  question: Question,
  words: Text = "",  // The whole answer.
  name: Text = "",   // The part of the answer that this line codes.
  code: Text = "",
  label: Text = "",
  status: Text = "",
  is_language: Bool = false,  // Whether the code is a language's, and not a group's.
  is_repeat: Bool = false,
  remarks: Text = "",
}

pub Line is Json
pub Line is csv.Csv
pub Line is fields.Fields

// A person's languages, over all three questions.
pub data Total { person: Int, resident: Text, languages: List<Text>, unidentified_names: Int }
pub Total is Json

pub data Record { totals: List<Total>, lines: List<Line> }
pub Record is Json

pub fn Record.new(home: Household, all: [Mention]) -> Record {
  // Each resident has one total, which is made of their answers alone.
  claim result.totals.size == home.residents.size
  claim every index, resident in home.residents {
    is_total_of(result.totals[index], index + 1, resident, all)
  }

  claim every index, resident in home.residents {
    are_languages_of(result.totals[index].languages, resident, all)
  }

  // Every name has a line, under the person that it was written for.
  claim every index, resident in home.residents {
    every mention in all {
      if mention.answer.resident == resident.id {
        any line in result.lines { line.person == index + 1 and shows(line, mention) }
      }
    }
  }

  // It has just one, and so does a question that has no names.
  claim every index, resident in home.residents {
    every question: Question {
      count_lines(result.lines, index + 1, question) == lines_due(resident, question, all)
    }
  }

  // No line says anything else about anyone.
  claim every line in result.lines {
    home.residents.get(line.person - 1) is some(resident) and is_true_of(line, resident, all)
  }

  var totals = List<Total>(), made = List<Line>()
  for index, resident in home.residents {
    // Each person so far has just the lines that are due, and a later one adds none to theirs.
    invariant every done in 0..index {
      every question: Question {
        count_lines(made, done + 1, question) == lines_due(home.residents[done], question, all)
      }
    }

    totals.push(total(index + 1, resident, all))
    own = persons_lines(index + 1, resident, all)
    proof counts_add_up(made, own, index + 1)
    made += own
  }

  Record { totals, lines: numbered(made) }
}

spec fn is_total_of(sum: Total, person: Int, resident: Resident, all: [Mention]) -> Bool {
  own = all.filter(mention => mention.answer.resident == resident.id)
  sum.person == person
    and sum.resident == resident.name
    and sum.languages == tally.languages(own).map(code => codes.text(code))
    and sum.unidentified_names == tally.count_unidentified(own)
}

spec fn are_languages_of(listed: [Text], resident: Resident, all: [Mention]) -> Bool {
  has_all = every mention in all {
    if mention.answer.resident == resident.id
        and mention.reading.coding.is_language()
        and mention.reading.coding.code is not none {
      any code in listed { is_language_of(mention, code) }
    }
  }

  has_all and every code in listed {
    any mention in all {
      mention.answer.resident == resident.id and is_language_of(mention, code)
    }
  }
}

spec fn is_language_of(mention: Mention, written: Str) -> Bool {
  mention.reading.coding.code is some(code)
    and mention.reading.is_coded_as(code)
    and spells(written, code)
}

// `returns` says that the call doesn't run out of memory, which a proof that uses this needs.
spec fn spells(written: Str, code: [Int]) -> Bool {
  codes.text(code) returns _ and written == codes.text(code)
}

// Whether a line has a mention's words, and its own code beside them.
pub spec fn shows(line: Line, mention: Mention) -> Bool {
  (answer, reading) = (mention.answer, mention.reading)
  line.question == answer.question
    and line.words == answer.words
    and line.name == reading.name
    and (if reading.coding.code is some(code) { spells(line.code, code) } else { line.code == "" })
    and line.label == reading.label
    and line.status == reading.coding.outcome.name
    and line.is_language == (reading.coding.outcome is :identified | :clarified)
}

// A line has one of the resident's names, or is blank because its question has none.
spec fn is_true_of(line: Line, resident: Resident, all: [Mention]) -> Bool {
  is_blank = line.words == ""
    and line.name == ""
    and line.code == ""
    and not line.is_language
    and every mention in all { not is_given_for(mention, resident, line.question) }
  line.resident == resident.name
    and line.age == resident.age
    and (is_blank or any mention in all {
      mention.answer.resident == resident.id and shows(line, mention)
    })
}

spec fn count_lines(made: [Line], person: Int, question: Question) -> Int {
  made.count(line => line.person == person and line.question == question)
}

spec fn lines_due(resident: Resident, question: Question, all: [Mention]) -> Int {
  max(1, all.count(mention => is_given_for(mention, resident, question)))
}

spec fn is_given_for(mention: Mention, resident: Resident, question: Question) -> Bool {
  mention.answer.resident == resident.id and mention.answer.question == question
}

fn total(person: Int, resident: Resident, all: [Mention]) -> Total {
  claim is_total_of(result, person, resident, all)
  claim are_languages_of(result.languages, resident, all)

  own = mentions.of_resident(all, resident.id)
  Total {
    person,
    resident: resident.name,
    languages: tally.languages(own).map(code => codes.text(code)),
    unidentified_names: tally.count_unidentified(own),
  }
}

fn numbered(given: [Line]) -> List<Line> {
  claim result.size == given.size
  claim every at, line in given { result[at] == Line { ..line, number: at + 1 } }
  claim every person: Int {
    every question: Question {
      count_lines(result, person, question) == count_lines(given, person, question)
    }
  }

  List.filled_by(given.size, at => Line { ..given[at], number: at + 1 })
}

proof fn counts_add_up(earlier: [Line], own: [Line], person: Int) {
  require earlier.all(line => line.person < person) and own.all(line => line.person == person)
  claim every other: Int {
    every question: Question {
      count_lines(earlier + own, other, question)
        == count_lines(if other == person { own } else { earlier }, other, question)
    }
  }
}

fn persons_lines(person: Int, resident: Resident, all: [Mention]) -> List<Line> {
  claim every question: Question {
    count_lines(result, person, question) == lines_due(resident, question, all)
  }

  claim every line in result { line.person == person and is_true_of(line, resident, all) }
  claim every mention in all {
    if mention.answer.resident == resident.id {
      any line in result { shows(line, mention) }
    }
  }

  var made = List<Line>()
  for question in Question.all { made += lines(person, resident, question, all) }

  made
}

fn lines(person: Int, resident: Resident, question: Question, all: [Mention]) -> List<Line> {
  claim every other: Question {
    count_lines(result, person, other)
      == if other == question { lines_due(resident, question, all) } else { 0 }
  }

  claim every line in result {
    line.person == person and line.question == question and is_true_of(line, resident, all)
  }

  claim every mention in all {
    if is_given_for(mention, resident, question) {
      any line in result { shows(line, mention) }
    }
  }

  blank = Line { person, resident: resident.name, age: resident.age, question }
  given = all.filter(
    mention => mention.answer.resident == resident.id and mention.answer.question == question
  )
  if not given.is_empty() { return coded_lines(blank, given) }

  (status, reason) = if not resident.is_asked(question) {
    ("skipped", "not asked under {question.from_age}")
  } else if question == :work and resident.has_no_work {
    ("no_work", "hasn't worked")
  } else {
    ("unanswered", "no answer yet")
  }

  [Line { ..blank, status, remarks: reason }]
}

fn coded_lines(blank: Line, given: [Mention]) -> List<Line> {
  claim result.size == given.size
  claim every at, line in result { line.words == given[at].answer.words }
  claim every at, line in result {
    (line.person, line.resident, line.age, line.question)
        == (blank.person, blank.resident, blank.age, blank.question)
      and (given[at].answer.question != blank.question or shows(line, given[at]))
  }

  claim every at, line in result {
    line.is_repeat == any earlier in 0..at { tally.says_the_same(given[earlier], given[at]) }
  }

  List.filled_by(given.size, at => {
    reading = given[at].reading
    Line {
      ..blank,
      words: given[at].answer.words,
      name: reading.name,
      code: reading.code_text(),
      label: reading.label,
      status: reading.coding.outcome.name,
      is_language: reading.coding.is_language(),
      is_repeat: tally.repeated(given, at) is not none,
      remarks: remarks.on_mention(given, at).join(" · "),
    }
  })
}

pub fn Record.json_text(self) -> Text { json.pretty(json.encode(self)) }

pub fn Record.csv_text(self) -> Text { spreadsheet.of_rows(@lines) }
