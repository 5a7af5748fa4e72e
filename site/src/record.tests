import ./example
import ./fixtures { Person, household_of, standard_lexicon }
import ./notes { Note }

fn record_of(home: Household) -> Record {
  Record(home, mentions.in_household(home, standard_lexicon))
}

fn example_record() -> Record {
  var home = Household()
  example.fill_in(edit home)
  record_of(home)
}

fn brief(line: Line) -> Text {
  "{line.question.name}|{line.words}|{line.code}|{line.status}"
}

fn lines_of(person: Int) -> List<Text> {
  example_record().lines.filter(line => line.person == person).map(line => brief(line))
}

test "each person's total has each of their languages once" {
  totals = example_record().totals
  expect totals.map(it => it.languages.join(" "))
    == ["2.1.2 1.1.1", "8.7 1.2.1 1.1.1", "1.2.1 2.1.2 1.1.1", "2.1.2", ""]
  expect totals.map(it => it.unidentified_names) == [1, 0, 0, 1, 0]
  expect example_record().lines.filter(line => line.is_repeat).map(line => line.words)
    == ["cantonese"]
}

test "a line says whose it is" {
  expect example_record().lines[6] == Line {
    number: 7,
    person: 2,
    resident: "Andrés",
    age: 43,
    question: :first,
    words: "runa simi",
    name: "runa simi",
    code: "8.7",
    label: "Quechua",
    status: "identified",
    is_language: true,
    remarks: "local name",
  }
}

test "a list has a line for each name, with the whole of its wording" {
  expect lines_of(2)[2..4]
    == ["home|español, inglés|1.2.1|identified", "home|español, inglés|1.1.1|identified"]
}

test "a question with no answer has a line that says why" {
  expect lines_of(4)
    == ["first|Pinghua||unlisted", "home|Gwóngdūng wá|2.1.2|identified", "work|||no_work"]
  expect lines_of(5) == ["first|||skipped", "home|||skipped", "work|||skipped"]
}

fn expect_kept(words: Str) {
  home = household_of([Person { first: [words] }])
  made = record_of(home)
  expect made.lines.last()?.status == "unanswered"
  expect json.decode<Record>(made.json_text()).lines[0].words == words
  expect csv.unescape_formula(csv.decode<Line>(made.csv_text(), ',')[0].words) == words
}

test "awkward wording comes back from both files letter for letter" {
  expect_kept(
    each(
      "  wElSh  ",
      "Espan\u{303}ol",
      "\"Urdu\",  Hindi",
      "=1+1",
      "007",
      "\u{200f}عربي",
      "'Are'are",
    )
  )
}

test "any wording comes back from both files" (words: Text) { expect_kept(words) }

test "a spreadsheet won't take the code 1.10 for 1.1" {
  home = household_of([Person { first: ["Lithuanian, English"] }])
  expect csv.decode<Line>(record_of(home).csv_text(), ',')[..2].map(line => line.code)
    == ["'1.10", "'1.1.1"]
}

test "a guess at a group is marked as a guess, and doesn't get the group's code" {
  var home = household_of([Person {}])
  home.write_with_note(1, :first, "Chin", Note.of(:unsure))
  line = record_of(home).lines[0]
  expect line.label == "Not coded" and line.remarks == "near spelling · not sure"
}

test "a language that we don't list isn't counted as one that's spelled nearly the same" {
  home = household_of([Person { first: [each("Sorbian", "Masai")] }])
  made = record_of(home)
  expect made.totals[0].languages.is_empty() and made.totals[0].unidentified_names == 1
  expect made.lines[0].code == "" and made.lines[0].status == "asking"
}

test "a name that may be cut short by its list isn't counted as the language that it spells alone" {
  (words, counted): (Text, List<Text>) =
    each(("Irish and British Sign Language", ["10.2"]), ("German, Pennsylvania", []))
  home = household_of([Person { first: [words] }])
  made = record_of(home)
  expect made.totals[0].languages == counted and made.lines[0].status == "asking"
}
