import ./codebook { standard }
import ./fixtures {
  Person, household_of, standard_lexicon, three_households, three_table, trial_of,
}
import ./household { Household }
import ./model { Family }

fn counts_of(homes: [Household]) -> Counts {
  Counts(standard, trial_of(homes).coded(standard_lexicon))
}

fn brief(row: Row) -> Text {
  title = "{row.heading.code} {row.heading.label}"
  "{title.trim()} {row.first} {row.home} {row.work} {row.any_question} {row.households}"
}

fn rows_of(homes: [Household]) -> List<Text> { counts_of(homes).rows.map(it => brief(it)) }

test "each person and household counts once in a row, and each question has its figures" {
  made = counts_of(three_households())
  expect made.rows.map(it => brief(it)) == three_table
  expect (made.households, made.unfinished, made.without_work) == (3, 3, 1)
  expect made.responses.map(it => (it.asked, it.unanswered)) == [(5, 0), (5, 0), (4, 1)]
}

test "a trial with nobody to count has no rows" {
  var homes = three_households()
  for edit home in homes { home.apply(:set_left_out(true)) }

  made = counts_of(homes[..each(0, 3)])
  expect made.rows.is_empty() and made.households == 0 and made.responses[0].asked == 0
}

test "codes are ordered and nested by their numbers, and not by their digits" {
  home = household_of([Person { age: 9, first: ["Japanese, Lithuanian, Greek, Tibetan"] }])
  expect rows_of([home]).map(it => "{it.cut(' ').0}")
    == ["0", "1", "1.7", "1.10", "2", "2.2", "11", "11.1"]
}

test "someone who's too young for the question on work isn't counted as not having worked" {
  var homes = three_households()
  homes[1].apply(:correct_resident(1, "Mei", 14))
  expect counts_of(homes).without_work == 0
}

test "a group takes just the codes that it contains" (group: List<u8>, rest: List<u8>, cut: u8) {
  outer = group.map(it => Int(it) % 12 + 1)
  code = outer.first_items(cut % 4) + rest.map(it => Int(it) % 12 + 1)
  line = Line { person: 1, resident: "", age: 9, question: :first, code: codes.text(code) }
  expect Heading { kind: :group, code: codes.text(outer), label: "" }.takes(line)
    == codes.contains(outer, code)
}

test "any trial is counted as the model says" (families: List<(Family, Bool)>) {
  var homes = families.map(((family, _)) => family.household())
  for at, (_, is_left_out) in families { homes[at].apply(:set_left_out(is_left_out)) }

  made = counts_of(homes)
  kept = families.filter(((_, is_left_out)) => not is_left_out).map(((family, _)) => family)
  expect made.rows.map(it => brief(it)) == model.count_rows(kept)
  expect made.responses.map(it => (it.asked, it.unanswered)) == model.responses(kept)
  expect (made.households, made.unfinished) == (kept.size, kept.count(it => it.is_unfinished()))
}
