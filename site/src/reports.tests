import ./codebook { standard }
import ./fixtures { standard_lexicon, three_households, trial_of }
import ./household { Household }
import ./lexicon { Lexicon }

fn coded(homes: [Household]) -> List<CodedHome> { trial_of(homes).coded(standard_lexicon) }

// Leaves out the quotes, which a test of its own covers.
fn plain_lines(sheet: Str) -> List<Text> {
  sheet.replace("\u{feff}", "").replace("\"", "").lines().map(line => "{line}")
}

test "the counts' file has the table, and then the figures" {
  expect plain_lines(counts_csv(Counts(standard, coded(three_households())))) == [
    "kind,code,label,first,home,work,any_question,households",
    "group,0,All languages,4,5,1,5,3",
    "not_further_specified,0,All languages, not further specified,0,1,0,1,1",
    "group,1,Indo-European languages,2,2,1,2,1",
    "group,'1.1,Germanic languages,0,1,1,1,1",
    "language,'1.1.1,English,0,1,1,1,1",
    "group,'1.2,Romance languages,2,2,0,2,1",
    "language,'1.2.1,Spanish,2,2,0,2,1",
    "group,2,Sino-Tibetan languages,2,2,0,2,1",
    "group,'2.1,Chinese languages,2,2,0,2,1",
    "not_further_specified,'2.1,Chinese languages, not further specified,1,0,0,1,1",
    "language,'2.1.1,Mandarin,1,1,0,1,1",
    "language,'2.1.2,Cantonese,0,2,0,2,1",
    "not_coded,,Not coded,1,1,1,2,2",
    "figure,,People asked,5,5,4,,",
    "figure,,Haven't answered,0,0,1,,",
    "figure,,Haven't worked,,,1,,",
    "figure,,Households counted,,,,,3",
    "figure,,Households with open questions,,,,,3",
  ]
}

test "a label that names its group is one cell, and follows a renaming" {
  var known = standard
  known.rename("Chinese languages", "The Chinese languages")
  sheet = counts_csv(Counts(known, trial_of(three_households()).coded(Lexicon(known))))
  expect sheet.contains(`,"The Chinese languages, not further specified",`)
}

test "a label that a spreadsheet would run gets an apostrophe" {
  var known = standard
  known.rename("English", "=English")
  sheet = counts_csv(Counts(known, trial_of(three_households()).coded(Lexicon(known))))
  expect plain_lines(sheet).has("language,'1.1.1,'=English,0,1,1,1,1")
}

test "the trial's record is each household's own, with its number on every line and total" {
  var homes = three_households()
  homes[0].apply(:set_left_out(true))
  homes[2].apply(:write(1, :work, "=1+1"))
  all = coded(homes)
  var lines = ["household,{plain_lines(all[0].record.csv_text())[0]}"].list()
  for it in all[1..] {
    lines += plain_lines(it.record.csv_text())[1..].map(line => "{it.number},{line}")
  }

  made = TrialRecord(all)
  expect plain_lines(made.csv_text()) == lines and made.csv_text().contains("'=1+1")
  expect made.totals.map(it => it.household) == [2, 2, 3]
  expect json.encode(made)
    .starts_with(`{"totals":[{"household":2,"person":1,"resident":"Mei","languages":["2.1.2"],`)
  own = json.decode<record.Record>(made.json_text())
  expect own.lines == all[1].record.lines + all[2].record.lines
  expect own.totals == all[1].record.totals + all[2].record.totals
}

test "any wording comes back from both files" (words: Text) {
  var homes = three_households()
  homes[2].apply(:write(1, :work, words))
  made = TrialRecord(coded(homes))
  expect json.decode<TrialRecord>(made.json_text()).lines.last()?.line.value.words == words
  last = csv.decode<TrialLine>(made.csv_text(), ',').last() else panic("there are lines")
  expect csv.unescape_formula(last.line.value.words) == words
}
