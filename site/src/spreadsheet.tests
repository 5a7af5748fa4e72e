import ./codebook { standard }
import ./counts { Counts }
import ./fixtures { standard_lexicon, three_households, trial_of }
import ./how_many
import ./reports { TrialRecord }

test "every CSV file has one byte order mark, at its start" {
  all = trial_of(three_households()).coded(standard_lexicon)
  text = each(
    all[0].record.csv_text(),
    TrialRecord(all).csv_text(),
    reports.counts_csv(Counts(standard, all)),
    reports.how_many_csv(how_many.rows(all)),
    codebook.write(standard),
  )
  expect text.strip_prefix("\u{feff}") is some(rest) and not rest.contains("\u{feff}")
}
