// A trial's downloads: its two tables, and one record of all the households that are counted.
import csv
import format { Flat }
import json { Json }
import ./counts { Counts }
import ./how_many
import ./record { Line, Total }
import ./spreadsheet
import ./trial { CodedHome }

// The figures come after the table, in the columns of their questions.
pub fn counts_csv(made: Counts) -> Text {
  var sheet = csv.Writer.for_people(',', [:words, :codes, :words])
  sheet.write_row(["kind", "code", "label", "first", "home", "work", "any_question", "households"])
  for row in made.rows {
    figures = [row.first, row.home, row.work, row.any_question, row.households]
    sheet.write_row(
      [row.heading.kind.name, row.heading.code, row.heading.label] + figures.map(it => "{it}")
    )
  }

  others: List<(Text, List<Text>)> = [
    ("People asked", made.responses.map(it => "{it.asked}") + ["", ""]),
    ("Haven't answered", made.responses.map(it => "{it.unanswered}") + ["", ""]),
    ("Haven't worked", ["", "", "{made.without_work}", "", ""]),
    ("Households counted", ["", "", "", "", "{made.households}"]),
    ("Households with open questions", ["", "", "", "", "{made.unfinished}"]),
  ]
  for (label, cells) in others { sheet.write_row(["figure", "", label] + cells) }

  spreadsheet.file_text(sheet)
}

pub fn how_many_csv(rows: [how_many.Row]) -> Text {
  var sheet = csv.Writer.for_people(',')
  sheet.write_row(["languages", "first", "home", "work", "any_question"])
  for row in rows {
    figures = [row.first, row.home, row.work, row.any_question]
    sheet.write_row([row.band.label] + figures.map(it => "{it}"))
  }

  spreadsheet.file_text(sheet)
}

// Lines and people are numbered within their household, as they are in its own record.
pub data TrialLine { household: Int, line: Flat<Line> }
pub TrialLine is csv.Csv

pub data TrialTotal { household: Int, total: Flat<Total> }

pub data TrialRecord { totals: List<TrialTotal>, lines: List<TrialLine> }
pub TrialRecord is Json

pub fn TrialRecord.new(all: [CodedHome]) -> TrialRecord {
  // It has the lines of the households that are counted, each under its own number, and no others.
  claim every it in all {
    it.home.is_left_out or every own in it.record.lines {
      result.lines.any(line => line.household == it.number and line.line.value == own)
    }
  }

  claim every line in result.lines {
    any it in all {
      not it.home.is_left_out
        and line.household == it.number
        and it.record.lines.has(line.line.value)
    }
  }

  homes = counts.counted(all)
  TrialRecord {
    totals: homes.flat_map(it => {
      it.record.totals.map(total => TrialTotal { household: it.number, total: Flat(total) })
    }),
    lines: homes.flat_map(it => {
      it.record.lines.map(line => TrialLine { household: it.number, line: Flat(line) })
    }),
  }
}

pub fn TrialRecord.json_text(self) -> Text { json.pretty(json.encode(self)) }

pub fn TrialRecord.csv_text(self) -> Text { spreadsheet.of_rows(@lines) }
