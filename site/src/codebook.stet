// A classification as a CSV file, with a row for each entry. The standard one is written that way.
import csv
import ./classification { Classification, Entry }
import ./codes
import ./spreadsheet

type Kind = language | group

data Row {
  code: Text,
  kind: Kind,
  label: Text,
  other_names: Text,
  local_names: Text,
  dialects: Text,
}

Row is csv.Csv

type InvalidCode { code: Text }

const standard_rows: Str = embed "standard.csv"

pub const standard = read(standard_rows) catch _ { panic("standard.csv has a mistake") }

fn read(text: Str) -> Classification {
  var made = Classification()
  for row in csv.decode<Row>(text, ',') {
    made.insert(Entry {
      id: row.label,
      code: codes.parse(row.code) else fail InvalidCode { code: row.code },
      label: row.label,
      is_group: row.kind == :group,
      other_names: split_names(row.other_names),
      local_names: split_names(row.local_names),
      dialects: split_names(row.dialects),
    })
  }

  made
}

fn split_names(cell: Str) -> List<Text> {
  var names = List<Text>()
  for name in cell.split(';') {
    if not name.is_blank() { names.push(name.trim()) }
  }

  names
}

// Codes can be edited, so whoever is sent a record needs this file to go with it.
pub fn write(written: Classification) -> Text {
  var sheet = csv.Writer.for_people(',', [:codes])
  sheet.write_row(csv.column_names<Row>())
  for entry in written.in_order() {
    sheet.write_row([
      codes.text(entry.code),
      if entry.is_group { "group" } else { "language" },
      entry.label,
      entry.other_names.join("; "),
      entry.local_names.join("; "),
      entry.dialects.join("; "),
    ])
  }

  spreadsheet.file_text(sheet)
}
