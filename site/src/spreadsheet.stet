// Makes the text of a CSV file that someone will open in a spreadsheet.
import csv

// Without this at the start of a file, Excel doesn't read it as UTF-8, and garbles names such as
// "Español".
const byte_order_mark = "\u{feff}"

pub fn file_text(take sheet: csv.Writer) -> Text { "{byte_order_mark}{sheet.take_text()}" }

// A cell that a spreadsheet would run as a formula, or take for a date, gets a ' before it.
pub fn of_rows<T: csv.Csv>(rows: [T]) -> Text {
  var sheet = csv.Writer.for_people(',')
  sheet.write_header<T>()
  for row in rows {
    sheet.write_record(row) catch _ { panic("any line can be written") }
  }

  file_text(sheet)
}
