// Writes a CSV sheet for people, and passes it on a few rows at a time.
import csv
import error

// A column's heading and format.
pub type Column = (Str, csv.ColumnFormat)

// Passes `add` the sheet's header, and returns the writer for its other rows.
pub fn begin(columns: [Column], add: fn([u8]) fails error.Error) -> csv.Writer {
  add("\u{feff}")  // Without this mark, Excel doesn't read the sheet as UTF-8.
  var sheet = csv.Writer.for_people(',', columns.map(column => column.1))
  sheet.write_row(columns.map(column => column.0))
  flush(edit sheet, add)
  sheet
}

// Passes `add` the rows that it hasn't had yet.
pub fn flush(edit sheet: csv.Writer, add: fn([u8]) fails error.Error) { add(sheet.take_text()) }
