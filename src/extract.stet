// Reads an extract as it arrives, so that memory doesn't grow with its size.
import csv
import error
import streams
import ./rating { Tally }
import ./variance { max_calls }

pub const max_line_bytes = 1 << 16
const rows_per_write = 100

// Adds each line of `source` to the tally, and passes `add` a CSV sheet of the unmatched ones.
pub fn rate(
  edit tally: Tally,
  source: fn() -> List<u8>? fails error.Error,
  add: fn([u8]) fails error.Error,
) {
  var lines = streams.LineReader.new_fail_fast(max_line_bytes)
  var sheet = csv.Writer.for_people(',', [:general, :words, :words])
  add("\u{feff}")  // Without this mark, Excel doesn't read the sheet as UTF-8.
  sheet.write_row(["line", "reason", "record"])

  while next_line(edit lines, source) {
    if tally.lines == max_calls {
      fail error.new(413, "the extract has over {max_calls} lines")
    }

    reason = tally.add_line(lines.line()) else continue
    sheet.write_row(["{lines.number}", reason.name, lines.line().utf8_lossy()])
    if tally.unmatched % rows_per_write == 0 { add(sheet.take_text()) }
  }

  add(sheet.take_text())
}

fn next_line(edit lines: streams.LineReader, source: fn() -> List<u8>? fails error.Error) -> Bool {
  lines.next(source) catch streams.LineTooLong(long) {
    fail error.with_field(
      error.bad_request("line {long.number} is over {max_line_bytes} bytes"),
      "extract",
    )
  }
}
