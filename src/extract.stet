// Rates an extract as it arrives, so that memory doesn't grow with its size.
import csv
import error
import ./calls { Unmatched }
import ./line_reader { LineReader, lines_of }
import ./rating { Tally }
import ./refusals { invalid }
import ./spreadsheet { Column, flush }
import ./terms { Agreement }
import ./timeline { Disorder, Window, max_calls_per_second }
import ./variance { max_calls }

const columns: List<Column> = [("line", :general), ("reason", :words), ("record", :words)]
const rows_per_write = 100

// All that the source has returned so far.
pub spec fn received() -> [u8] {
  next_chunk.calls.flat_map(call => if call.result is some(some(chunk)) { chunk } else { [] })
}

// Adds each line of `source` to the tally, and passes `add` a CSV sheet of the unmatched ones.
// It refuses an extract that has lines but no call, or whose dated calls aren't in order.
pub fn rate(
  agreement: Agreement,
  window: Window,
  source: fn() -> List<u8>? fails error.Error,
  add: fn([u8]) fails error.Error,
) -> Tally {
  claim if succeeds { last next_chunk returned none }
  claim if succeeds {
    result.agreement == agreement
      and result.window == window
      and result.counts(lines_of(received()))
  }

  // A file that couldn't be read at all is never taken for an invoice that had no calls.
  claim if succeeds {
    result.lines == 0 or rating.has_any_call(lines_of(received()), agreement)
  }

  // The sheet has its header and a row for each unmatched line, and all of it is passed on.
  claim if succeeds { csv.Writer.write_row.calls.size == 1 + result.unmatched }
  claim if succeeds {
    after csv.Writer.write_row(_, _) returned _ { flush returned _ }
  }

  claim if succeeds { flush never failed }

  var tally = Tally.new(agreement, window)
  var sheet = spreadsheet.begin(columns, add)
  var reader = LineReader.new()
  loop {
    invariant received() == reader.done + reader.held()
    invariant if reader.has_ended { last next_chunk returned none }
    invariant tally.agreement == agreement and tally.window == window
    invariant tally.counts(lines_of(reader.done))
    invariant csv.Writer.write_row.calls.size == 1 + tally.unmatched and flush never failed

    spec earlier = lines_of(reader.done)
    match reader.next() {
      :line => rate_line(edit tally, proof_only(earlier), reader.line, edit sheet, add)
      :needs_chunk => reader.add(next_chunk(source))
      :end => break
    }
  }

  check_has_call(tally)
  flush(edit sheet, add)
  tally
}

// Claims can name this function's calls, and not those of `source`.
fn next_chunk(source: fn() -> List<u8>? fails error.Error) -> List<u8>? { source() }

fn check_has_call(tally: Tally) {
  claim succeeds == (tally.lines == 0 or tally.has_call)

  // An extract that's empty, or has even one call, is never refused here.
  claim every lines: List<List<u8>> {
    if tally.counts(lines) {
      succeeds == (lines.is_empty() or rating.has_any_call(lines, tally.agreement))
    }
  }

  if tally.lines == 0 or tally.has_call { return }
  form: error.Sentence = if tally.dated_calls {
    "the number called, the whole seconds and the start in UTC, with commas between them, as in 442071234567,60,2026-12-31T23:59:59Z"
  } else {
    "the number called, a comma and the whole seconds, as in 442071234567,60"
  }

  fail invalid(
    "extract",
    "no line could be read as a call. Each should be {form}, in UTF-8 and ending in LF or CR LF",
  )
}

fn rate_line(
  edit tally: Tally,
  earlier: ProofOnly<List<List<u8>>>,
  line: [u8],
  edit sheet: csv.Writer,
  add: fn([u8]) fails error.Error,
) {
  claim tally.agreement == old tally.agreement and tally.window == old tally.window
  claim if succeeds and (old tally).counts(earlier) { tally.counts(earlier + [line]) }

  // A line is listed just when it's unmatched, under its own number and with its own text.
  claim if succeeds {
    csv.Writer.write_row.calls.size == Int((old tally).next_match(line) is none)
  }

  claim if succeeds {
    csv.Writer.write_row.calls.size == tally.unmatched - old tally.unmatched
  }

  claim before csv.Writer.write_row(_, cells) {
    cells.size == 3 and cells[0] == "{old tally.lines + 1}" and cells[2] == line.utf8_lossy()
  }

  // The only count that goes up is that of the reason that it's listed under.
  claim if succeeds {
    every reason: Unmatched {
      is_listed = any csv.Writer.write_row(_, cells) returned _ {
        cells.size == 3 and cells[1] == reason.name
      }

      tally.unmatched_for(reason) == (old tally).unmatched_for(reason) + Int(is_listed)
    }
  }

  claim if succeeds { flush never failed }

  if tally.lines == max_calls {
    fail error.new(413, "the extract has over {max_calls} lines")
  }

  unmatched = tally.add_line(line) catch disorder { fail refusal_for(disorder, tally.lines + 1) }
  reason = unmatched else return
  sheet.write_row(["{tally.lines}", reason.name, line.utf8_lossy()])
  if tally.unmatched % rows_per_write == 0 { flush(edit sheet, add) }
}

fn refusal_for(disorder: Disorder, line_number: Int) -> error.Error {
  reason: error.Sentence = match disorder {
    :out_of_order => "line {line_number} starts before the last matched call. Calls must be in order of their starts"
    :crowded_second =>
      "line {line_number} makes over {max_calls_per_second} matched calls that start in one second"
  }

  invalid("extract", reason)
}
