// Reads an extract as it arrives, so that memory doesn't grow with its size. It finds the lines
// itself, since streams.LineReader's claims don't say which lines it returns.
import csv
import error
import ./calls { Unmatched }
import ./rating { Tally }
import ./refusals { invalid }
import ./spreadsheet { Column, flush }
import ./terms { Agreement }
import ./timeline { Disorder, Window, max_calls_per_second }
import ./variance { max_calls }

pub const max_line_bytes = 1 << 16  // This includes the line's ending.

const columns: List<Column> = [("line", :general), ("reason", :words), ("record", :words)]
const rows_per_write = 100

// The lines that have ended, each without its LF or CR LF.
spec fn ended_lines(parts: [[u8]]) -> [[u8]] {
  parts.map(part => if part.ends_with("\r") { part[..part.size - 1] } else { part })
}

// An extract's lines. The last one needn't have an ending.
pub spec fn lines_of(extract: [u8]) -> [[u8]] {
  parts = extract.parts('\n')
  last = parts[parts.size - 1]
  ended_lines(parts[..parts.size - 1]) + if last.size == 0 { [] } else { [last] }
}

// All that the source has returned so far.
pub spec fn received() -> [u8] {
  next_chunk.calls.flat_map(call => if call.result is some(some(chunk)) { chunk } else { [] })
}

// Adds each line of `source` to the tally, and passes `add` a CSV sheet of the unmatched ones.
// It refuses an extract that has lines but no call, or whose dated calls aren't in order.
pub fn rate(
  agreement: Agreement,
  window: Window,
  source: fn() -> List<u8>? fails error.Error,
  add: fn([u8]) fails error.Error,
) -> Tally {
  claim if succeeds { last next_chunk returned none }
  claim if succeeds {
    result.agreement == agreement
      and result.window == window
      and result.counts(lines_of(received()))
  }

  // A file that couldn't be read at all is never taken for an invoice that had no calls.
  claim if succeeds {
    result.lines == 0 or rating.has_any_call(lines_of(received()), agreement)
  }

  // The sheet has its header and a row for each unmatched line, and all of it is passed on.
  claim if succeeds { csv.Writer.write_row.calls.size == 1 + result.unmatched }
  claim if succeeds {
    after csv.Writer.write_row(_, _) returned _ { flush returned _ }
  }

  claim if succeeds { flush never failed }

  var tally = Tally.new(agreement, window)
  var sheet = spreadsheet.begin(columns, add)

  var line = List<u8>()  // The part of a line that has arrived.
  spec var ended: [[u8]] = []
  spec var so_far: [u8] = []
  while next_chunk(source) is some(chunk) {
    invariant received() == so_far
    invariant csv.Writer.write_row.calls.size == 1 + tally.unmatched and flush never failed
    invariant tally.agreement == agreement
      and tally.window == window
      and tally.counts(ended_lines(ended))
    invariant not line.has('\n') and so_far.parts('\n') == ended + [line]

    proof parts_continue(so_far, chunk, ended, line)
    spec so_far = so_far + chunk
    var rest = chunk[..]
    while rest.cut('\n') is (end, some(after)) {
      invariant csv.Writer.write_row.calls.size == 1 + tally.unmatched and flush never failed
      invariant tally.agreement == agreement
        and tally.window == window
        and tally.counts(ended_lines(ended))
      invariant not line.has('\n') and so_far.parts('\n') == ended + (line + rest).parts('\n')

      proof parts_join(line + end, '\n', after)
      line.extend(end)
      check_size(line.size + 1, tally)
      rate_line(
        edit tally,
        proof_only(ended_lines(ended)),
        line.strip_suffix("\r") else line,
        edit sheet,
        add,
      )
      prove tally.counts(ended_lines(ended) + [line.strip_suffix("\r") else line])
      prove ended_lines(ended + [line]) == ended_lines(ended) + [line.strip_suffix("\r") else line]
      spec ended = ended + [line]
      line.clear()
      rest = after
    }

    line.extend(rest)
    check_size(line.size, tally)
  }

  prove received() == so_far
  prove lines_of(so_far)
    == if line.is_empty() { ended_lines(ended) } else { ended_lines(ended) + [line] }
  if not line.is_empty() {
    rate_line(edit tally, proof_only(ended_lines(ended)), line, edit sheet, add)
  }

  prove tally.counts(lines_of(so_far))
  prove tally.has_call == rating.has_any_call(lines_of(so_far), agreement)

  check_has_call(tally)
  flush(edit sheet, add)
  tally
}

// Claims can name this function's calls, and not those of `source`.
fn next_chunk(source: fn() -> List<u8>? fails error.Error) -> List<u8>? { source() }

fn check_size(line_bytes: Int, tally: Tally) {
  if line_bytes <= max_line_bytes { return }
  fail invalid("extract", "line {tally.lines + 1} is over {max_line_bytes} bytes")
}

fn check_has_call(tally: Tally) {
  claim succeeds == (tally.lines == 0 or tally.has_call)

  // An extract that's empty, or has even one call, is never refused here.
  claim every lines: List<List<u8>> {
    if tally.counts(lines) {
      succeeds == (lines.is_empty() or rating.has_any_call(lines, tally.agreement))
    }
  }

  if tally.lines == 0 or tally.has_call { return }
  form: error.Sentence = if tally.dated_calls {
    "the number called, the whole seconds and the start in UTC, with commas between them, as in 442071234567,60,2026-12-31T23:59:59Z"
  } else {
    "the number called, a comma and the whole seconds, as in 442071234567,60"
  }

  fail invalid(
    "extract",
    "no line could be read as a call. Each should be {form}, in UTF-8 and ending in LF or CR LF",
  )
}

fn rate_line(
  edit tally: Tally,
  earlier: ProofOnly<List<List<u8>>>,
  line: [u8],
  edit sheet: csv.Writer,
  add: fn([u8]) fails error.Error,
) {
  claim tally.agreement == old tally.agreement and tally.window == old tally.window
  claim if succeeds and (old tally).counts(earlier) { tally.counts(earlier + [line]) }

  // A line is listed just when it's unmatched, under its own number and with its own text.
  claim if succeeds {
    csv.Writer.write_row.calls.size == Int((old tally).next_match(line) is none)
  }

  claim if succeeds {
    csv.Writer.write_row.calls.size == tally.unmatched - old tally.unmatched
  }

  claim before csv.Writer.write_row(_, cells) {
    cells.size == 3 and cells[0] == "{old tally.lines + 1}" and cells[2] == line.utf8_lossy()
  }

  // The only count that goes up is that of the reason that it's listed under.
  claim if succeeds {
    every reason: Unmatched {
      is_listed = any csv.Writer.write_row(_, cells) returned _ {
        cells.size == 3 and cells[1] == reason.name
      }

      tally.unmatched_for(reason) == (old tally).unmatched_for(reason) + Int(is_listed)
    }
  }

  claim if succeeds { flush never failed }

  if tally.lines == max_calls {
    fail error.new(413, "the extract has over {max_calls} lines")
  }

  unmatched = tally.add_line(line) catch disorder { fail refusal_for(disorder, tally.lines + 1) }
  reason = unmatched else return
  sheet.write_row(["{tally.lines}", reason.name, line.utf8_lossy()])
  if tally.unmatched % rows_per_write == 0 { flush(edit sheet, add) }
}

fn refusal_for(disorder: Disorder, line_number: Int) -> error.Error {
  reason: error.Sentence = match disorder {
    :out_of_order => "line {line_number} starts before the last matched call. Calls must be in order of their starts"
    :crowded_second =>
      "line {line_number} makes over {max_calls_per_second} matched calls that start in one second"
  }

  invalid("extract", reason)
}

// More bytes continue the last part, and leave the others as they were.
proof fn parts_continue(bytes: [u8], more: [u8], ended: [[u8]], last: [u8]) {
  require bytes.parts('\n') == ended + [last]
  claim (bytes + more).parts('\n') == ended + (last + more).parts('\n')

  if bytes.find_where(byte => byte == '\n') is some(at) {
    parts_continue(bytes[at + 1..], more, ended[1..], last)
  }
}
