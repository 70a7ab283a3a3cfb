// Reads one line of an extract: the number that was called, the call's seconds and, with dated
// calls, its start. Any other cells are ignored.
import csv
import time { Date, TimeOfDay }
import ./terms
import ./variance { max_call_seconds }

const max_dated_number_digits = 20

pub type CallSeconds = Int where 0 <= it <= max_call_seconds

// `number` is only digits, and begins with the country code. Only a dated call has a `start`.
pub data Call { number: Text, seconds: CallSeconds, start: Moment? = none }

// Why a line doesn't count toward any destination.
pub type Unmatched =
  | unreadable
  | bad_number
  | bad_seconds
  | bad_time
  | outside_month
  | in_future
  | no_destination
  | duplicate

pub fn read_call(line: [u8], is_dated: Bool) -> Call fails Unmatched {
  claim if succeeds { (result.start is not none) == is_dated }

  // The later cells may be in any encoding, and needn't be CSV. But what follows a CR may be
  // another call, so the reader gets all of a line that has one, and refuses it unless it's quoted.
  record = line.trim_end()
  (first_two, later) = cut_after_two_cells(record)
  text = (if record.has('\r') { record } else { first_two }).utf8_lossy()
  var cells = csv.reader(text, ',')
  has_row = cells.next() catch _ { fail Unmatched.unreadable }
  if not has_row or cells.row.size < 2 { fail Unmatched.unreadable }

  number = cells.row[0].trim().trim_prefix("+")
  if not terms.is_digits(number) { fail Unmatched.bad_number }
  if is_dated and number.size > max_dated_number_digits { fail Unmatched.bad_number }
  seconds = read_seconds(cells.row[1].trim()) else fail Unmatched.bad_seconds
  if not is_dated { return Call { number, seconds } }

  // A start has no comma or quote inside it, so it needs no CSV reader.
  start = read_start(without_quotes(later.cut(',').0).trim()) else fail Unmatched.bad_time
  Call { number, seconds, start }
}

// Returns what's before and after the second comma that isn't in quotes.
fn cut_after_two_cells(line: [u8]) -> ([u8], [u8]) {
  var is_quoted = false, ended = 0
  for at, byte in line {
    if byte == '"' { is_quoted = not is_quoted }
    if byte != ',' or is_quoted { continue }
    ended += 1
    if ended == 2 { return (line[..at], line[at + 1..]) }
  }

  (line, "")
}

fn without_quotes(cell: [u8]) -> [u8] { cell.strip_prefix(`"`)?.strip_suffix(`"`) else cell }

// The call that `read_call` finds, for claims. Their lists can be longer than any that code holds.
pub spec fn call_on(line: [u8], is_dated: Bool) -> Call? {
  if line.size <= Size.max_items() { try_read_call(line, is_dated) } else { none }
}

fn try_read_call(line: [u8], is_dated: Bool) -> Call? {
  read_call(line, is_dated) catch _ { return none }
}

fn read_seconds(cell: Str) -> CallSeconds? { CallSeconds.of(try cell.to_int()) }

// Reads 2026-12-31T23:59:59Z or 2026-12-31 23:59:59. `time.parse` would take other forms too.
fn read_start(cell: [u8]) -> Moment? {
  is_with_t = cell.size == 20 and cell[10] == 'T' and cell[19] == 'Z'
  is_with_space = cell.size == 19 and cell[10] == ' '
  if not is_with_t and not is_with_space { return none }
  date = try Date.parse(cell[..10])
  date.at(try TimeOfDay.parse(cell[11..19]))
}
