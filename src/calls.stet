// Reads one line of an extract: the number that was called, the call's seconds, and then any other
// cells, which are ignored.
import csv
import ./terms
import ./variance { max_call_seconds }

pub type CallSeconds = Int where 0 <= it <= max_call_seconds

// `number` is only digits, and begins with the country code.
pub data Call { number: Text, seconds: CallSeconds }

// Why a line doesn't count toward any destination.
pub type Unmatched = unreadable | bad_number | bad_seconds | no_destination

pub fn read_call(line: [u8]) -> Call fails Unmatched {
  text = without_ignored_cells(line.trim_end()).utf8_lossy()
  var cells = csv.reader(text, ',')
  has_row = cells.next() catch _ { fail Unmatched.unreadable }
  if not has_row or cells.row.size < 2 { fail Unmatched.unreadable }

  number = cells.row[0].trim().trim_prefix("+")
  if not terms.is_digits(number) { fail Unmatched.bad_number }
  seconds = read_seconds(cells.row[1].trim()) else fail Unmatched.bad_seconds
  Call { number, seconds }
}

// The ignored cells may be in any encoding, and needn't be CSV. But what follows a CR may be
// another call, so a line that has one is kept whole, and the reader refuses it unless the CR is in
// quotes.
fn without_ignored_cells(line: [u8]) -> [u8] {
  if line.has('\r') { return line }
  var is_quoted = false, is_second_cell = false
  for at, byte in line {
    if byte == '"' { is_quoted = not is_quoted }
    if byte != ',' or is_quoted { continue }
    if is_second_cell { return line[..at] }
    is_second_cell = true
  }

  line
}

// The call that `read_call` finds, for claims. Their lists can be longer than any that code holds.
pub spec fn call_on(line: [u8]) -> Call? {
  if line.size <= Size.max_items() { try_read_call(line) } else { none }
}

fn try_read_call(line: [u8]) -> Call? {
  read_call(line) catch _ { return none }
}

fn read_seconds(cell: Str) -> CallSeconds? { CallSeconds.of(try cell.to_int()) }
