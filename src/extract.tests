import streams
import ./line_reader { max_line_bytes }
import ./scenes { december }
import ./terms { Agreement, Destination }

const agreement = Agreement {
  threshold_percent: 0,
  destinations: [Destination { name: "UK", prefixes: ["44"], price_per_minute: 1 }],
}

// Returns the tally, and the rows of the sheet after its header.
fn rate_in_chunks(text: Str, chunk_size: Int) -> (Tally, List<List<Text>>) {
  var written = List<u8>(), at = 0
  tally = rate(
    agreement,
    december,
    () => {
      if at == text.size { return none }
      chunk = copy text.bytes[at..min(at + chunk_size, text.size)]
      at += chunk.size
      chunk
    },
    bytes => written.extend(bytes),
  )

  (tally, copy csv.rows(written.utf8_lossy(), ',')[1..])
}

test "an unmatched line is listed with its number and the reason" {
  (_, rows) = rate_in_chunks("number,seconds\n44,1\n\n33,1\n44,long\n=1+1,5", 1_000)
  expect rows.map(row => row.join("|")) == [
    "1|bad_number|number,seconds",
    "3|unreadable|",
    "4|no_destination|'33,1",
    "5|bad_seconds|44,long",
    "6|bad_number|'=1+1,5",
  ]
}

test "a long list has every line" {
  (tally, rows) = rate_in_chunks("33,1\n".repeat(250), 64)
  expect tally.unmatched == 250
  expect rows.map(row => copy row[0]) == List.filled_by(250, i => "{i + 1}")
}

table Line   | text: Str       | is_call: Bool | is_matched: Bool {
  call       | "4420,60\n"     | true          | true
  windows    | "4420,60,é\r\n" | true          | true
  elsewhere  | "33,60\n"       | true          | false
  blank      | "\n"            | false         | false
  open_quote | "\"4420,60\n"   | false         | false
  header     | "to,seconds\n"  | false         | false
  swapped    | "60,44207123\n" | false         | false
}

type ChunkSize = Int where 1 <= it <= 20

test "if any line is a call, each is matched or listed, wherever the chunks end" (
  lines: List<Line>,
  chunk_size: ChunkSize,
) {
  text = lines.map(line => line.text).join("")
  if not lines.is_empty() and not lines.any(line => line.is_call) {
    expect rate_in_chunks(text, chunk_size) fails error.Error { status: 400, .. }
    return
  }

  (tally, rows) = rate_in_chunks(text, chunk_size)
  var unmatched = List<Text>()
  for at, line in lines {
    if not line.is_matched { unmatched.push("{at + 1}") }
  }

  expect rows.map(row => copy row[0]) == unmatched
  expect tally.lines == lines.size and tally.unmatched == unmatched.size
  expect tally.traffic[0].seconds == 60 * (lines.size - unmatched.size)
}

table Piece | text: Str {
  letter    | "x"
  cr        | "\r"
  lf        | "\n"
}

// Only the first line is a call, so the sheet shows all the others.
test "the lines are those that std's reader finds" (pieces: List<Piece>, chunk_size: ChunkSize) {
  text = pieces.map(piece => piece.text).join("")
  var reader = streams.LineReader.new(max_line_bytes), at: Size = 0, expected = List<Text>()
  while reader.next(() => streams.next_from(text, edit at)) {
    expected.push(reader.line().utf8_lossy())
  }

  (_, rows) = rate_in_chunks("44,1\n{text}", chunk_size)
  expect rows.map(row => row[2].replace("'", "")) == expected
}

test "a line may have 64 KiB, including its ending" {
  (ending, chunk_size) = (each("", "\n", "\r\n"), each(1_000, 100_000))
  longest = "44,1,".pad_end(65_536 - ending.size, 'x')
  expect rate_in_chunks("44,2\n{longest}{ending}", chunk_size).0.traffic[0].seconds == 3
  expect rate_in_chunks("44,2\n{longest}x{ending}", chunk_size) fails error.Error {
    status: 400,
    ..,
  }
}

test "a line that never ends is refused as soon as it's too long" {
  var chunks = 0
  expect rate(
    agreement,
    december,
    () => {
      chunks += 1
      List.filled(1_024, u8('x'))
    },
    _ => {},
  ) fails error.Error { status: 400, .. }
  expect chunks == 65
}
