// Finds an extract's lines as its chunks arrive. std's streams.LineReader would do, but its claims
// don't say which lines it returns.
import ./refusals { invalid }

pub const max_line_bytes = 1 << 16  // This includes the line's ending.

pub type LineReader {
  pub readonly line: List<u8> = [],      // The current line, without its LF or CR LF.
  pub readonly has_ended: Bool = false,  // Whether it has been told that no more chunks will come.
  lines: Size = 0,
  partial: List<u8> = [],  // The start of the next line, from before `at`.
  chunk: List<u8> = [],
  at: Size = 0,

  // The bytes of the lines so far, with their endings.
  pub readonly done: ProofOnly<List<u8>> = proof_only([]),
}
  claim @at <= @chunk.size and not @partial.has('\n')
  claim is_whole_lines(@done) or (@has_ended and @held() == [])

pub fn LineReader.new() -> LineReader { LineReader {} }

pub type Found = line | needs_chunk | end

// Moves to the next line, if all of it has arrived. It refuses a line as soon as that's too long.
pub fn LineReader.next(edit self) -> Found {
  claim @done + @held() == old @done + (old self).held() and @has_ended == old @has_ended
  claim if succeeds {
    lines_of(@done) == lines_of(old @done) + if result is :line { [@line] } else { [] }
  }

  claim if succeeds and result is :needs_chunk { @needs_chunk() }
  claim if succeeds and result is :end { @has_ended and @held() == [] }

  (part, rest) = @chunk[@at..].cut('\n')
  has_lf = rest is not none
  if @partial.size + part.size + Int(has_lf) > max_line_bytes {
    fail invalid("extract", "line {@lines + 1} is over {max_line_bytes} bytes")
  }

  @partial.extend(part)
  @at += part.size + Int(has_lf)
  if not has_lf and not @has_ended { return :needs_chunk }
  if not has_lf and @partial.is_empty() { return :end }

  proof one_more_line(@done, @partial)
  @done = proof_only(@done + @partial + if has_lf { ['\n'] } else { [] })
  swap(edit @line, edit @partial)
  @partial.clear()
  if has_lf and @line.ends_with("\r") { _ = @line.pop() }
  @lines += 1
  :line
}

// Takes the next chunk, or none if there are no more.
pub fn LineReader.add(edit self, take next: List<u8>?) {
  require @needs_chunk()
  claim @done == old @done and @has_ended == (next is none)
  claim @held() == (old self).held() + if next is some(chunk) { chunk } else { [] }

  @has_ended = next is none
  @chunk = next else []
  @at = 0
}

pub fn LineReader.needs_chunk(self) -> Bool { @at == @chunk.size and not @has_ended }

// The bytes that have arrived, and come after the current line.
pub spec fn LineReader.held(self) -> [u8] { @partial + @chunk[@at..] }

// An extract's lines. The last one needn't have an ending.
pub spec fn lines_of(extract: [u8]) -> [[u8]] {
  parts = extract.parts('\n')
  last = parts[parts.size - 1]
  parts[..parts.size - 1].map(without_cr) + if last.size == 0 { [] } else { [last] }
}

spec fn without_cr(part: [u8]) -> [u8] {
  if part.ends_with("\r") { part[..part.size - 1] } else { part }
}

spec fn is_whole_lines(bytes: [u8]) -> Bool { bytes.size == 0 or bytes[bytes.size - 1] == '\n' }

// More bytes, with or without an LF after them, add a line and leave the others as they were.
proof fn one_more_line(done: [u8], line: [u8]) {
  require is_whole_lines(done) and not line.has('\n')
  claim lines_of(done + line + ['\n']) == lines_of(done) + [without_cr(line)]
  claim line.size == 0 or lines_of(done + line) == lines_of(done) + [line]

  parts_join(done + line, '\n', [])
  if done.size > 0 {
    parts_join(done[..done.size - 1], '\n', [])
    parts_join(done[..done.size - 1], '\n', line)
  }
}
