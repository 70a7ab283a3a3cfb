fn read_undated(line: [u8]) -> Call { read_call(line, is_dated: false) }
fn read_dated(line: [u8]) -> Call { read_call(line, is_dated: true) }

test "a call is read however its cells are dressed" {
  line = each(
    "4420,60",
    "+4420,60",
    " 4420 , 60 ",
    `"+4420","60"`,
    `4420,60,2027-01-05T10:00:00Z,"trunk 1, London"`,
    "\u{feff}4420,60",
  )
  expect read_undated(line) == Call { number: "4420", seconds: 60 }
}

test "a cell that's ignored needn't be UTF-8" {
  latin_1: List<u8> = [0xe9]
  expect read_undated(concat(["33,5,Orl", latin_1, "ans"])) == Call { number: "33", seconds: 5 }
}

test "a cell that's ignored needn't be CSV" {
  line = each(`4420,60,"Bob" <sip:bob@example.com>`, `4420, 60, "London, UK"`, `4420,60,19" rack`)
  expect read_undated(line) == Call { number: "4420", seconds: 60 }
}

// On Windows, Python's csv module ends a line with CR CR LF unless it's told not to.
test "a CR that's left at the end of a line is ignored" {
  expect read_undated(each("4420,60\r", "4420,60,a\r")) == Call { number: "4420", seconds: 60 }
}

test "a line that isn't a call says why" {
  expect read_undated(each("", " ", "4420", "4420;60", `"4420,60`)) fails :unreadable
  expect read_undated(each("number,seconds", ",60", "+,60", "44 20,60")) fails :bad_number
  expect read_undated(
    each("44,", "44,-1", "44,1.5", "44,604801", "44,99999999999999999999")
  ) fails :bad_seconds
}

test "calls that are separated by a lone CR aren't taken for one call" {
  expect read_undated(each("44,60,a\r33,30,b", "44,60,5\"\r33,30,6\"")) fails :unreadable
  expect read_undated("44,60,\"a\rb\"") == Call { number: "44", seconds: 60 }
}

test "a comma in quotes doesn't end the number or the seconds" {
  expect read_undated(`"44,20",60`) fails :bad_number
  expect read_undated(`44,"1,200",a`) fails :bad_seconds
}

// Text after a CR may be another call, so that alone can make the line unreadable.
fn expect_same_call_with(rest: [u8]) {
  call = read_undated(concat(["4420,60,", rest])) catch reason {
    expect reason is :unreadable and rest.trim_end().has('\r')
    return
  }

  expect call == Call { number: "4420", seconds: 60 }
}

test "whatever follows the seconds, the call is the same" (rest: List<u8>) {
  expect_same_call_with(rest)
}

table Mark | text: Str {
  letter   | "x"
  space    | " "
  comma    | ","
  quote    | "\""
  cr       | "\r"
}

test "whatever CSV's own marks follow the seconds, the call is the same" (marks: List<Mark>) {
  expect_same_call_with(marks.map(mark => mark.text).join(""))
}

test "any bytes give a call or a reason, and never a panic" (line: List<u8>) {
  number = read_undated(line).number catch _ { "" }
  expect line.contains(number)
}

type Digit = Int where 0 <= it <= 9

test "a call's number and seconds are read as they were written" (
  first: Digit,
  rest: List<Digit>,
  seconds: CallSeconds,
) {
  number = "{first}" + rest.map(digit => "{digit}").join("")
  expect read_undated("{number},{seconds}") == Call { number, seconds }
}

test "a call may last from no time to a week" {
  expect read_undated("44,0").seconds == 0 and read_undated("44,604800").seconds == 604_800
}

const new_years_eve = Moment.from_seconds(1_798_761_599)  // 2026-12-31T23:59:59Z

test "a dated call is read however its start is dressed" {
  start = each("2026-12-31T23:59:59Z", "2026-12-31 23:59:59")
  cell = each(start, " {start} ", "\"{start}\"", "\" {start} \"")
  ending = each("", "\r", ",a", `,19" rack`, ",\"a\rb\"")
  expect read_dated("+4420,060,{cell}{ending}")
    == Call { number: "4420", seconds: 60, start: new_years_eve }
}

test "a start that's missing, in another form or doesn't exist is a bad time" {
  expect read_dated(each("44,60", "44,60,", "44,60,,2026-12-31 23:59:59")) fails :bad_time
  start = each(
    "2026-12-31",
    "2026-12-31T23:59:59",
    "2026-12-31 23:59:59Z",
    "2026-12-31t23:59:59z",
    "2026-12-31T23:59Z",
    "2026-12-31T23:59:59.000Z",
    "2026-12-31T23:59:59+00:00",
    "2026-12-31  3:59:59",
    "2026-12-31 23:59.59",
    "2026/12/31 23:59:59",
    "2027-02-29 00:00:00",
    "2026-12-31 24:00:00",
    "2026-12-31 23:59:60",
    "1798761599",
    `"2026-12-31 23:59:59`,
    `2026-12-31 23:59:59"`,
    ` "2026-12-31 23:59:59"`,
    `"2026-12-31 23:59:59" ,a`,
    `"2026-12-31 23:59:59,a"`,
    `"2026-12-31 23:59:59"",a"`,
    `19" rack`,
  )
  expect read_dated("44,60,{start}") fails :bad_time
}

test "only a dated call's number is limited to 20 digits" {
  (longest, start) = ("4".repeat(20), "2026-12-31 23:59:59")
  expect read_dated("+{longest},60,{start}").number == longest
  expect read_dated("{longest}4,{each("60", "soon")},{each(start, "\"")}") fails :bad_number
  expect read_undated("{longest}4,60").number == "{longest}4"
}

fn fault_of(line: [u8], is_dated: Bool) -> Unmatched? {
  _ = read_call(line, is_dated) catch reason { return reason }
  none
}

test "a line's other faults come before a bad time" (marks: List<Mark>) {
  line = each("", "44", "44,", "44,60", "44,60,") + marks.map(mark => mark.text).join("")
  expect fault_of(line, true) == (fault_of(line, false) else :bad_time)
}

test "a start is read as it was written" (
  date: Date,
  hour: time.Hour,
  second: time.MinuteOrSecond,
) {
  clock = "{hour.zero_pad(2)}:07:{second.zero_pad(2)}"
  expect read_dated("44,60,{date}{each("T{clock}Z", " {clock}")}").start
    == date.start_of_day() + Duration.from_seconds(hour * 3_600 + 7 * 60 + second)
}

type StartPosition = Int where 0 <= it < 19

test "a start with any byte changed is only read if it's still a time" (
  at: StartPosition,
  byte: u8,
) {
  var cell = copy "2026-12-31 23:59:59".bytes
  cell[at] = byte
  if read_start(cell) is some(start) {
    expect time.format(start)[..19].replace("T", " ") == cell.utf8_lossy()
  }
}
