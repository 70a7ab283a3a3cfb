fn moment(text: Str) -> Moment { time.parse(text) else panic("{text} isn't a time") }

test "a month's calls run from its first second to its last" {
  month = YearMonth { year: 2026, month: 12 }
  window = Window { month, began_at: moment("2028-01-07T12:00:00Z") }
  expect window.fault(moment(each("2026-12-01T00:00:00Z", "2026-12-31T23:59:59Z"))) is none
  outside = each("2026-11-30T23:59:59Z", "2027-01-01T00:00:00Z", "2027-12-15T00:00:00Z")
  expect window.fault(moment(outside)) == :outside_month
}

test "a call may start as late as its upload began" {
  month = YearMonth { year: 2027, month: 1 }
  window = Window { month, began_at: moment("2027-01-07T12:00:00Z") + each(0ms, 999ms) }
  expect window.fault(moment("2027-01-07T12:00:00Z")) is none
  expect window.fault(moment("2027-01-07T12:00:01Z")) == :in_future
  expect window.fault(moment("9999-01-01T00:00:00Z")) == :outside_month
}

// With so few, calls are often alike.
type Few = Int where 0 <= it <= 2

test "a timeline agrees with a list of every call" (drawn: List<(Few, Few, Few)>) {
  var timeline = Timeline.new(), kept = List<Call>(), latest = Moment.epoch()
  for (digit, seconds, step) in drawn {
    start = latest + Duration.from_seconds(step - 1)
    call = Call { number: "44{digit}", seconds, start }
    if start < latest and not kept.is_empty() {
      expect timeline.add(call) fails :out_of_order
      continue
    }

    expect timeline.add(call) == not kept.has(call)
    kept.push_unique(call)
    latest = start
  }

  starts = kept.filter_map(call => call.start)
  expect timeline.span?.first == starts.min() and timeline.span?.last == starts.max()
}

fn Timeline.add_at(edit self, number: Int, second: Int) -> Bool {
  @add(Call { number: "{number}", seconds: 60, start: Moment.from_seconds(second) })
}

test "each second has room for 10,000 calls, and for any duplicates of them" {
  var timeline = Timeline.new()
  for second in 0..2 {
    for number in 0..10_000 { expect timeline.add_at(number, second) }
    expect not timeline.add_at(0, second) and not timeline.add_at(9_999, second)
    expect timeline.add_at(10_000, second) fails :crowded_second
  }
}
