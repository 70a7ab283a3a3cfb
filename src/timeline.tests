fn moment(text: Str) -> Moment { time.parse(text) else panic("{text} isn't a time") }

test "a month's calls run from its first second to its last" {
  month = YearMonth { year: 2026, month: 12 }
  window = Window { month, began_at: moment("2028-01-07T12:00:00Z") }
  expect window.fault(moment(each("2026-12-01T00:00:00Z", "2026-12-31T23:59:59Z"))) is none
  outside = each("2026-11-30T23:59:59Z", "2027-01-01T00:00:00Z", "2027-12-15T00:00:00Z")
  expect window.fault(moment(outside)) == :outside_month
}

test "a call may start as late as its upload began" {
  month = YearMonth { year: 2027, month: 1 }
  window = Window { month, began_at: moment("2027-01-07T12:00:00Z") + each(0ms, 999ms) }
  expect window.fault(moment("2027-01-07T12:00:00Z")) is none
  expect window.fault(moment("2027-01-07T12:00:01Z")) == :in_future
  expect window.fault(moment("9999-01-01T00:00:00Z")) == :outside_month
}
