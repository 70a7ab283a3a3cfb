// A thousand minutes at ten cents, so 100.00 is expected.
const hundred = Usage { seconds: 60_000, price_per_minute: 0.10 }

test "a charge up to the threshold is accepted" {
  expect disputed(each(0, 50, 100, 101.99, 102), hundred, 2) == 0
}

test "only what's over the threshold is disputed" {
  expect disputed(102.01, hundred, 2) == 0.01
  expect disputed(110, hundred, 2) == 8
  expect disputed(110, hundred, 0) == 10
  expect disputed(110, hundred, 0.25) == 9.75
}

test "the result is rounded down, and nothing before it is rounded" {
  // 10.004 is expected, and 10.20408 is allowed.
  usage = Usage { seconds: 60_024, price_per_minute: 0.01 }
  expect usage.expected() == 10.004
  expect disputed(10.21, usage, 2) == 0
  expect disputed(10.22, usage, 2) == 0.01
}

test "nothing is disputed of a credit, with or without calls" {
  usage = Usage { ..hundred, seconds: each(0, 60_000, max_calls * max_call_seconds) }
  expect disputed(each(-0.01, -110, -10_000_000_000), usage, 2) == 0
}

test "the largest amounts are in range" {
  most = Usage { seconds: max_calls * max_call_seconds, price_per_minute: 1_000 }
  expect most.expected() == 201_600_000_000_000
  expect disputed(10_000_000_000, most, 100) == 0
  expect disputed(10_000_000_000, Usage { ..most, seconds: 60 }, 100) == 9_999_998_000
}
