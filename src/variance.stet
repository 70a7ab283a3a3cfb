// How much of one destination's charge is disputed. Nothing is rounded until the last step.
must not panic

import ./terms { Percent, Price }

// These limits are far above any real invoice's, and keep all the arithmetic in range.
pub const max_calls = 20_000_000
pub const max_call_seconds = 7 * 24 * 3_600

pub type Money = Decimal(2)
pub type Amount = Money where 0 <= it <= 10_000_000_000
pub type SignedAmount = Money where -10_000_000_000 <= it <= 10_000_000_000
pub type Seconds = Int where 0 <= it <= max_calls * max_call_seconds

// The time that was spent on calls to one destination, and its agreed price.
pub data Usage { seconds: Seconds, price_per_minute: Price }

// A price counts millionths for a minute, so a cent is this many of them for a second.
const parts_per_cent = 60 * 10_000
const hundred_percent: Percent = 100

// The spec's formula, invoiced − expected × (1 + threshold), in six-billionths of a cent. In that
// unit it's always a whole number.
spec fn exact_excess(invoiced: SignedAmount, usage: Usage, threshold: Percent) -> Int {
  invoiced.units * 6_000_000_000
    - usage.seconds * usage.price_per_minute.units * (10_000 + threshold.units)
}

// Whether `disputed` is that excess rounded down to a cent, or zero if the excess is negative.
pub spec fn is_the_excess(
  disputed: Amount,
  invoiced: SignedAmount,
  usage: Usage,
  threshold: Percent,
) -> Bool {
  excess = exact_excess(invoiced, usage, threshold)
  if excess < 0 { return disputed == 0 }
  disputed.units * 6_000_000_000 <= excess < (disputed.units + 1) * 6_000_000_000
}

pub fn disputed(invoiced: SignedAmount, usage: Usage, threshold: Percent) -> Amount {
  claim is_the_excess(result, invoiced, usage, threshold)
  claim if invoiced < 0 { result == 0 } else { result <= invoiced }

  // A dispute never leaves the partner with less than the agreed price of its calls.
  claim if result > 0 {
    (invoiced.units - result.units) * 600_000 >= usage.seconds * usage.price_per_minute.units
  }

  // We never accept a charge for nothing.
  claim if usage.seconds == 0 and invoiced >= 0 { result == invoiced }

  scale = i128(parts_per_cent) * hundred_percent.units
  allowed = usage.cost_in_parts() * (hundred_percent.units + threshold.units)
  excess = i128(invoiced.units) * scale - allowed
  if excess <= 0 { 0 } else { Money.units(Int(excess / scale)) }
}

fn Usage.cost_in_parts(self) -> i128 { i128(@seconds) * @price_per_minute.units }

pub type Expected = Decimal(4)

// The expected amount to the nearest hundredth of a cent. It's only for people to read.
pub fn Usage.expected(self) -> Expected {
  claim -3_000 < result.units * 6_000 - @seconds * @price_per_minute.units <= 3_000

  step = i128(parts_per_cent / 100)
  Expected.units(Int((@cost_in_parts() + step / 2) / step))
}
