import sim
import ./scenes { december }
import ./terms { Agreement, Destination }

const agreement = Agreement {
  threshold_percent: 2,
  destinations: [
    Destination { name: "UK", prefixes: ["44"], price_per_minute: 1 },
    Destination { name: "France", prefixes: ["33"], price_per_minute: 2 },
    Destination { name: "Spain", prefixes: ["34"], price_per_minute: 3 },
  ],
}

fn review_of(charged: [(Str, SignedAmount)], lines: [Str]) -> Review {
  var tally = Tally.new(agreement, december)
  for line in lines { _ = tally.add_line(line) }
  charges = charged.map(((destination, amount)) => Charge { destination, amount })
  Review.new(charges, tally)
}

fn Review.outcome(self) -> Text {
  @findings.map(each => "{each.destination} {each.disputed} of {each.invoiced}").join(", ")
}

test "a low charge for one destination doesn't offset a high one for another" {
  review = review_of([("France", 150), ("UK", 110)], ["44,6000", "33,6000", "1,60"])
  expect review.outcome() == "UK 8.00 of 110.00, France 0.00 of 150.00"
  expect review.invoiced == 260 and review.disputed == 8
  expect (review.lines, review.matched, review.unmatched) == (3, 2, 1)
}

test "a charge that's split in two is allowed its calls only once" {
  expect review_of([("UK", 100), ("UK", 100)], ["44,6000"]).outcome() == "UK 98.00 of 200.00"
}

test "a charge with no calls, or for a destination that wasn't agreed, is all disputed" {
  review = review_of([("Mars", 5), ("Spain", 7), ("Mars", 1)], [])
  expect review.outcome() == "Spain 7.00 of 7.00, Mars 6.00 of 6.00"
  expect review.findings.map(finding => finding.is_agreed) == [true, false]
}

test "calls that weren't charged for are shown, and accepted" {
  expect review_of([], ["33,60"]).outcome() == "France 0.00 of 0.00"
}

test "a credit is added to its own destination's charges, wherever it comes" {
  var charged: List<(Str, SignedAmount)> = [("UK", 100), ("UK", 15)]
  charged.insert(each(0..3), ("UK", -5))
  expect review_of(charged, ["44,6000"]).outcome() == "UK 8.00 of 110.00"
}

test "a destination that adds up to zero is only listed if it has calls" {
  charged: List<(Str, SignedAmount)> = [
    ("UK", 1),
    ("Spain", 2),
    ("Mars", -3),
    ("UK", -1),
    ("Spain", -2),
    ("Mars", 3),
  ]
  expect review_of(charged, ["44,60"]).outcome() == "UK 0.00 of 0.00"
}

test "credits may bring the total down to what's disputed, and no further" {
  review = review_of([("UK", 110), ("Refund", -102)], ["44,6000"])
  expect review.outcome() == "UK 8.00 of 110.00, Refund 0.00 of -102.00"
  expect review.invoiced == 8 and review.disputed == 8
  expect review_of(
    [("UK", 110), (each("Refund", "France"), -102.01)],
    ["44,6000"],
  ) fails OverCredited { invoiced: 7.99, disputed: 8 }
}

table Place | title: Str | prefix: Str | cents_a_minute: Int {
  uk        | "UK"       | "44"        | 100
  france    | "France"   | "33"        | 200
  mars      | "Mars"     | "99"        | 0
}

test "each destination gets its own charges and calls" (
  charged: List<(Place, u16)>,
  made: List<(Place, u8)>,
) {
  lines = made.map(((place, seconds)) => "{place.prefix}123,{seconds}")
  review = review_of(
    charged.map(((place, cents)) => (place.title, Amount.units(Int(cents)))),
    lines.map(line => line[..]),
  )

  for place in Place.all {
    invoiced = charged.filter(each => each.0 == place).sum(each => Int(each.1))
    seconds = made.filter(each => each.0 == place).sum(each => Int(each.1))
    allowed = (seconds * place.cents_a_minute * 102).ceil_div(60 * 100)
    found = review.findings.filter(finding => finding.destination == place.title)
    expect found.size <= 1
    expect found.sum(finding => finding.invoiced.units) == invoiced
    expect found.sum(finding => finding.disputed.units) == max(invoiced - allowed, 0)
  }

  expect review.unmatched == made.count(each => each.0 is :mars)
}

test "a credit never makes a dispute larger" (
  charged: List<(Place, u16)>,
  credits: List<(Place, u8)>,
  made: List<(Place, u8)>,
) {
  texts = made.map(((place, seconds)) => "{place.prefix}123,{seconds}")
  lines = texts.map(line => line[..])
  var charges = charged.map(((place, cents)) => (place.title, SignedAmount.units(Int(cents))))
  var before = review_of(charges, lines)
  for (place, cents) in credits {
    if cents > before.invoiced.units { continue }  // The charges would add up to less than zero.

    charges.insert(Sim.below(charges.size + 1), (place.title, SignedAmount.units(-Int(cents))))
    after = review_of(charges, lines) catch OverCredited(over) {
      expect over.invoiced < over.disputed <= before.disputed
      return
    }

    expect after.disputed <= before.disputed
    expect after.disputes().all(later => before.findings.any(earlier => {
      earlier.destination == later.destination and earlier.disputed >= later.disputed
    }))

    before = after
  }
}
