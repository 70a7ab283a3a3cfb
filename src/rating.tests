import ./scenes { december }
import ./terms { Destination }

fn agreement_of(prefixes: [Text]) -> Agreement {
  destinations = prefixes.map(prefix => {
    Destination { name: "to {prefix}", prefixes: [prefix], price_per_minute: 1 }
  })

  Agreement { threshold_percent: 0, destinations }
}

test "a call counts toward the longest prefix of its number" {
  var tally = Tally.new(agreement_of(["447", "44", "447123456789012"]), december)
  for line in ["447700,60", "447,1", "4420,30", "4471234567890129,0"] {
    expect tally.add_line(line) is none
  }

  expect tally.traffic.map(each => (each.calls, each.seconds)) == [(2, 61), (1, 30), (1, 0)]
}

test "a line with no destination, or no call, is unmatched" {
  var tally = Tally.new(agreement_of(["44"]), december)
  expect tally.add_line("4,60") == :no_destination
  expect tally.add_line("44,soon") == :bad_seconds
  expect tally.unmatched == 2 and tally.lines == 2 and tally.traffic[0].calls == 0
}

// With so few digits, prefixes often overlap.
type Digits = List<Bool> where 1 <= it.size <= 4

fn spell(digits: Digits) -> Text {
  digits.map(is_one => if is_one { "1" } else { "2" }).join("")
}

test "a tally agrees with a search of every prefix" (
  codes: List<Digits>,
  made: List<(Digits, CallSeconds)>,
) {
  prefixes = Set.of(codes.map(spell)).keys()
  var tally = Tally.new(agreement_of(prefixes), december)
  for (number, seconds) in made { _ = tally.add_line("{spell(number)},{seconds}") }

  for at, prefix in prefixes {
    own = made.filter(((digits, _)) => {
      number = spell(digits)
      number.starts_with(prefix)
        and not prefixes.any(other => other.size > prefix.size and number.starts_with(other))
    })

    expect tally.traffic[at].calls == own.size
    expect tally.traffic[at].seconds == own.sum(call => Int(call.1))
  }

  expect tally.lines == made.size
}
