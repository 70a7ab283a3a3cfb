// What we've agreed with a partner: a price for each destination, and a tolerance.
import json { Json }
import unicode

// The upper limits here are far above any real agreement's, and keep all the arithmetic in range.
pub const max_destinations = 5_000
pub const max_prefix_digits = 15  // No international number is longer.

pub type Price = Decimal(6) where 0 <= it <= 1_000
pub type Percent = Decimal(2) where 0 <= it <= 100

pub type DestinationName = Text
  where is_destination_name(it), "must be 1 to 100 bytes on one line, with no spaces around them"

pub type Prefix = Text
  where it.size <= max_prefix_digits and is_digits(it), "must be 1 to 15 digits"

fn is_destination_name(name: Str) -> Bool {
  1 <= name.size <= 100
    and unicode.trim(name) == name
    and not name.chars.any(char => char.is_unsafe_to_print())
}

pub fn is_digits(text: Str) -> Bool {
  not text.is_empty() and text.bytes.all(byte => byte.is_digit())
}

// The calls whose numbers begin with one of `prefixes`, unless another destination has a longer
// one.
pub data Destination { name: DestinationName, prefixes: List<Prefix>, price_per_minute: Price }

// With `dated_calls`, each call has a start, and only counts once and in its own month.
pub data Agreement {
  threshold_percent: Percent,
  destinations: List<Destination>,
  dated_calls: Bool = false,
} where destinations.size <= max_destinations, "may have at most 5,000 destinations"

pub Agreement is Json

pub spec fn have_distinct_names(destinations: [Destination]) -> Bool {
  every later in 0..destinations.size {
    every earlier in 0..later { destinations[earlier].name != destinations[later].name }
  }
}

pub spec fn have_distinct_prefixes(destinations: [Destination]) -> Bool {
  every later in 0..destinations.size {
    every earlier in 0..later {
      every prefix in destinations[later].prefixes {
        not destinations[earlier].prefixes.has(prefix)
      }
    }
  }
}

// Whether no charge and no call could have two prices.
pub spec fn Agreement.is_unambiguous(self) -> Bool {
  have_distinct_names(@destinations) and have_distinct_prefixes(@destinations)
}

// Whether no prefix of `number` in the agreement has more than `size` digits.
pub spec fn Agreement.has_no_prefix_over(self, size: Int, number: [u8]) -> Bool {
  every destination in @destinations {
    every prefix in destination.prefixes { prefix.size <= size or not number.starts_with(prefix) }
  }
}

// Whether the destination at `at` has the longest prefix of `number`.
pub spec fn Agreement.is_destination_of(self, at: Int, number: [u8]) -> Bool {
  0 <= at < @destinations.size and any prefix in @destinations[at].prefixes {
    number.starts_with(prefix) and @has_no_prefix_over(prefix.size, number)
  }
}

// Something that's in an agreement twice, so that a call or a charge could have two prices.
// `at` is the position of the destination that repeats it.
pub type Repeat = name(at: Int) | prefix(at: Int)

pub fn Agreement.first_repeat(self) -> Repeat? {
  claim if result is none { @is_unambiguous() }

  var names = Set<Text>(), prefixes = Set<Text>()
  for at, destination in @destinations {
    invariant every earlier in 0..at { names.has(@destinations[earlier].name) }
    invariant every earlier in 0..at {
      every prefix in @destinations[earlier].prefixes { prefixes.has(prefix) }
    }

    if names.has(destination.name) { return :name(at) }
    names.add(destination.name)
    for done, prefix in destination.prefixes {
      invariant every earlier in 0..at {
        every other in @destinations[earlier].prefixes { prefixes.has(other) }
      }

      invariant every i in 0..done { prefixes.has(destination.prefixes[i]) }
      invariant every earlier in 0..at {
        every i in 0..done {
          not @destinations[earlier].prefixes.has(destination.prefixes[i])
        }
      }

      if prefixes.has(prefix) { return :prefix(at) }
      prefixes.add(prefix)
    }
  }

  none
}
