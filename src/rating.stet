// Adds up an extract's calls by destination, a line at a time.
import ./calls { CallSeconds, Unmatched }
import ./terms { Agreement, DestinationName, Price, max_prefix_digits }
import ./variance { max_call_seconds, max_calls }

pub type CallCount = Int where 0 <= it <= max_calls

// The calls to one destination.
pub data Traffic {
  name: DestinationName,
  price_per_minute: Price,
  calls: CallCount = 0,
  seconds: Size = 0,
} where seconds <= calls * max_call_seconds

// `traffic` has an item for each of the agreement's destinations, and `by_prefix` has their
// positions.
pub type Tally {
  pub readonly traffic: List<Traffic>,
  pub readonly unmatched: CallCount = 0,
  pub readonly lines: CallCount = 0,
  by_prefix: Map<Text, Size>,
}
  claim @traffic.sum(each => each.calls) + @unmatched == @lines

pub fn Tally.new(agreement: Agreement) -> Tally {
  claim result.lines == 0

  var by_prefix = Map<Text, Size>()
  for at, destination in agreement.destinations {
    for prefix in destination.prefixes { by_prefix[prefix] = at }
  }

  traffic = agreement.destinations.map(destination => {
    Traffic { name: destination.name, price_per_minute: destination.price_per_minute }
  })

  Tally { traffic, by_prefix }
}

// Counts the line toward its destination, or else as unmatched, and then returns why.
pub fn Tally.add_line(edit self, line: [u8]) -> Unmatched? {
  require @lines < max_calls
  claim @lines == old @lines + 1
  claim @traffic.size == (old @traffic).size
    and every at in 0..@traffic.size { @traffic[at].calls >= (old @traffic)[at].calls }
  claim if result is none {
    @unmatched == old @unmatched
  } else {
    @unmatched == old @unmatched + 1 and @traffic == old @traffic
  }

  call = calls.read_call(line) catch reason { return @add_unmatched(reason) }
  at = @destination_of(call.number) else return @add_unmatched(:no_destination)
  @add_call(at, call.seconds)
  none
}

fn Tally.add_unmatched(edit self, reason: Unmatched) -> Unmatched {
  @unmatched += 1
  @lines += 1
  reason
}

fn Tally.add_call(edit self, at: Size, seconds: CallSeconds) {
  claim @traffic[at].calls == (old @traffic)[at].calls + 1
  claim @traffic[at].seconds == (old @traffic)[at].seconds + seconds
  claim every other in 0..@traffic.size { other == at or @traffic[other] == (old @traffic)[other] }

  edit traffic = @traffic[at]
  traffic.calls += 1
  traffic.seconds += seconds
  @lines += 1
}

// Returns the position of the destination that has the longest prefix of `number`.
fn Tally.destination_of(self, number: Str) -> Size? {
  for size in reverse 1..=min(number.size, max_prefix_digits) {
    if @by_prefix.get(number[..size]) is some(at) { return at }
  }

  none
}
