// Adds up an extract's calls by destination, a line at a time.
import ./calls { Call, CallSeconds, Unmatched }
import ./terms { Agreement, Destination, DestinationName, Percent, Price, max_prefix_digits }
import ./timeline { Disorder, Timeline, Window }
import ./variance { max_call_seconds, max_calls }

pub type CallCount = Int where 0 <= it <= max_calls

// How many lines were unmatched for each reason that occurred, in the order that they first did.
pub type ReasonCounts = Map<Unmatched, CallCount>

// The calls to one destination.
pub data Traffic {
  name: DestinationName,
  price_per_minute: Price,
  calls: CallCount = 0,
  seconds: Size = 0,
} where seconds <= calls * max_call_seconds

// `traffic` has an item for each of the agreement's destinations, and `by_prefix` has their
// positions.
pub type Tally {
  // An agreement can take megabytes, so it isn't copied here, and only claims can read this one.
  // The code reads the two terms below it, which are proved to be the agreement's.
  pub readonly agreement: ProofOnly<Agreement>,
  pub readonly threshold_percent: Percent,
  pub readonly dated_calls: Bool,

  pub readonly window: Window,
  pub readonly timeline: Timeline = Timeline.new(),  // It stays empty unless the calls are dated.
  pub readonly traffic: List<Traffic>,
  pub readonly unmatched: CallCount = 0,
  pub readonly unmatched_by_reason: ReasonCounts = Map(),
  pub readonly lines: CallCount = 0,
  pub readonly has_call: Bool = false,  // Whether any line was read as a call, matched or not.
  by_prefix: Map<Text, Size>,
}
  claim @traffic.sum(each => each.calls) + @unmatched == @lines
  claim @unmatched_by_reason.values().sum() == @unmatched
  claim every _, count in @unmatched_by_reason { count > 0 }
  claim @threshold_percent == @agreement.threshold_percent
    and @dated_calls == @agreement.dated_calls
  claim @traffic.size == @agreement.destinations.size
    and every at, destination in @agreement.destinations {
      @traffic[at].name == destination.name
        and @traffic[at].price_per_minute == destination.price_per_minute
    }
  claim is_index_of(@by_prefix, @agreement.destinations)
  claim @dated_calls or @timeline.span is none

  // No dated call counts outside its own month, or before it could have been made.
  claim every call in @timeline.calls { call.start is some(start) and @window.has(start) }

// Whether the tally's numbers are those of `lines`.
pub spec fn Tally.counts(self, lines: [[u8]]) -> Bool {
  opaque

  matched = matched_calls(lines, @agreement, @window)
  @lines == lines.size
    and @has_call == has_any_call(lines, @agreement)
    and @unmatched == lines.size - matched.size
    and (not @dated_calls or @timeline.calls == matched)
    and every at, traffic in @traffic {
      traffic.calls == matched.count(call => counts_toward(call, @agreement, at))
        and traffic.seconds == matched.sum(call => seconds_toward(call, @agreement, at))
    }
}

spec fn is_index_of(by_prefix: Map<Text, Size>, destinations: [Destination]) -> Bool {
  has_all = every at, destination in destinations {
    every prefix in destination.prefixes { by_prefix.get(prefix) is some(found) and found == at }
  }

  has_no_others = every prefix, at in by_prefix {
    at < destinations.size and any own in destinations[at].prefixes { own == prefix }
  }

  has_all and has_no_others
}

pub fn Tally.new(agreement: Agreement, window: Window) -> Tally {
  claim result.agreement == agreement and result.window == window
  claim result.lines == 0 and result.counts([])

  traffic = agreement.destinations.map(destination => {
    Traffic { name: destination.name, price_per_minute: destination.price_per_minute }
  })

  Tally {
    agreement: proof_only(agreement),
    threshold_percent: agreement.threshold_percent,
    dated_calls: agreement.dated_calls,
    window,
    traffic,
    by_prefix: index(agreement.destinations),
  }
}

fn index(destinations: [Destination]) -> Map<Text, Size> {
  claim is_index_of(result, destinations)

  var by_prefix = Map<Text, Size>()
  for at, destination in destinations {
    for done, prefix in destination.prefixes {
      invariant every earlier in 0..at {
        every other in destinations[earlier].prefixes {
          by_prefix.get(other) is some(found) and found == earlier
        }
      }

      invariant every i in 0..done {
        by_prefix.get(destination.prefixes[i]) is some(found) and found == at
      }

      invariant every other, found in by_prefix {
        found <= at and any own in destinations[found].prefixes { own == other }
      }

      if by_prefix.put(prefix, at) is not none { panic("a saved agreement repeats no prefix") }
    }
  }

  by_prefix
}

// Whether there's a call, and the destination at `at` has the longest prefix of its number.
pub spec fn counts_toward(matched: Call?, agreement: Agreement, at: Int) -> Bool {
  matched is some(call) and agreement.is_destination_of(at, call.number)
}

pub spec fn seconds_toward(matched: Call?, agreement: Agreement, at: Int) -> Int {
  if counts_toward(matched, agreement, at) { matched?.seconds else 0 } else { 0 }
}

// The line's call, if its number begins with any of the agreement's prefixes. A dated call also has
// to start in the window, and to differ from the `earlier` ones that were matched.
pub spec fn match_on(line: [u8], agreement: Agreement, window: Window, earlier: [Call]) -> Call? {
  call = try calls.call_on(line, agreement.dated_calls)
  if agreement.has_no_prefix_over(0, call.number) { return none }
  if not agreement.dated_calls { return call }
  if window.has(try call.start) and not earlier.has(call) { call } else { none }
}

pub spec fn matched_calls(lines: [[u8]], agreement: Agreement, window: Window) -> [Call] {
  last = lines.last() else return []
  earlier = matched_calls(lines[..lines.size - 1], agreement, window)
  if match_on(last, agreement, window, earlier) is some(call) { earlier + [call] } else { earlier }
}

// The call that would be matched if this were the next line.
pub spec fn Tally.next_match(self, line: [u8]) -> Call? {
  match_on(line, @agreement, @window, @timeline.calls)
}

pub spec fn Tally.unmatched_for(self, reason: Unmatched) -> Int {
  @unmatched_by_reason.get(reason) else 0
}

// Whether any of the lines can be read as a call, even one that isn't matched.
pub spec fn has_any_call(lines: [[u8]], agreement: Agreement) -> Bool {
  lines.count(line => calls.call_on(line, agreement.dated_calls) is not none) > 0
}

// Counts the line toward its destination, or else as unmatched, and then returns why.
pub fn Tally.add_line(edit self, line: [u8]) -> Unmatched? fails Disorder {
  require @lines < max_calls
  claim succeeds or @dated_calls
  claim if succeeds { @lines == old @lines + 1 }
  claim @traffic.size == (old @traffic).size
    and every at in 0..@traffic.size { @traffic[at].calls >= (old @traffic)[at].calls }
  claim @agreement == old @agreement and @window == old @window

  // The call and its seconds go to the destination with the longest prefix, and to no other.
  claim if succeeds {
    matched = (old self).next_match(line)
    every at in 0..@traffic.size {
      @traffic[at].calls == (old @traffic)[at].calls + Int(counts_toward(matched, @agreement, at))
        and @traffic[at].seconds
          == (old @traffic)[at].seconds + seconds_toward(matched, @agreement, at)
    }
  }

  claim if succeeds and @dated_calls {
    earlier = old @timeline.calls
    @timeline.calls
      == if (old self).next_match(line) is some(call) { earlier + [call] } else { earlier }
  }

  claim @has_call == (old @has_call or calls.call_on(line, @dated_calls) is not none)
  claim if succeeds {
    (result is none) == ((old self).next_match(line) is not none)
  }

  claim if succeeds {
    if result is none {
      @unmatched == old @unmatched
    } else {
      @unmatched == old @unmatched + 1 and @traffic == old @traffic
    }
  }

  claim if succeeds {
    every reason: Unmatched {
      @unmatched_for(reason) == (old self).unmatched_for(reason) + Int(result == reason)
    }
  }

  call = calls.read_call(line, @dated_calls) catch reason { return @add_unmatched(reason) }
  @has_call = true
  if call.start is some(start) and @window.fault(start) is some(reason) {
    return @add_unmatched(reason)
  }

  at = @destination_of(call.number) else return @add_unmatched(:no_destination)
  if @dated_calls and not @timeline.add(call) { return @add_unmatched(:duplicate) }

  @add_call(at, call.seconds)
  none
}

fn Tally.add_unmatched(edit self, reason: Unmatched) -> Unmatched {
  @unmatched_by_reason.get_or_insert(reason, 0) += 1
  @unmatched += 1
  @lines += 1
  reason
}

fn Tally.add_call(edit self, at: Size, seconds: CallSeconds) {
  claim @traffic[at].calls == (old @traffic)[at].calls + 1
  claim @traffic[at].seconds == (old @traffic)[at].seconds + seconds
  claim every other in 0..@traffic.size { other == at or @traffic[other] == (old @traffic)[other] }

  edit traffic = @traffic[at]
  traffic.calls += 1
  traffic.seconds += seconds
  @lines += 1
}

// Returns the position of the destination that has the longest prefix of `number`.
fn Tally.destination_of(self, number: Str) -> Size? {
  claim (result is none) == @agreement.has_no_prefix_over(0, number)
  claim if result is some(at) { @agreement.is_destination_of(at, number) }
  claim every at in 0..@traffic.size {
    if @agreement.is_destination_of(at, number) { result == at }
  }

  for size in reverse 1..=min(number.size, max_prefix_digits) {
    // Longer prefixes were tried first, so the first that's found is the longest.
    invariant @agreement.has_no_prefix_over(size, number)

    if @by_prefix.get(number[..size]) is some(at) { return at }
  }

  none
}
