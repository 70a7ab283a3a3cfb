// When an upload's dated calls may start, and which of them have been seen before.
import time { YearMonth }
import ./calls { Call, Unmatched }

pub const max_calls_per_second = 10_000

// The invoice's month, and when its upload began.
pub data Window { month: YearMonth, began_at: Moment }

pub spec fn Window.has(self, start: Moment) -> Bool {
  time.date(start).year_month() == @month and start <= @began_at
}

// Returns why a call that starts then doesn't count, if it doesn't.
pub fn Window.fault(self, start: Moment) -> Unmatched? {
  claim (result is none) == @has(start)

  if time.date(start).year_month() != @month { return :outside_month }
  if start > @began_at { :in_future } else { none }
}

// From the start of one call to the start of another, both included.
pub data Span { first: Moment, last: Moment } where first <= last

pub spec fn Span.has(self, start: Moment) -> Bool { @first <= start <= @last }

pub fn Span.overlaps(self, other: Span) -> Bool {
  claim result == any moment: Moment { @has(moment) and other.has(moment) }

  @first <= other.last and other.first <= @last
}

// The dated calls that have been matched. They come in order, so only those that start in the last
// second can come again, and only those are kept.
pub type Timeline {
  pub readonly calls: ProofOnly<List<Call>> = proof_only([]),
  pub readonly span: Span? = none,
  in_last_second: Set<Call> = Set(),
}
  // No call counts twice.
  claim every later in 0..@calls.size {
    every earlier in 0..later { @calls[earlier] != @calls[later] }
  }

  // The span runs from the first call's start to the last's, and has every call's.
  claim @span?.first == @calls.first()?.start and @span?.last == @calls.last()?.start
  claim every call in @calls {
    call.start is some(start) and @span is some(span) and span.has(start)
  }

  claim every call in @calls { call.start != @span?.last or @in_last_second.has(call) }
  claim every call in @in_last_second { call.start == @span?.last and @calls.has(call) }
  claim @in_last_second.size == @calls.count(call => call.start == @span?.last)

  // Memory doesn't grow with the extract.
  claim @in_last_second.size <= max_calls_per_second

pub fn Timeline.new() -> Timeline { Timeline {} }

// Why an extract can't be checked for duplicates.
pub type Disorder = out_of_order | crowded_second

// Returns false for a call that's already there.
pub fn Timeline.add(edit self, call: Call) -> Bool fails Disorder {
  proved require call.start is not none
  claim if succeeds { result == not (old @calls).has(call) }
  claim @calls == if succeeds and result { old @calls + [call] } else { old @calls }

  // It only refuses a call that's out of order, or that would be its second's 10,001st.
  claim fails
    == ((old @span is some(span) and call.start is some(start) and start < span.last)
      or (not (old @calls).has(call)
        and (old @calls).count(other => other.start == call.start) >= 10_000))

  start = call.start else panic("only a dated call is added")
  if @span is some(span) {
    if start < span.last { fail Disorder.out_of_order }
    if start > span.last { @in_last_second.clear() }
  }

  if @in_last_second.has(call) { return false }
  if @in_last_second.size == max_calls_per_second { fail Disorder.crowded_second }
  @in_last_second.add(call)
  @span = Span { first: @span?.first else start, last: start }
  @calls = proof_only(@calls + [call])
  true
}

// So invoices whose spans don't overlap have no call in common.
pub proof fn a_shared_call_is_an_overlap(one: Timeline, other: Timeline, call: Call) {
  require one.calls.has(call), other.calls.has(call)
  claim one.span is some(own) and other.span is some(theirs) and own.overlaps(theirs)
}
