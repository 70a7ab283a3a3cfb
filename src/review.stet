// Compares what an invoice charges with what its calls should cost.
part review_credits

import json { Json }
import server/store
import ./rating { CallCount, ReasonCounts, Tally }
import ./terms { DestinationName, Percent }
import ./timeline { Span }
import ./variance { Amount, Money, SignedAmount, Usage }

// One line of an invoice, which is a credit if it's below zero. If several name the same
// destination, they're added up.
pub data Charge { destination: DestinationName, amount: SignedAmount }

const max_charges = 5_000

pub type Charges = List<Charge>
  where it.size <= max_charges
      and Amount.of(it.sum(charge => max(charge.amount, 0))) is not none
      and it.sum(charge => charge.amount) >= 0,
    "may be at most 5,000 charges, which add up to at most 10,000,000,000 without the credits, and to at least 0 with them"

pub Charge is Json

// The outcome for one destination. One that isn't in the agreement has no calls and no price.
pub data Finding {
  destination: DestinationName,
  is_agreed: Bool,
  calls: CallCount,
  usage: Usage,
  invoiced: SignedAmount = 0,
  disputed: Amount = 0,
}

// `findings` has each destination that was called, or whose charges don't add up to zero. The
// totals are of those.
pub type Review {
  pub readonly threshold_percent: Percent,
  pub readonly findings: List<Finding>,
  pub readonly invoiced: Amount,
  pub readonly disputed: Amount,
  pub readonly lines: CallCount,
  pub readonly matched: CallCount,
  pub readonly unmatched: CallCount,

  // Only a review of dated calls has these, and it only has a span if any of them matched.
  pub readonly span: Span? = none,
  pub readonly unmatched_by_reason: ReasonCounts? = none,
}
  claim @disputed <= @invoiced
  claim @disputed == @findings.sum(finding => finding.disputed)
  claim @matched + @unmatched == @lines
  claim if @unmatched_by_reason is some(counts) { counts.values().sum() == @unmatched }

pub Review is store.Row

// Credits for some destinations have left the invoice's total below the disputes of the others.
pub data OverCredited { invoiced: Money, disputed: Money }

// Returns the review of an invoice that has these charges, and whose extract gave this tally. The
// terms in its last claim are defined at the end of this file.
pub fn Review.new(charges: Charges, tally: Tally) -> Review {
  // It only fails if the disputes come to more than the charges, and that takes a credit.
  claim fails
    == (judge(match_up(charges, tally), tally.threshold_percent).sum(finding => finding.disputed)
      > charges.sum(charge => charge.amount))
  claim if every charge in charges { charge.amount >= 0 } { succeeds }

  claim if succeeds {
    has_each_destination_once(result.findings, charges, tally)
      and result.has_totals_of(charges, tally)
      and result.follows_agreement(tally)
      and every finding in result.findings { finding.is_right(charges, tally) }
  }

  threshold_percent = tally.threshold_percent
  findings = judge(match_up(charges, tally), threshold_percent)
  invoiced = findings.sum(finding => finding.invoiced)
  disputed = findings.sum(finding => finding.disputed)
  if disputed > invoiced { fail OverCredited { invoiced, disputed } }

  Review {
    threshold_percent,
    invoiced,
    disputed,
    lines: tally.lines,
    matched: findings.sum(finding => finding.calls),
    unmatched: tally.unmatched,
    span: tally.timeline.span,
    unmatched_by_reason: if tally.dated_calls { tally.unmatched_by_reason } else { none },
    findings,
  }
}

// The findings that the month's sheet and the mail both list.
pub fn Review.disputes(self) -> List<Finding> {
  claim every finding in result { finding.disputed > 0 and @findings.has(finding) }
  claim every finding in @findings { finding.disputed == 0 or result.has(finding) }
  claim result.sum(finding => finding.disputed) == @disputed

  @findings.filter(finding => finding.disputed > 0)
}

// Works out each dispute, and leaves out the destinations that had no calls and come to zero.
fn judge(findings: [Finding], threshold_percent: Percent) -> List<Finding> {
  claim result.sum(finding => finding.invoiced) == findings.sum(finding => finding.invoiced)
  claim result.sum(finding => finding.calls) == findings.sum(finding => finding.calls)
  claim if every given in findings { given.invoiced >= 0 } {
    result.sum(finding => finding.disputed) <= result.sum(finding => finding.invoiced)
  }

  claim every finding in result {
    variance.is_the_excess(finding.disputed, finding.invoiced, finding.usage, threshold_percent)
  }

  claim every finding in result {
    any given in findings { finding == Finding { ..given, disputed: finding.disputed } }
  }

  claim every given in findings {
    (given.calls == 0 and given.invoiced == 0) or includes(result, given.destination)
  }

  claim if are_distinct(findings) { are_distinct(result) }

  findings.filter(finding => finding.calls > 0 or finding.invoiced != 0).map(finding => {
    disputed = variance.disputed(finding.invoiced, finding.usage, threshold_percent)
    Finding { ..finding, disputed }
  })
}

// Sets each destination's charges beside its calls. The agreement's destinations come first.
fn match_up(charges: Charges, tally: Tally) -> List<Finding> {
  claim result.sum(finding => finding.invoiced) == charges.sum(charge => charge.amount)
  claim result.sum(finding => finding.calls) == tally.traffic.sum(traffic => traffic.calls)
  claim are_distinct(result)
  claim result.size >= tally.traffic.size and every at, traffic in tally.traffic {
    result[at].destination == traffic.name and result[at].calls == traffic.calls
  }

  claim every charge in charges { includes(result, charge.destination) }
  claim every finding in result { finding.has_own_usage(tally) }
  claim every finding in result {
    finding.invoiced == charged_for(finding.destination, charges)
  }

  var findings = tally.traffic.map(traffic => {
    usage = Usage { seconds: traffic.seconds, price_per_minute: traffic.price_per_minute }
    Finding { destination: traffic.name, is_agreed: true, calls: traffic.calls, usage }
  })

  var positions = Map<Text, Size>()
  for at, finding in findings {
    invariant are_positions(positions, findings[..at])

    if positions.put(finding.destination, at) is not none {
      panic("a saved agreement repeats no name")
    }
  }

  for done, Charge { destination, amount } in charges {
    invariant are_positions(positions, findings)
    invariant findings.size >= tally.traffic.size and every at, traffic in tally.traffic {
      findings[at].destination == traffic.name and findings[at].calls == traffic.calls
    }

    invariant every i in 0..done { positions.has(charges[i].destination) }
    invariant every finding in findings { finding.has_own_usage(tally) }
    invariant every finding in findings {
      finding.invoiced == charged_for(finding.destination, charges[..done])
    }

    if positions.get(destination) is some(at) {
      findings[at].invoiced += amount
    } else {
      positions[destination] = findings.size
      usage = Usage { seconds: 0, price_per_minute: 0 }
      findings.push(Finding { destination, is_agreed: false, calls: 0, usage, invoiced: amount })
    }
  }

  findings
}

spec fn are_positions(positions: Map<Text, Size>, findings: [Finding]) -> Bool {
  has_all = every at, finding in findings {
    positions.get(finding.destination) is some(found) and found == at
  }

  has_no_others = every name, at in positions {
    at < findings.size and findings[at].destination == name
  }

  has_all and has_no_others
}

// Whether the finding has its own destination's calls and charges, and disputes just their excess.
spec fn Finding.is_right(self, charges: [Charge], tally: Tally) -> Bool {
  @has_own_usage(tally)
    and @invoiced == charged_for(@destination, charges)
    and variance.is_the_excess(@disputed, @invoiced, @usage, tally.agreement.threshold_percent)
}

// Whether each destination that was called, or whose charges don't add up to zero, appears once,
// and no other does.
spec fn has_each_destination_once(findings: [Finding], charges: [Charge], tally: Tally) -> Bool {
  has_called = every traffic in tally.traffic {
    traffic.calls == 0 or includes(findings, traffic.name)
  }

  has_charged = every charge in charges {
    charged_for(charge.destination, charges) == 0 or includes(findings, charge.destination)
  }

  has_no_others = every finding in findings { finding.calls > 0 or finding.invoiced != 0 }
  are_distinct(findings) and has_called and has_charged and has_no_others
}

spec fn Review.has_totals_of(self, charges: [Charge], tally: Tally) -> Bool {
  @invoiced == @findings.sum(finding => finding.invoiced)
    and @invoiced == charges.sum(charge => charge.amount)
    and @matched == @findings.sum(finding => finding.calls)
    and @lines == tally.lines
    and @unmatched == tally.unmatched
}

// Whether it has the agreement's threshold, and has the tally's span and reasons just when the
// agreement dates its calls.
spec fn Review.follows_agreement(self, tally: Tally) -> Bool {
  if @threshold_percent != tally.agreement.threshold_percent { return false }
  if tally.agreement.dated_calls {
    @span == tally.timeline.span and @unmatched_by_reason == tally.unmatched_by_reason
  } else {
    @span is none and @unmatched_by_reason is none
  }
}

spec fn charged_for(destination: Str, charges: [Charge]) -> Money {
  charges.filter(charge => charge.destination == destination).sum(charge => charge.amount)
}

// Whether the finding has its own destination's calls, seconds and price, or none of them if that
// isn't in the agreement.
spec fn Finding.has_own_usage(self, tally: Tally) -> Bool {
  if @is_agreed {
    any traffic in tally.traffic {
      traffic.name == @destination
        and traffic.calls == @calls
        and traffic.seconds == @usage.seconds
        and traffic.price_per_minute == @usage.price_per_minute
    }
  } else {
    @calls == 0
      and @usage.seconds == 0
      and @usage.price_per_minute == 0
      and every traffic in tally.traffic { traffic.name != @destination }
  }
}

spec fn are_distinct(findings: [Finding]) -> Bool {
  every later in 0..findings.size {
    every earlier in 0..later { findings[earlier].destination != findings[later].destination }
  }
}

spec fn includes(findings: [Finding], destination: Str) -> Bool {
  any finding in findings { finding.destination == destination }
}
