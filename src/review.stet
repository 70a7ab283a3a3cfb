// Compares what an invoice charges with what its calls should cost.
import json { Json }
import server/store
import ./rating { CallCount, Tally }
import ./terms { DestinationName, Percent, max_destinations }
import ./variance { Amount, Usage }

// One line of an invoice. If several name the same destination, they're added up.
pub data Charge { destination: DestinationName, amount: Amount }

pub type Charges = List<Charge>
  where it.size <= max_destinations and Amount.of(it.sum(charge => charge.amount)) is not none,
    "may be at most 5,000 charges, which add up to at most 10,000,000,000"

pub Charge is Json

// The outcome for one destination. One that isn't in the agreement has no calls and no price.
pub data Finding {
  destination: DestinationName,
  is_agreed: Bool,
  calls: CallCount,
  usage: Usage,
  invoiced: Amount = 0,
  disputed: Amount = 0,
}

pub fn Finding.is_disputed(self) -> Bool { @disputed > 0 }

// `findings` has each destination that was called or charged for. The totals are of those.
pub type Review {
  pub readonly threshold_percent: Percent,
  pub readonly findings: List<Finding>,
  pub readonly invoiced: Amount,
  pub readonly disputed: Amount,
  pub readonly lines: CallCount,
  pub readonly matched: CallCount,
  pub readonly unmatched: CallCount,
}
  claim @disputed <= @invoiced
  claim @matched + @unmatched == @lines

pub Review is store.Row

pub fn Review.new(charges: Charges, tally: Tally, threshold_percent: Percent) -> Review {
  claim every finding in result.findings {
    variance.is_the_excess(finding.disputed, finding.invoiced, finding.usage, threshold_percent)
  }

  claim result.disputed == result.findings.sum(finding => finding.disputed)
  claim result.invoiced == result.findings.sum(finding => finding.invoiced)
  claim result.invoiced == charges.sum(charge => charge.amount)
  claim result.matched == result.findings.sum(finding => finding.calls)
  claim result.lines == tally.lines and result.unmatched == tally.unmatched

  findings = match_up(charges, tally)
    .filter(finding => finding.calls > 0 or finding.invoiced > 0)
    .map(finding => {
      disputed = variance.disputed(finding.invoiced, finding.usage, threshold_percent)
      Finding { ..finding, disputed }
    })

  Review {
    threshold_percent,
    invoiced: findings.sum(finding => finding.invoiced),
    disputed: findings.sum(finding => finding.disputed),
    lines: tally.lines,
    matched: findings.sum(finding => finding.calls),
    unmatched: tally.unmatched,
    findings,
  }
}

// Sets each destination's charges beside its calls. The agreement's destinations come first.
fn match_up(charges: Charges, tally: Tally) -> List<Finding> {
  claim result.sum(finding => finding.invoiced) == charges.sum(charge => charge.amount)
  claim result.sum(finding => finding.calls) == tally.traffic.sum(traffic => traffic.calls)

  var findings = tally.traffic.map(traffic => {
    usage = Usage { seconds: traffic.seconds, price_per_minute: traffic.price_per_minute }
    Finding { destination: traffic.name, is_agreed: true, calls: traffic.calls, usage }
  })

  var positions = Map<Text, Size>()
  for at, finding in findings { positions[finding.destination] = at }

  for Charge { destination, amount } in charges {
    if positions.get(destination) is some(at) {
      findings[at].invoiced += amount
    } else {
      positions[destination] = findings.size
      usage = Usage { seconds: 0, price_per_minute: 0 }
      findings.push(Finding { destination, is_agreed: false, calls: 0, usage, invoiced: amount })
    }
  }

  findings
}
