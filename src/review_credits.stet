// The proof that adding a credit never makes a dispute larger. None of this runs.
part of review

// Whether `earlier` disputes at least as much for the finding's destination.
spec fn Finding.is_no_worse_than(self, earlier: [Finding]) -> Bool {
  @disputed == 0 or any other in earlier {
    other.destination == @destination and @disputed <= other.disputed
  }
}

// Adding a credit, anywhere among the charges, makes no destination's dispute larger, nor the
// total.
pub proof fn credit_raises_no_dispute(charges: Charges, credited: Charges, at: Size, tally: Tally) {
  require at < credited.size and credited[at].amount < 0 and credited.without(at) == charges
  require tally.agreement.is_unambiguous()
  require Review.new(charges, tally) succeeds and Review.new(credited, tally) succeeds

  claim every finding in Review.new(credited, tally).findings {
    finding.is_no_worse_than(Review.new(charges, tally).findings)
  }

  claim Review.new(credited, tally).disputed <= Review.new(charges, tally).disputed

  before = Review.new(charges, tally)
  after = Review.new(credited, tally)
  prove every finding in after.findings { finding.is_no_worse_than(before.findings) } by {
    lower_charge_is_no_worse(finding, credited, before.findings, charges, tally)
  }

  total_is_no_worse(after.findings, before.findings)
}

proof fn lower_charge_is_no_worse(
  later: Finding,
  credited: [Charge],
  earlier: [Finding],
  charges: [Charge],
  tally: Tally,
) {
  require tally.agreement.is_unambiguous()
  require later.is_right(credited, tally)
  require charged_for(later.destination, credited) <= charged_for(later.destination, charges)
  require has_each_destination_once(earlier, charges, tally)
  require every finding in earlier { finding.is_right(charges, tally) }
  claim later.is_no_worse_than(earlier)

  if later.disputed > 0 {
    // Something was charged for this destination, so the earlier review has it, with the same
    // calls.
    prove includes(earlier, later.destination)
    if earlier.find_where(other => other.destination == later.destination) is some(at) {
      prove earlier[at].usage == later.usage
    }
  }
}

proof fn total_is_no_worse(later: [Finding], earlier: [Finding]) {
  require are_distinct(later) and every finding in later { finding.is_no_worse_than(earlier) }
  claim later.sum(finding => finding.disputed) <= earlier.sum(finding => finding.disputed)

  last = later.last() else return
  rest = later[..later.size - 1]
  if earlier.find_where(
    other => other.destination == last.destination and last.disputed <= other.disputed
  ) is some(at) {
    total_is_no_worse(rest, earlier.without(at))
  } else {
    total_is_no_worse(rest, earlier)
  }
}
