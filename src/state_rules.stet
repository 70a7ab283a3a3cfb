// The test behind each rule that `State.rules` lists.
part of state

// These keep one partner from filling the server's memory, or a month's sheet. The names of their
// rules give the same numbers.
const max_invoices = 2_000
const max_invoices_in_month = 100
const max_findings = 1_000_000  // Each takes up to about 200 bytes.

fn may_change_partners(before: State, after: State, role: Int) -> Bool {
  after.partners.all_changes(before.partners, (_, _, _) => role >= finance_role)
}

// A notice that's waiting to be sent needs its partner's address.
fn all_partners_stay(before: State, after: State) -> Bool {
  after.partners.all_changes(before.partners, (_, _, later) => later is not none)
}

fn may_change_prices(before: State, after: State, role: Int) -> Bool {
  after.agreements.all_changes(before.agreements, (_, _, _) => role >= finance_role)
}

fn revisions_go_up(before: State, after: State) -> Bool {
  after.invoices.all_changes(before.invoices, (_, earlier, later) => {
    match (earlier, later) {
      (none, some(first)) => first.revision == 1
      (some(was), some(now)) => now.revision == was.revision + 1 or now.differs_only_in_notice(was)
      (_, none) => false
    }
  })
}

// Finance doesn't look at a later month's sheet. An invoice that's already there can still be
// marked as notified.
fn months_have_begun(before: State, after: State, now: Moment) -> Bool {
  after.invoices.all_changes(before.invoices, (_, earlier, later) => {
    saved = later else return true
    has_begun(saved.month, now) or (earlier is some(was) and saved.differs_only_in_notice(was))
  })
}

fn new_spans_are_free(before: State, after: State) -> Bool {
  after.invoices.all_changes(before.invoices, ((partner, number), earlier, later) => {
    span = later?.review.span
    span == earlier?.review.span or after.overlapping_invoice(partner, number, span) is none
  })
}

fn is_within_max_invoices(before: State, after: State) -> Bool {
  after.invoices.all_changes(before.invoices, ((partner, _), _, _) => {
    after.invoices.count_under(partner) <= max_invoices
  })
}

// A partner who was past this limit before there was one can still correct its invoices, and be
// marked as notified.
fn is_within_max_findings(before: State, after: State) -> Bool {
  after.invoices.all_changes(before.invoices, ((partner, _), _, _) => {
    after.invoices.sum_by(it => it.findings, partner)
      <= max(max_findings, before.invoices.sum_by(it => it.findings, partner))
  })
}

fn is_within_max_in_month(before: State, after: State) -> Bool {
  after.invoices.all_changes(before.invoices, ((partner, _), _, later) => {
    month = later?.month else return true
    after.invoices.count_by(it => it.month_and_partner, (month, partner)) <= max_invoices_in_month
  })
}

// The job that sends a notice has no caller, and may only note when it went.
fn may_change_invoices(before: State, after: State, tx: Tx) -> Bool {
  after.invoices.all_changes(before.invoices, ((partner, _), earlier, later) => {
    if tx.caller_id != "" { return is_by_key_of(tx, partner) }
    earlier is some(was) and later is some(now) and now.differs_only_in_notice(was)
  })
}

fn Invoice.differs_only_in_notice(self, other: Invoice) -> Bool {
  self == Invoice { ..other, notified_at: @notified_at }
}

// No saved agreement gives a charge or a call two prices.
spec fn State.has_clear_prices(self) -> Bool {
  every key: (Text, YearMonth) {
    if @agreements.row(key) is some(agreement) { agreement.is_unambiguous() }
  }
}

pub proof fn new_state_has_clear_prices() { claim State {}.has_clear_prices() }

// No moment is in the spans of two of a partner's invoices, and so no dated call is in both.
spec fn State.has_separate_spans(self) -> Bool {
  every one: (Text, Text) {
    every other: (Text, Text) {
      one == other or one.0 != other.0 or not @overlaps_at(other, @invoices.row(one)?.review.span)
    }
  }
}

pub proof fn new_state_has_separate_spans() { claim State {}.has_separate_spans() }
