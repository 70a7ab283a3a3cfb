// These tests break each rule in `State.rules` on purpose. The routes never do, so nothing else
// would notice if a rule were weakened or removed.
import ./rating { Tally }
import ./review { Charge }
import ./scenes { december }

// The changes are made now, so that there are over 2,000 months to put invoices in.
const now = time.Date { year: 2200, month: 1, day: 7 }.start_of_day()

// Returns the first rule that `who` breaks by making this edit to `before`.
fn broken_rule(before: State, who: Str, role: Int, make_edit: fn(edit State)) -> Text? {
  var after = copy before, tx = saved_state.fake_tx(who, now, role)
  make_edit(edit after)
  saved_state.run_rules(before, after, edit tx)
  "{try tx.broken_rule}"
}

const own_key_rule = "only a partner's own key changes its invoices"

// Returns whether the rules let a caller who has `role` make this edit, given the partner's key.
// A fake Tx can't hold one, so that rule comes last, and main.tests tries it with real keys.
fn is_allowed(before: State, role: Int, make_edit: fn(edit State)) -> Bool {
  broken_rule(before, "someone", role, make_edit) is not some(rule) or rule == own_key_rule
}

test "only finance changes a partner" {
  acme = Partner { name: "Acme", email: "billing@acme.example" }
  expect is_allowed(State {}, finance_role, state => state.partners.put("acme", acme))
  expect not is_allowed(State {}, 0, state => state.partners.put("acme", acme))
}

test "a partner is never removed" {
  var before = State {}
  before.partners.put("acme", Partner { name: "Acme", email: "billing@acme.example" })
  expect not is_allowed(before, finance_role, state => state.partners.remove("acme"))
}

const january = YearMonth { year: 2027, month: 1 }

test "only finance changes an agreement" {
  key = ("acme", january)
  agreement = Agreement { threshold_percent: 2, destinations: [] }
  expect is_allowed(State {}, finance_role, state => state.agreements.put(key, agreement))
  expect not is_allowed(State {}, 0, state => state.agreements.put(key, agreement))
}

fn save_empty(
  edit state: State,
  number: InvoiceNumber,
  month: YearMonth = january,
  threshold: terms.Percent = 2,
) {
  tally = Tally.new(Agreement { threshold_percent: threshold, destinations: [] }, december)
  review = Review.new([], tally)
  _ = state.save_invoice("acme", number, month, review, attachments.fake_file(), Moment.epoch())
}

test "a review only gives way to its next revision" {
  var before = State {}
  save_empty(edit before, "A")
  expect is_allowed(before, 0, state => save_empty(edit state, "A", threshold: 3))
  expect not is_allowed(before, finance_role, state => state.invoices.remove(("acme", "A")))
  expect not is_allowed(before, 0, state => {
    state.invoices.remove(("acme", "A"))
    save_empty(edit state, "A", threshold: 3)
  })
}

test "only the time of its notice changes within a revision" {
  var before = State {}
  save_empty(edit before, "A")
  key = ("acme", "A")
  later = Moment.epoch() + 1h
  expect is_allowed(before, 0, state => {
    _ = state.invoices.update(key, invoice => { invoice.notified_at = later })
  })

  expect not is_allowed(before, 0, state => {
    _ = state.invoices.update(key, invoice => { invoice.received_at = later })
  })

  expect not is_allowed(before, 0, state => {
    _ = state.invoices.update(key, invoice => { invoice.month = month_after(1) })
  })
}

test "without a key, neither finance nor a job can add or replace an invoice" {
  var before = State {}
  save_empty(edit before, "A")
  (who, role) = each(("fay", finance_role), ("key:revoked", 0), ("", 0))
  number = each("A", "B")
  expect broken_rule(before, who, role, state => save_empty(edit state, number)) == own_key_rule
}

test "without a key, only a job notes that a notice was sent" {
  var before = State {}
  save_empty(edit before, "A")
  for (who, expected) in [("", none), ("key:another", some(own_key_rule))] {
    expect broken_rule(before, who, 0, state => {
      _ = state.invoices.update(("acme", "A"), invoice => { invoice.notified_at = Moment.epoch() })
    }) == expected
  }
}

fn month_after(months: Int) -> YearMonth { january.plus_months(months) else panic("it's in range") }

test "an invoice is only saved for a month that has begun" {
  (this_month, next_month) =
    (YearMonth { year: 2200, month: 1 }, YearMonth { year: 2200, month: 2 })
  var before = State {}
  save_empty(edit before, "A")
  save_empty(edit before, "early", next_month)  // This stands for data that's older than the rule.

  number = each("new", "A", "early")
  expect is_allowed(before, 0, state => save_empty(edit state, number, this_month))
  expect not is_allowed(before, 0, state => save_empty(edit state, number, next_month))
  expect is_allowed(before, 0, state => {
    _ = state.invoices.update(("acme", "early"), invoice => { invoice.notified_at = now })
  })
}

test "a partner has at most 100 invoices a month, and can still replace them" {
  var full = State {}
  for i in 0..100 { save_empty(edit full, "{i}") }
  expect is_allowed(full, 0, state => save_empty(edit state, "0"))
  expect is_allowed(full, 0, state => save_empty(edit state, "new", month_after(1)))
  expect not is_allowed(full, 0, state => save_empty(edit state, "new"))
}

test "a partner has at most 2,000 invoices, and can still replace them" {
  var full = State {}
  for i in 0..2_000 { save_empty(edit full, "{i}", month_after(i)) }
  expect is_allowed(full, 0, state => save_empty(edit state, "0"))
  expect not is_allowed(full, 0, state => save_empty(edit state, "new"))
}

fn review_with(destinations: Size) -> Review {
  charges = List.filled_by(destinations, i => Charge { destination: "{i}", amount: 1 })
  Review.new(charges, Tally.new(Agreement { threshold_percent: 0, destinations: [] }, december))
}

fn save_in_month(edit state: State, partner: Str, month: Int, review: Review) {
  file = attachments.fake_file()
  _ = state.save_invoice(partner, "{month}", month_after(month), review, file, Moment.epoch())
}

test "a partner's reviews list at most 1,000,000 destinations, and can still be replaced" {
  set_time_limit(2m)
  (largest, smallest) = (review_with(5_000), review_with(1))

  // The limit has room for 200 months of the largest agreement.
  var state = State {}
  for month in 1..200 { save_in_month(edit state, "acme", month, largest) }
  expect is_allowed(state, 0, after => save_in_month(edit after, "acme", 200, largest))

  save_in_month(edit state, "acme", 200, largest)
  expect not is_allowed(state, 0, after => save_in_month(edit after, "acme", 201, smallest))
  expect is_allowed(state, 0, after => save_in_month(edit after, "acme-2", 201, smallest))

  // This stands for data that's older than the limit.
  save_in_month(edit state, "acme", 201, smallest)
  expect is_allowed(state, 0, after => save_in_month(edit after, "acme", 1, largest))
  expect not is_allowed(state, 0, after => save_in_month(edit after, "acme", 201, review_with(2)))
}

// Saves an invoice whose calls start on these days of December.
fn save_calls(edit state: State, partner: Str, number: InvoiceNumber, days: [Int]) {
  uk = terms.Destination { name: "UK", prefixes: ["44"], price_per_minute: 1 }
  agreement = Agreement { threshold_percent: 0, destinations: [uk], dated_calls: true }
  var tally = Tally.new(agreement, december)
  for day in days {
    _ = tally.add_line("44,60,2026-12-{day} 00:00:00") catch _ { panic("they're in order") }
  }

  (review, file) = (Review.new([], tally), attachments.fake_file())
  _ = state.save_invoice(partner, number, december.month, review, file, Moment.epoch())
}

test "a partner's invoices don't overlap" {
  var before = State {}
  save_calls(edit before, "acme", "A", [12, 14])
  (first, last) = (each(10..=16), each(10..=16))
  days = [min(first, last), max(first, last)]
  is_apart = days[1] < 12 or days[0] > 14
  expect is_allowed(before, 0, state => save_calls(edit state, "acme", "B", days)) == is_apart
  expect is_allowed(before, 0, state => save_calls(edit state, "acme", "A", days))
  expect is_allowed(before, 0, state => save_calls(edit state, "acme-2", "B", days))

  save_calls(edit before, "acme", "B", [20])
  expect is_allowed(before, 0, state => save_calls(edit state, "acme", "B", days)) == is_apart
}
