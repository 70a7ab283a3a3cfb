// The stored data. It ends with the list of rules that every change to it has to pass.
part state_rules

import error
import smtp
import time { YearMonth }
import server/api_keys
import server/attachments
import server/saved_state { Tx }
import server/store
import ./review { Review }
import ./terms { Agreement }
import ./timeline { Span }

// The lowest role of a member who may work with partners and their invoices.
pub const finance_role = 1

pub type PartnerId = Text where is_partner_id(it), "must be 1 to 64 of a-z, 0-9 and -"
pub type PartnerName = Text where 1 <= it.char_count() <= 200
pub type Email = Text where smtp.Address.parse(it) is not none, "must be an email address"

fn is_partner_id(text: Str) -> Bool {
  1 <= text.size <= 64 and text.bytes.all(byte => byte is 'a'..='z' | '0'..='9' | '-')
}

// A carrier that bills us. The outcome of each invoice is sent to `email`.
pub data Partner { name: PartnerName, email: Email }

pub type InvoiceNumber = Text where is_invoice_number(it)

const path_separators = ascii_set("/\\;")

// A space at either end would let one number pass for two. A number has to fit in a path too, and
// the server refuses one that has "." or ".." as a part, even between escaped separators.
fn is_invoice_number(text: Str) -> Bool {
  1 <= text.size <= 100
    and text.bytes.all(byte => byte is ' '..='~')
    and text.trim() == text
    and not text.split_in(path_separators).any(part => part == "." or part == "..")
}

// A month begins at midnight UTC.
pub fn has_begun(month: YearMonth, now: Moment) -> Bool { month <= time.date(now).year_month() }

// The latest upload under one number. `revision` counts the uploads, from 1.
pub data Invoice {
  month: YearMonth,
  revision: Int,
  received_at: Moment,
  review: Review,
  unmatched_lines: attachments.File,
  notified_at: Moment? = none,  // When the mail relay took this revision's notice.
}

pub data InvoiceIndexes {
  disputed_month: store.Index<YearMonth>,  // It leaves out the invoices that were accepted.
  month_and_partner: store.Index<(YearMonth, Text)>,
  findings: store.Index<Text>,  // It adds up how many each partner's reviews have.
}

pub InvoiceIndexes is store.Indexes<(Text, Text), Invoice> {
  fn add_keys(edit self, key: (Text, Text), invoice: Invoice) {
    if invoice.review.disputed > 0 { @disputed_month.add(invoice.month) }
    @month_and_partner.add((invoice.month, key.0))
    @findings.add_amount(key.0, invoice.review.findings.size)
  }
}

pub type State {
  pub partners: store.Table<Text, Partner> = store.Table(),

  // By partner, and the first month that the agreement applies to.
  pub agreements: store.Table<(Text, YearMonth), Agreement> = store.Table(),

  // By partner and number, so that a number can't have two reviews.
  pub invoices: store.Table<(Text, Text), Invoice, store.InMemory, InvoiceIndexes> = store.Table(),
}

pub State is store.Tables

pub const database = saved_state.Database<State>.new()

pub fn State.require_partner(self, partner: Str) {
  if not @partners.has(partner) { fail error.not_found() }
}

// Whether this is the partner's latest agreement that begins in `month` or before it.
pub spec fn State.is_in_force(self, agreement: Agreement, partner: Str, month: YearMonth) -> Bool {
  any first: YearMonth {
    first <= month and @agreements.row((partner, first)) == agreement and every later: YearMonth {
      not (first < later <= month) or @agreements.row((partner, later)) is none
    }
  }
}

pub fn State.agreement_for(self, partner: Str, month: YearMonth) -> Agreement? {
  claim if result is some(agreement) { @is_in_force(agreement, partner, month) }
  claim if result is none {
    every first: YearMonth { first > month or @agreements.row((partner, first)) is none }
  }

  keys = @agreements.all().under(partner).keys()
  prove every own in keys { own.0 == partner and @agreements.row(own) is not none }
  prove every first: YearMonth {
    @agreements.row((partner, first)) is none or keys.has((partner, first))
  }

  key = try keys.filter(((_, first)) => first <= month).max_by(((_, first)) => first)

  @agreements.get(key)
}

// Returns the number of another of the partner's invoices whose span overlaps this one.
pub fn State.overlapping_invoice(self, partner: Str, number: Str, span: Span?) -> Text? {
  claim if result is some(other) { other != number and @overlaps_at((partner, other), span) }
  claim if result is none {
    every other: Text { other == number or not @overlaps_at((partner, other), span) }
  }

  own = try span
  for row in @invoices.all().under(partner) {
    other = row.key().1
    taken = row.read(invoice => invoice.review.span) else continue  // This copies no findings.
    if other != number and taken.overlaps(own) { return other }
  }

  none
}

// Whether there's an invoice at `key`, and its span overlaps this one.
pub spec fn State.overlaps_at(self, key: (Text, Text), span: Span?) -> Bool {
  span is some(own) and @invoices.row(key)?.review.span is some(taken) and taken.overlaps(own)
}

// Saves the review in place of any that the invoice already has.
pub fn State.save_invoice(
  edit self,
  partner: Str,
  number: InvoiceNumber,
  month: YearMonth,
  review: Review,
  unmatched_lines: attachments.File,
  now: Moment,
) -> Invoice {
  claim @invoices.row((partner, number)) is some(saved)
    and saved.review == review
    and saved.month == month
  claim @invoices.differs_only_at(old @invoices, (partner, number))
  claim if (old @invoices).has((partner, number)) { @invoices.size() == (old @invoices).size() }

  earlier = @invoices.get((partner, number))?.revision else 0
  invoice = Invoice { month, revision: earlier + 1, received_at: now, review, unmatched_lines }
  @invoices.put((partner, number), invoice)
  invoice
}

// Whether the change is being made with one of the partner's keys.
pub fn is_by_key_of(tx: Tx, partner: Str) -> Bool {
  api_keys.list(tx.members, :team(partner)).any(key => tx.caller_id == "key:{key.id}")
}

pub State is saved_state.Stored {
  keeps_members = true
  keeps_files = true
  keeps_jobs = true

  // Each rule is checked at every change. A `proved require` shows that no route or job can break
  // one, and only works in this function.
  fn rules(before: State, after: State, edit tx: Tx) {
    // A new table won't compile until it's listed here.
    State { partners: _, agreements: _, invoices: _ } = after

    partners =
      tx.keeps_rule("only finance changes a partner", may_change_partners(before, after, tx.role))
    proved require partners

    no_removal = tx.keeps_rule("a partner is never removed", all_partners_stay(before, after))
    proved require no_removal

    prices =
      tx.keeps_rule("only finance changes an agreement", may_change_prices(before, after, tx.role))
    proved require prices

    revisions =
      tx.keeps_rule("a review only gives way to its next revision", revisions_go_up(before, after))
    proved require revisions

    months = tx.keeps_rule("an invoice's month has begun", months_have_begun(before, after, tx.now))
    proved require months

    spans = tx.keeps_rule("a partner's invoices don't overlap", new_spans_are_free(before, after))
    proved require spans

    // An honest upload can break these, and is told of the first that it does.
    tx.guard_rule(
      "a partner has at most 2,000 invoices",
      is_within_max_invoices(before, after),
      message: "You have too many invoices.",
    )
    tx.guard_rule(
      "a partner's reviews list at most 1,000,000 destinations",
      is_within_max_findings(before, after),
      message: "Your invoices have too many destinations in all.",
    )
    tx.guard_rule(
      "a partner has at most 100 invoices a month",
      is_within_max_in_month(before, after),
      message: "You have too many invoices for that month.",
    )

    // Keep this rule last. Only the first broken rule is reported, and each invoice that
    // state.tests saves breaks this one, since a fake Tx can't hold a key.
    own_key = tx.keeps_rule(
      "only a partner's own key changes its invoices",
      may_change_invoices(before, after, tx),
    )
    proved require own_key

    // These two are only proved, since checking a large agreement again, or every pair of spans,
    // would hold up every other writer. The `if` leaves out the tests that break a rule on purpose.
    if not tx.skips_proof {
      proved require if before.has_clear_prices() { after.has_clear_prices() }
      proved require if before.has_separate_spans() { after.has_separate_spans() }
    }
  }
}
