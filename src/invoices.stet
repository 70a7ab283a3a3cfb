// The routes that show a partner's invoices, to that partner and to finance.
import error
import format
import json { Json }
import time { YearMonth }
import server/attachments
import server/http { Request, SignedIn, WithSlashes }
import server/sheets
import server/verbs { Verbs }
import ./access { Allowed }
import ./rating { ReasonCounts }
import ./review { Finding }
import ./state { database, Invoice, State }
import ./terms { Percent, Price }
import ./variance { Amount, Expected, SignedAmount }

pub fn add_routes(edit router: http.Router<Text>) {
  router.with(access.for_partners_and_finance, group => {
    group.read("GET /partners/:partner/invoices", list)
    group.read("GET /partners/:partner/invoices/:number*", show)
    group.stream("GET /partners/:partner/invoices/:number*/unmatched.csv", send_unmatched)
  })
}

type Outcome = accepted | disputed

fn outcome_of(disputed: Amount) -> Outcome {
  if disputed > 0 { :disputed } else { :accepted }
}

data FindingView {
  destination: Text,
  outcome: Outcome,
  calls: Int,
  seconds: Int,
  price_per_minute: Price?,
  expected: Expected,
  invoiced: SignedAmount,
  disputed: Amount,
}

data Summary {
  number: Text,
  month: YearMonth,
  revision: Int,
  received_at: Moment,
  notified_at: Moment?,
  outcome: Outcome,
  threshold_percent: Percent,
  invoiced: Amount,
  disputed: Amount,
  lines: Int,
  matched: Int,
  unmatched: Int,
  unmatched_by_reason: Map<Text, Int>?,
  first_call_at: Moment?,
  last_call_at: Moment?,
}

pub data InvoiceView is Json { summary: format.Flat<Summary>, destinations: List<FindingView> }

fn summarize(number: Str, invoice: Invoice) -> Summary {
  Summary {
    number,
    month: invoice.month,
    revision: invoice.revision,
    received_at: invoice.received_at,
    notified_at: invoice.notified_at,
    outcome: outcome_of(invoice.review.disputed),
    threshold_percent: invoice.review.threshold_percent,
    invoiced: invoice.review.invoiced,
    disputed: invoice.review.disputed,
    lines: invoice.review.lines,
    matched: invoice.review.matched,
    unmatched: invoice.review.unmatched,
    unmatched_by_reason: invoice.review.unmatched_by_reason.map(view_reasons),
    first_call_at: invoice.review.span?.first,
    last_call_at: invoice.review.span?.last,
  }
}

// A Map is only a JSON object if its keys are text.
fn view_reasons(counts: ReasonCounts) -> Map<Text, Int> {
  Map.of_pairs(counts.map((reason, count) => (copy reason.name, Int(count))))
}

fn view_finding(finding: Finding) -> FindingView {
  FindingView {
    destination: finding.destination,
    outcome: outcome_of(finding.disputed),
    calls: finding.calls,
    seconds: finding.usage.seconds,
    price_per_minute: if finding.is_agreed { finding.usage.price_per_minute } else { none },
    expected: finding.usage.expected(),
    invoiced: finding.invoiced,
    disputed: finding.disputed,
  }
}

pub fn view(number: Str, invoice: Invoice) -> InvoiceView {
  InvoiceView {
    summary: format.Flat(summarize(number, invoice)),
    destinations: invoice.review.findings.map(view_finding),
  }
}

type PageSize = Int where 1 <= it <= 200
data Wanted is http.Query { from: Text = "", limit: PageSize = 50 }
data InvoiceList is Json { invoices: List<Summary>, next: Text? }

fn list(caller: SignedIn<Text>, request: Request, partner: Str, wanted: Wanted) -> InvoiceList {
  allowed = access.allow(caller, partner)
  database.read(request, state => page_of(state, allowed, wanted))
}

fn page_of(state: State, allowed: Allowed, wanted: Wanted) -> InvoiceList {
  // It only has the partner's own invoices.
  claim every summary in result.invoices {
    state.invoices.row((allowed.partner, summary.number)) is some(own)
      and summary == summarize(summary.number, own)
  }

  rows = state.invoices.all().under(allowed.partner)
  page = rows.page(wanted.from, wanted.limit, ((_, number), invoice) => summarize(number, invoice))
  InvoiceList { invoices: page.items, next: page.next }
}

fn find(state: State, allowed: Allowed, number: Str) -> Invoice {
  error.found(state.invoices.get((allowed.partner, number)))
}

type Found = found(Invoice) | refused(error.Error)

fn try_find(state: State, allowed: Allowed, number: Str) -> Found {
  :found(find(state, allowed, number) catch refusal { return :refused(refusal) })
}

// Adding, replacing or removing another partner's invoice makes no difference to what's found, or
// to the refusal. Nothing calls this, but it's proved.
pub fn others_invoices_are_hidden(
  edit state: State,
  allowed: Allowed,
  number: Str,
  other_key: (Text, Text),
  other_invoice: Invoice?,
) -> ProofOnly<Bool> fails nothing {
  claim result

  if other_key.0 == allowed.partner { return proof_only(true) }
  before = try_find(state, allowed, number)
  if other_invoice is some(invoice) {
    state.invoices.put(other_key, invoice)
  } else {
    state.invoices.remove(other_key)
  }

  after = try_find(state, allowed, number)
  proof_only(identical(before, after))
}

fn show(
  caller: SignedIn<Text>,
  request: Request,
  partner: Str,
  number: WithSlashes,
) -> InvoiceView {
  allowed = access.allow(caller, partner)
  database.read(request, state => view(number.text, find(state, allowed, number.text)))
}

fn send_unmatched(
  caller: SignedIn<Text>,
  edit out: http.Stream,
  request: Request,
  partner: Str,
  number: WithSlashes,
) {
  allowed = access.allow(caller, partner)
  file = find(database.state(), allowed, number.text).unmatched_lines
  attachments.send(
    request,
    database.upload_folder(),
    file,
    sheets.content_type,
    "unmatched.csv",
    edit out,
  )
}
