// The routes that show a partner's invoices, to that partner and to finance.
import error
import format
import json { Json }
import time { YearMonth }
import server/attachments
import server/http { Request, SignedIn, WithSlashes }
import server/sheets
import server/verbs { Verbs }
import ./access
import ./review { Finding }
import ./state { database, Invoice }
import ./terms { Percent, Price }
import ./variance { Amount, Expected }

pub fn add_routes(edit router: http.Router<Text>) {
  router.with(access.for_partners_and_finance, group => {
    group.read("GET /partners/:partner/invoices", list)
    group.read("GET /partners/:partner/invoices/:number*", show)
    group.stream("GET /partners/:partner/invoices/:number*/unmatched.csv", send_unmatched)
  })
}

type Outcome = accepted | disputed

fn outcome_of(disputed: Amount) -> Outcome {
  if disputed > 0 { :disputed } else { :accepted }
}

data FindingView {
  destination: Text,
  outcome: Outcome,
  calls: Int,
  seconds: Int,
  price_per_minute: Price?,
  expected: Expected,
  invoiced: Amount,
  disputed: Amount,
}

data Summary {
  number: Text,
  month: YearMonth,
  revision: Int,
  received_at: Moment,
  notified_at: Moment?,
  outcome: Outcome,
  threshold_percent: Percent,
  invoiced: Amount,
  disputed: Amount,
  lines: Int,
  matched: Int,
  unmatched: Int,
}

pub data InvoiceView is Json { summary: format.Flat<Summary>, destinations: List<FindingView> }

fn summarize(number: Str, invoice: Invoice) -> Summary {
  Summary {
    number,
    month: invoice.month,
    revision: invoice.revision,
    received_at: invoice.received_at,
    notified_at: invoice.notified_at,
    outcome: outcome_of(invoice.review.disputed),
    threshold_percent: invoice.review.threshold_percent,
    invoiced: invoice.review.invoiced,
    disputed: invoice.review.disputed,
    lines: invoice.review.lines,
    matched: invoice.review.matched,
    unmatched: invoice.review.unmatched,
  }
}

fn view_finding(finding: Finding) -> FindingView {
  FindingView {
    destination: finding.destination,
    outcome: outcome_of(finding.disputed),
    calls: finding.calls,
    seconds: finding.usage.seconds,
    price_per_minute: if finding.is_agreed { finding.usage.price_per_minute } else { none },
    expected: finding.usage.expected(),
    invoiced: finding.invoiced,
    disputed: finding.disputed,
  }
}

pub fn view(number: Str, invoice: Invoice) -> InvoiceView {
  InvoiceView {
    summary: format.Flat(summarize(number, invoice)),
    destinations: invoice.review.findings.map(view_finding),
  }
}

type PageSize = Int where 1 <= it <= 200
data Wanted is http.Query { from: Text = "", limit: PageSize = 50 }
data InvoiceList is Json { invoices: List<Summary>, next: Text? }

fn list(caller: SignedIn<Text>, request: Request, partner: Str, wanted: Wanted) -> InvoiceList {
  allowed = access.allow(caller, partner)
  database.read(request, state => {
    rows = state.invoices.all().under(allowed.partner)
    page =
      rows.page(wanted.from, wanted.limit, ((_, number), invoice) => summarize(number, invoice))
    InvoiceList { invoices: page.items, next: page.next }
  })
}

fn show(
  caller: SignedIn<Text>,
  request: Request,
  partner: Str,
  number: WithSlashes,
) -> InvoiceView {
  allowed = access.allow(caller, partner)
  database.read(request, state => {
    view(number.text, error.found(state.invoices.get((allowed.partner, number.text))))
  })
}

fn send_unmatched(
  caller: SignedIn<Text>,
  edit out: http.Stream,
  request: Request,
  partner: Str,
  number: WithSlashes,
) {
  allowed = access.allow(caller, partner)
  file = error.found(database.state().invoices.get((allowed.partner, number.text))).unmatched_lines
  attachments.send(
    request,
    database.upload_folder(),
    file,
    sheets.content_type,
    "unmatched.csv",
    edit out,
  )
}
