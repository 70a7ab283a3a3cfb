// The sheet of a month's disputes, for finance.
import csv
import time { YearMonth }
import server/http { Request, Response, Staff }
import server/sheets
import server/verbs { Verbs }
import ./review { Finding, Review }
import ./state { database, State }

pub fn add_routes(edit router: http.Router<Text>) {
  router.with(
    http.Options { memory: 1 << 30 },
    group => group.read("GET /disputes/:month", download),
  )
}

const columns: List<(Str, csv.ColumnFormat)> = [
  ("partner", :words),
  ("invoice", :words),
  ("destination", :words),
  ("calls", :general),
  ("seconds", :general),
  ("expected", :general),
  ("threshold_percent", :general),
  ("invoiced", :general),
  ("disputed", :general),
]

fn download(_: Staff<Text>, request: Request, month: YearMonth) -> Response {
  database.read(request, state => sheets.download("disputes-{month}.csv", sheet_of(state, month)))
}

// The sheet has a row for each disputed destination, by partner and then by invoice number.
fn sheet_of(state: State, month: YearMonth) -> csv.Writer {
  // It has each of the month's saved reviews once, and no other.
  claim add_review.calls.size == state.invoices_in(month).size
  claim before add_review(_, key, review) {
    state.invoices_in(month).get(add_review.calls.size) == key
      and state.invoices.row(key)?.review == review
  }

  // However large the month is, only one review's rows are in memory at a time.
  claim before add_review(held, _, _) { held.pending_text().is_empty() }

  claim never uses csv.Writer.write_row except [new_sheet, add_review]

  var sheet = new_sheet()
  for key in state.invoices_in(month) {
    invoice = state.invoices.get(key) else panic("it was just listed")
    add_review(edit sheet, key, invoice.review)
  }

  sheet
}

fn new_sheet() -> csv.Writer {
  var sheet = csv.Writer.for_people(',', columns.map(column => column.1))
  sheet.write_row(columns.map(column => column.0))
  sheet
}

fn add_review(edit sheet: csv.Writer, key: (Text, Text), review: Review) {
  // It writes a row for each of the review's disputes, in order.
  claim csv.Writer.write_row.calls.size == review.disputes().size
  claim before csv.Writer.write_row(_, cells) {
    review.disputes().get(csv.Writer.write_row.calls.size) is some(finding)
      and shows(cells, key, finding)
  }

  for finding in review.disputes() {
    sheet.write_row([
      key.0,
      key.1,
      finding.destination,
      "{finding.calls}",
      "{finding.usage.seconds}",
      "{finding.usage.expected()}",
      "{review.threshold_percent}",
      "{finding.invoiced}",
      "{finding.disputed}",
    ])
  }
}

// Whether the row says who billed what, and how much of it is disputed.
spec fn shows(cells: [Text], key: (Text, Text), finding: Finding) -> Bool {
  cells.size == 9
    and cells[0] == key.0
    and cells[1] == key.1
    and cells[2] == finding.destination
    and cells[7] == "{finding.invoiced}"
    and cells[8] == "{finding.disputed}"
}
