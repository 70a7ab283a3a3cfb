// The sheet of a month's disputes, for finance.
import csv
import error
import tasks
import time { YearMonth }
import server/http { Staff }
import server/sheets
import server/verbs { Verbs }
import ./review { Finding, Review }
import ./state { database, State }

// A download keeps the reviews that are replaced while it runs, so it can't go on for ever.
const long_downloads = http.Options { time_limit: 1h }

pub fn add_routes(edit router: http.Router<Text>) {
  router.with(long_downloads, group => group.stream("GET /disputes/:month", download))
}

const columns: List<(Str, csv.ColumnFormat)> = [
  ("partner", :words),
  ("invoice", :words),
  ("destination", :words),
  ("calls", :general),
  ("seconds", :general),
  ("expected", :general),
  ("threshold_percent", :general),
  ("invoiced", :general),
  ("disputed", :general),
]

fn download(_: Staff<Text>, edit out: http.Stream, month: YearMonth) {
  head = http.user_file_download(sheets.content_type, "disputes-{month}.csv", [])
  out.send_with(head, to => {
    write_sheet(database.state(), month, rows => {
      _ = tasks.yield_now()  // Reviews that have no disputes send nothing, and so never wait.
      to.add(rows)
    })
  })
}

// Passes `add` a sheet that has a row for each disputed destination, by partner and then by invoice
// number.
fn write_sheet(state: State, month: YearMonth, add: fn([u8]) fails error.Error) {
  // It has each of the month's saved reviews once, and no other.
  claim if succeeds { add_review.calls.size == state.invoices_in(month).size }
  claim before add_review(_, key, review) {
    state.invoices_in(month).get(add_review.calls.size) == key
      and state.invoices.row(key)?.review == review
  }

  // Each review that it takes up adds a row. So however few of the month's invoices are disputed,
  // it can't work for long without sending anything.
  claim before add_review(_, _, review) { not review.disputes().is_empty() }

  // However large the month is, only one review's rows are in memory at a time.
  claim before add_review(held, _, _) { held.pending_text().is_empty() }

  // All of the rows are passed on.
  claim if succeeds { flush never failed }
  claim if succeeds {
    after add_review(_, _, _) returned _ { flush returned _ }
  }

  claim never uses csv.Writer.take_text except [flush]

  claim never uses csv.Writer.write_row except [new_sheet, add_review]

  var sheet = new_sheet()
  add("\u{feff}")  // Without this mark, Excel doesn't read the sheet as UTF-8.
  flush(edit sheet, add)
  for key in state.invoices_in(month) {
    invoice = state.invoices.get(key) else panic("it was just listed")
    add_review(edit sheet, key, invoice.review)
    flush(edit sheet, add)
  }
}

fn flush(edit sheet: csv.Writer, add: fn([u8]) fails error.Error) { add(sheet.take_text()) }

fn new_sheet() -> csv.Writer {
  var sheet = csv.Writer.for_people(',', columns.map(column => column.1))
  sheet.write_row(columns.map(column => column.0))
  sheet
}

fn add_review(edit sheet: csv.Writer, key: (Text, Text), review: Review) {
  // It writes a row for each of the review's disputes, in order.
  claim csv.Writer.write_row.calls.size == review.disputes().size
  claim before csv.Writer.write_row(_, cells) {
    review.disputes().get(csv.Writer.write_row.calls.size) is some(finding)
      and shows(cells, key, finding)
  }

  for finding in review.disputes() {
    sheet.write_row([
      key.0,
      key.1,
      finding.destination,
      "{finding.calls}",
      "{finding.usage.seconds}",
      "{finding.usage.expected()}",
      "{review.threshold_percent}",
      "{finding.invoiced}",
      "{finding.disputed}",
    ])
  }
}

// Whether the row says who billed what, and how much of it is disputed.
spec fn shows(cells: [Text], key: (Text, Text), finding: Finding) -> Bool {
  cells.size == 9
    and cells[0] == key.0
    and cells[1] == key.1
    and cells[2] == finding.destination
    and cells[7] == "{finding.invoiced}"
    and cells[8] == "{finding.disputed}"
}
