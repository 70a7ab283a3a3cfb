// The sheet of a month's disputes, for finance.
import csv
import error
import tasks
import time { YearMonth }
import server/http { Staff }
import server/sheets
import server/verbs { Verbs }
import ./review { Finding, Review }
import ./spreadsheet { Column, flush }
import ./state { database, State }

// A download keeps the reviews that are replaced while it runs, so it can't go on for ever.
//
// `cpu` limits the work between two sends, which are 64 KB apart. That's under 2,000 reviews, since
// each adds a row, and takes about a second if they're all of the largest size.
const long_downloads = http.Options { time_limit: 1h, cpu: 60s }

pub fn add_routes(edit router: http.Router<Text>) {
  router.with(long_downloads, group => group.stream("GET /disputes/:month", download))
}

const columns: List<Column> = [
  ("partner", :words),
  ("invoice", :words),
  ("destination", :words),
  ("calls", :general),
  ("seconds", :general),
  ("expected", :general),
  ("threshold_percent", :general),
  ("invoiced", :general),
  ("disputed", :general),
]

fn download(_: Staff<Text>, edit out: http.Stream, month: YearMonth) {
  head = http.user_file_download(sheets.content_type, "disputes-{month}.csv", [])
  out.send_with(head, to => {
    write_sheet(database.state(), month, rows => {
      _ = tasks.yield_now()  // Rows that are only buffered never wait.
      to.add(rows)
    })
  })
}

// Passes `add` a sheet that has a row for each disputed destination, by partner and then by invoice
// number.
fn write_sheet(state: State, month: YearMonth, add: fn([u8]) fails error.Error) {
  // It has each of the month's saved reviews that has a dispute, once, and no other month's.
  claim if succeeds {
    every key: (Text, Text) {
      if is_disputed_in(state, month, key) { add_review(_, key, _) called }
    }
  }

  claim before add_review(_, key, review) {
    state.invoices.row(key) is some(saved)
      and saved.month == month
      and saved.review == review
      and not add_review(_, key, _) called
  }

  // They're by partner, and then by number.
  claim before add_review(_, key, _) {
    every add_review(_, earlier, _) returned _ { earlier < key }
  }

  // Each review that it takes up adds a row. So however few of the month's invoices are disputed,
  // it can't work for long without sending anything.
  claim before add_review(_, _, review) { not review.disputes().is_empty() }

  // However large the month is, only one review's rows are in memory at a time.
  claim before add_review(held, _, _) { held.pending_text().is_empty() }

  // All of the rows are passed on.
  claim if succeeds { flush never failed }
  claim if succeeds {
    after add_review(_, _, _) returned _ { flush returned _ }
  }

  claim never uses csv.Writer.take_text except [flush]

  claim never uses csv.Writer.write_row except [spreadsheet.begin, add_review]

  var sheet = spreadsheet.begin(columns, add)
  for row in state.invoices.all_with_key(it => it.disputed_month, month) {
    invariant every key: (Text, Text) {
      if is_disputed_in(state, month, key) {
        (add_review(_, key, _) called) == (_rest.rows_left().get(key) is none)
      }
    }

    invariant every add_review(_, earlier, _) returned _ {
      every key: (Text, Text) { _rest.rows_left().get(key) is none or earlier < key }
    }

    add_review(edit sheet, row.key(), row.value().review)
    flush(edit sheet, add)
  }
}

spec fn is_disputed_in(state: State, month: YearMonth, key: (Text, Text)) -> Bool {
  state.invoices.row(key) is some(saved)
    and saved.month == month
    and not saved.review.disputes().is_empty()
}

fn add_review(edit sheet: csv.Writer, key: (Text, Text), review: Review) {
  // It writes a row for each of the review's disputes, in order.
  claim csv.Writer.write_row.calls.size == review.disputes().size
  claim before csv.Writer.write_row(_, cells) {
    review.disputes().get(csv.Writer.write_row.calls.size) is some(finding)
      and shows(cells, key, finding)
  }

  for finding in review.disputes() {
    sheet.write_row([
      key.0,
      key.1,
      finding.destination,
      "{finding.calls}",
      "{finding.usage.seconds}",
      "{finding.usage.expected()}",
      "{review.threshold_percent}",
      "{finding.invoiced}",
      "{finding.disputed}",
    ])
  }
}

// Whether the row says who billed what, and how much of it is disputed.
spec fn shows(cells: [Text], key: (Text, Text), finding: Finding) -> Bool {
  cells.size == 9
    and cells[0] == key.0
    and cells[1] == key.1
    and cells[2] == finding.destination
    and cells[7] == "{finding.invoiced}"
    and cells[8] == "{finding.disputed}"
}
