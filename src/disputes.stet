// The sheet of a month's disputes, for finance.
import csv
import time { YearMonth }
import server/http { Request, Response, Staff }
import server/sheets
import server/verbs { Verbs }
import ./state { database, State }

pub fn add_routes(edit router: http.Router<Text>) {
  router.with(
    http.Options { memory: 1 << 30 },
    group => group.read("GET /disputes/:month", download),
  )
}

const columns: List<(Str, csv.ColumnFormat)> = [
  ("partner", :words),
  ("invoice", :words),
  ("destination", :words),
  ("calls", :general),
  ("seconds", :general),
  ("expected", :general),
  ("threshold_percent", :general),
  ("invoiced", :general),
  ("disputed", :general),
]

fn download(_: Staff<Text>, request: Request, month: YearMonth) -> Response {
  database.read(request, state => sheets.download("disputes-{month}.csv", sheet_of(state, month)))
}

// The sheet has a row for each disputed destination, by partner and then by invoice number.
fn sheet_of(state: State, month: YearMonth) -> csv.Writer {
  var sheet = csv.Writer.for_people(',', columns.map(column => column.1))
  sheet.write_row(columns.map(column => column.0))
  for row in state.invoices.all_by(it => it.month_and_partner).under(month) {
    (partner, number) = row.key()
    review = row.value().review
    for finding in review.findings {
      if not finding.is_disputed() { continue }
      sheet.write_row([
        partner,
        number,
        finding.destination,
        "{finding.calls}",
        "{finding.usage.seconds}",
        "{finding.usage.expected()}",
        "{review.threshold_percent}",
        "{finding.invoiced}",
        "{finding.disputed}",
      ])
    }
  }

  sheet
}
