// Runs generated steps on the whole server and on a plain model of SPEC.md, and compares the
// reviews, the unmatched lines, the mail and the month's sheets. The model calls none of the
// server's code.
import csv
import server/scenarios { TestClient, checkpoint, kill, last_as_reply, start, wait }
import ./scenes { Upload, add_partner, send_invoice, set_clock, signed_in, with_server }

// One partner's id begins with the other's, and the months cross a year's end.
table Carrier | id: Str {
  acme        | "acme"
  acme_2      | "acme-2"
}

table Period | text: Str {
  january    | "2027-01"
  december   | "2027-12"
  next_year  | "2028-01"
}

// A time in any of those months.
table Edge   | text: Str {
  first_hour | "01T00:00:00Z"
  last_hour  | "31T23:00:00Z"
}

type Number = a | b

table Place | title: Str  | prefix: Str {
  uk        | "UK"        | "44"
  mobile    | "UK mobile" | "447"
  mars      | "Mars"      | "99"
}

// The prices are in cents a minute. `usual` is what `add_partner` agrees, and Mars is never agreed.
table Tariff | percent: Int | uk: Int | mobile: Int? {
  usual      | 2            | 2       | 10
  dear       | 0            | 7       | 13
  flat       | 10           | 3       | none
}

// Lines that aren't calls.
table Junk  | text: Str {
  header    | "number,seconds\n"
  semicolon | "440123;60\n"
  swapped   | "60,442071234567\n"
}

// The extract has the junk first, and then the calls.
data Bill {
  number: Number,
  period: Period,
  cents: List<(Place, u8)>,
  junk: List<Junk>,
  seconds: List<(Place, u8)>,
}

type Step =
  | upload(Carrier, Bill)
  | agree(Carrier, Period, Tariff)
  | withdraw(Carrier, Period)
  | set_clock(Period, Edge)
  | crash

type Steps = List<Step> where it.size <= 10

data Dispute { place: Place, calls: Int, seconds: Int, invoiced: Int, disputed: Int }
data Outcome { period: Period, percent: Int, disputes: List<Dispute>, unmatched: List<Text> }

fn Tariff.price(self, place: Place) -> Int? {
  match place {
    :uk => @uk
    :mobile => @mobile
    :mars => none
  }
}

fn Tariff.json(self) -> Text {
  destinations = Place.all.filter_map(place => {
    `{"name":"NAME","prefixes":["PREFIX"],"price_per_minute":PRICE}`
      .replace("NAME", place.title)
      .replace("PREFIX", place.prefix)
      .replace("PRICE", money(try @price(place)))
  })

  "\{\"threshold_percent\":{@percent},\"destinations\":[{destinations.join(",")}]}"
}

fn money(cents: Int) -> Text { "{cents / 100}.{(cents % 100).zero_pad(2)}" }

fn Bill.upload(self) -> Upload {
  charges = @cents.map(((place, cents)) => {
    "\{\"destination\":\"{place.title}\",\"amount\":{money(cents)}}"
  })

  calls = @seconds.map(((place, seconds)) => "{place.prefix}0123,{seconds}\n")
  extract = @junk.map(line => line.text).join("") + calls.join("")
  Upload { number: @number.name, month: @period.text, charges: "[{charges.join(",")}]", extract }
}

fn Bill.outcome(self, tariff: Tariff) -> Outcome {
  // Without a price of their own, mobiles are in the UK.
  rated = @seconds.map(((place, seconds)) => {
    (if place is :mobile and tariff.mobile is none { Place.uk } else { place }, Int(seconds))
  })

  disputes = Place.all.filter_map(place => {
    own = rated.filter(call => call.0 == place and place is not :mars)
    seconds = own.sum(call => call.1)
    invoiced = @cents.filter(charge => charge.0 == place).sum(charge => Int(charge.1))
    allowed = seconds * (tariff.price(place) else 0) * (100 + tariff.percent)
    disputed = (invoiced * 6_000 - allowed).floor_div(6_000)
    if disputed > 0 {
      Dispute { place, calls: own.size, seconds, invoiced, disputed }
    } else {
      none
    }
  })

  var unmatched = List.filled_by(@junk.size, at => "{at + 1}")
  for at, (place, _) in rated {
    if place is :mars { unmatched.push("{@junk.size + at + 1}") }
  }

  Outcome { period: @period, percent: tariff.percent, disputes, unmatched }
}

fn Outcome.disputed(self) -> Text { money(@disputes.sum(dispute => dispute.disputed)) }

type Model {
  this_month: Period = :next_year,
  tariffs: Map<(Carrier, Period), Tariff> =
    Map.of(Carrier.all, carrier => ((carrier, Period.january), Tariff.usual)),
  outcomes: Map<(Carrier, Number), Outcome> = Map(),
}

fn Model.tariff_in(self, carrier: Carrier, period: Period) -> Tariff? {
  try Period.all[..Int(period) + 1].filter_map(first => @tariffs.get((carrier, first))).last()
}

fn Model.upload(edit self, script: TestClient, carrier: Carrier, bill: Bill) {
  since = checkpoint()
  reply = send_invoice(script, bill.upload())
  wait(1s)
  if Int(bill.period) > Int(@this_month) {
    expect reply.status() == 400 and reply.text_at("field") == "month"
    expect since.outgoing_calls("MAIL").is_empty()
    return
  }

  if @tariff_in(carrier, bill.period) is not some(tariff) {
    expect reply.status() == 409 and since.outgoing_calls("MAIL").is_empty()
    return
  }

  if bill.seconds.is_empty() and not bill.junk.is_empty() {
    expect reply.status() == 400 and reply.text_at("field") == "extract"
    expect since.outgoing_calls("MAIL").is_empty()
    return
  }

  outcome = bill.outcome(tariff)
  is_new = @outcomes.put((carrier, bill.number), outcome) is none
  expect reply.status() == if is_new { 201 } else { 200 }
  expect reply.int_at("lines") == bill.junk.size + bill.seconds.size

  expect since.outgoing_calls("MAIL").size == 1
  email = last_as_reply(since.outgoing_calls("MAIL {carrier.id}@example.com"))
  verdict = if outcome.disputes.is_empty() { "accepted" } else { "{outcome.disputed()} disputed" }
  expect email.header("subject") == "Invoice {bill.number.name}: {verdict}"

  listed = email.body.lines().filter(line => line.starts_with("- "))
  expect listed.map(line => copy line.cut(',').0).sorted()
    == outcome.disputes
      .map(dispute => {
        "- {dispute.place.title}: {money(dispute.disputed)} disputed (invoiced {money(dispute.invoiced)}"
      })
      .sorted()
}

fn Model.check_reviews(self, script: TestClient, carrier: Carrier) {
  path = "/partners/{carrier.id}/invoices"
  expect script.get(path).int_at("invoices.size") == @outcomes.count((key, _) => key.0 == carrier)
  for (owner, number), outcome in @outcomes {
    if owner != carrier { continue }
    saved = script.get("{path}/{number.name}")
    expect saved.text_at("month") == outcome.period.text
    expect saved.json_at("disputed") == outcome.disputed()
    rows = csv.rows(script.get("{path}/{number.name}/unmatched.csv").body, ',')
    expect rows[1..].map(row => copy row[0]) == outcome.unmatched
  }
}

fn Model.check_sheet(self, finance: TestClient, period: Period) {
  var expected = List<Text>()
  for (carrier, number), outcome in @outcomes {
    if outcome.period != period { continue }
    for Dispute { place, calls, seconds, invoiced, disputed } in outcome.disputes {
      amounts = "{outcome.percent}.00|{money(invoiced)}|{money(disputed)}"
      expected.push("{carrier.id}|{number.name}|{place.title}|{calls}|{seconds}|{amounts}")
    }
  }

  // Column 5 is the expected amount, whose rounding is proved.
  rows = csv.rows(finance.get("/disputes/{period.text}").body, ',')
  expect rows[1..].map(row => (row[..5] + row[6..]).join("|")).sorted() == expected.sorted()
}

test "the reviews, the mail and the sheets agree with a plain model" (steps: Steps) with scenarios {
  set_time_limit(5m)
  with_server(() => {
    set_clock("2028-01-15T12:00:00Z")
    var finance = signed_in("admin")
    scripts = Carrier.all.map(carrier => add_partner(finance, carrier.id))
    var model = Model {}
    for step in steps {
      match step {
        :upload(carrier, bill) => model.upload(scripts[Int(carrier)], carrier, bill)
        :agree(carrier, period, tariff) => {
          path = "/partners/{carrier.id}/agreements/{period.text}"
          expect finance.put(path, tariff.json()).status() == 204
          model.tariffs[(carrier, period)] = tariff
        }
        :withdraw(carrier, period) => {
          status = if model.tariffs.swap_remove((carrier, period)) is none { 404 } else { 204 }
          expect finance.delete("/partners/{carrier.id}/agreements/{period.text}").status()
            == status
        }
        // Going back can leave invoices in a month that hasn't begun, as an older build could.
        :set_clock(period, edge) => {
          set_clock("{period.text}-{edge.text}")
          finance = signed_in("admin")
          model.this_month = period
        }
        :crash => {
          kill()
          start([])
        }
      }

      for carrier in Carrier.all { model.check_reviews(scripts[Int(carrier)], carrier) }
      for period in Period.all { model.check_sheet(finance, period) }
    }
  })
}
