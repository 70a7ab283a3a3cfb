// Runs generated steps on the whole server and on a plain model of SPEC.md and README.md, and
// compares the reviews, the unmatched lines, the mail and the month's sheets. The model calls none
// of the server's code.
import json { Json }
import server/scenarios { Reply, TestClient, checkpoint, kill, last_as_reply, start, wait }
import ./scenes {
  Upload, add_partner, refused_field, send_invoice, set_clock, sheet_rows, signed_in,
  unmatched_lines, with_server,
}

// One partner's id begins with the other's, and the months cross a year's end.
table Carrier | id: Str {
  acme        | "acme"
  acme_2      | "acme-2"
}

table Period | text: Str {
  january    | "2027-01"
  december   | "2027-12"
  next_year  | "2028-01"
}

// A time in any of those months.
table Edge   | text: Str {
  first_hour | "01T00:00:00Z"
  last_hour  | "31T23:00:00Z"
}

type Number = a | b

table Place | title: Str  | prefix: Str {
  uk        | "UK"        | "44"
  mobile    | "UK mobile" | "447"
  mars      | "Mars"      | "99"
}

// The prices are in cents a minute. `usual` is what `add_partner` agrees, and Mars is never agreed.
table Tariff | percent: Int | uk: Int | mobile: Int? | is_dated: Bool {
  usual      | 2            | 2       | 10           | false
  dear       | 0            | 7       | 13           | false
  flat       | 10           | 3       | none         | false
  dated      | 2            | 2       | 10           | true
}

// Lines that aren't calls.
table Junk  | text: Str           | reason: Str {
  header    | "number,seconds\n"  | "bad_number"
  semicolon | "440123;60\n"       | "unreadable"
  swapped   | "60,442071234567\n" | "bad_seconds"
}

// A call's third cell, in which MONTH is its invoice's. They're in order of time.
table Start  | cell: Str {
  long_ago   | ",2026-12-31T23:59:59Z"
  first      | ",MONTH-01T00:00:00Z"
  tenth      | ",MONTH-10T00:00:00Z"
  just_after | ",MONTH-10T00:00:01Z"
  twentieth  | ",MONTH-20T00:00:00Z"
  last       | ",MONTH-31T23:59:59Z"
  missing    | ""
}

fn Start.time_in(self, period: Period) -> Text {
  @cell.trim_prefix(",").replace("MONTH", period.text)
}

data Call { place: Place, seconds: u8, start: Start }

// Few are credits, so that most invoices add up to enough to be reviewed.
type Cents = Int where -40 <= it <= 255

// The extract has the junk first, and then the calls.
data Bill {
  number: Number,
  period: Period,
  cents: List<(Place, Cents)>,
  junk: List<Junk>,
  calls: List<Call>,
}

type Step =
  | upload(Carrier, Bill)
  | agree(Carrier, Period, Tariff)
  | withdraw(Carrier, Period)
  | set_clock(Period, Edge)
  | crash

type Steps = List<Step> where it.size <= 10

data Dispute { place: Place, calls: Int, seconds: Int, invoiced: Int, disputed: Int }

// `listed` has each destination of the review with its invoiced amount, `unmatched` has each line's
// number and reason, and `starts` has those of the dated calls that count.
data Outcome {
  period: Period,
  tariff: Tariff,
  invoiced: Int,
  listed: List<(Place, Int)>,
  disputes: List<Dispute>,
  unmatched: List<(Int, Text)>,
  starts: List<Text>,
}

fn Tariff.price(self, place: Place) -> Int? {
  match place {
    :uk => @uk
    :mobile => @mobile
    :mars => none
  }
}

fn Tariff.json(self) -> Text {
  destinations = Place.all.filter_map(place => {
    `{"name":"NAME","prefixes":["PREFIX"],"price_per_minute":PRICE}`
      .replace("NAME", place.title)
      .replace("PREFIX", place.prefix)
      .replace("PRICE", money(try @price(place)))
  })

  "\{\"threshold_percent\":{@percent},\"dated_calls\":{@is_dated},\"destinations\":[{destinations.join(",")}]}"
}

fn money(cents: Int) -> Text {
  if cents < 0 { "-{money(-cents)}" } else { "{cents / 100}.{(cents % 100).zero_pad(2)}" }
}

fn Bill.total(self) -> Int { @cents.sum(charge => charge.1) }

fn Bill.total_for(self, place: Place) -> Int {
  @cents.filter(charge => charge.0 == place).sum(charge => charge.1)
}

fn Bill.upload(self) -> Upload {
  charges = @cents.map(((place, cents)) => {
    "\{\"destination\":\"{place.title}\",\"amount\":{money(cents)}}"
  })

  calls = @calls.map(call => {
    "{call.place.prefix}0123,{call.seconds}{call.start.cell.replace("MONTH", @period.text)}\n"
  })

  extract = @junk.map(line => line.text).join("") + calls.join("")
  Upload { number: @number.name, month: @period.text, charges: "[{charges.join(",")}]", extract }
}

fn Bill.reason_for(self, call: Call, tariff: Tariff, now: Str, matched: [Call]) -> Str? {
  if tariff.is_dated {
    if call.start is :missing { return "bad_time" }
    if call.start is :long_ago { return "outside_month" }
    if call.start.time_in(@period) > now { return "in_future" }
  }

  if call.place is :mars { return "no_destination" }
  if tariff.is_dated and matched.has(call) { "duplicate" } else { none }
}

fn Bill.outcome(self, tariff: Tariff, now: Str) -> Outcome {
  var unmatched = List.filled_by(@junk.size, at => (at + 1, copy @junk[at].reason))
  var matched = List<Call>()
  for at, call in @calls {
    line = @junk.size + at + 1
    reason = @reason_for(call, tariff, now, matched)
    is_early = matched.any(earlier => Int(earlier.start) > Int(call.start))
    if tariff.is_dated and is_early and (reason is none or reason == "duplicate") {
      fail Refusal.out_of_order(line)
    }

    if reason is some(why) { unmatched.push((line, why)) } else { matched.push(call) }
  }

  // Without a price of their own, mobiles are in the UK.
  rated = matched.map(call => {
    is_in_uk = call.place is :mobile and tariff.mobile is none
    (if is_in_uk { Place.uk } else { call.place }, Int(call.seconds))
  })

  disputes = Place.all.filter_map(place => {
    own = rated.filter(call => call.0 == place)
    seconds = own.sum(call => call.1)
    invoiced = @total_for(place)
    allowed = seconds * (tariff.price(place) else 0) * (100 + tariff.percent)
    disputed = (invoiced * 6_000 - allowed).floor_div(6_000)
    if disputed > 0 {
      Dispute { place, calls: own.size, seconds, invoiced, disputed }
    } else {
      none
    }
  })

  listed = Place.all
    .map(place => (place, @total_for(place)))
    .filter(((place, invoiced)) => invoiced != 0 or rated.any(call => call.0 == place))
  starts = matched.filter(_ => tariff.is_dated).map(call => call.start.time_in(@period))
  Outcome { period: @period, tariff, invoiced: @total(), listed, disputes, unmatched, starts }
}

fn Outcome.overlaps(self, other: Outcome) -> Bool {
  @starts.any(own => other.starts.any(theirs => own <= theirs))
    and @starts.any(own => other.starts.any(theirs => own >= theirs))
}

fn Outcome.reasons(self) -> Map<Text, Int> {
  var counts = Map<Text, Int>()
  for (_, reason) in @unmatched { counts.increment(reason) }
  counts
}

fn Outcome.disputed(self) -> Text { money(@disputes.sum(dispute => dispute.disputed)) }

type Model {
  this_month: Period = :next_year,
  now: Text = "2028-01-15T12:00:00Z",
  tariffs: Map<(Carrier, Period), Tariff> =
    Map.of(Carrier.all, carrier => ((carrier, Period.january), Tariff.usual)),
  outcomes: Map<(Carrier, Number), Outcome> = Map(),
}

fn Model.tariff_in(self, carrier: Carrier, period: Period) -> Tariff? {
  try Period.all[..Int(period) + 1].filter_map(first => @tariffs.get((carrier, first))).last()
}

type Refusal = bad_field(Text) | no_agreement | out_of_order(line: Int) | overlap(Number)

fn Refusal.is_given_by(self, reply: Reply) -> Bool {
  match self {
    :bad_field(name) => refused_field(reply) == name
    :no_agreement => reply.status() == 409 and reply.text_at("error") == "no_agreement"
    :out_of_order(line) =>
      refused_field(reply) == "extract" and reply.contains("extract: line {line} ")
    :overlap(number) =>
      reply.status() == 409 and reply.text_at("message").ends_with("invoice {number.name}")
  }
}

// Returns what the upload should save, or fails with the first refusal that fits.
fn Model.review(self, carrier: Carrier, bill: Bill) -> Outcome {
  if bill.total() < 0 { fail Refusal.bad_field("charges") }
  if Int(bill.period) > Int(@this_month) { fail Refusal.bad_field("month") }
  tariff = @tariff_in(carrier, bill.period) else fail Refusal.no_agreement

  has_call = bill.calls.any(call => not tariff.is_dated or call.start is not :missing)
  if not has_call and bill.junk.size + bill.calls.size > 0 { fail Refusal.bad_field("extract") }

  outcome = bill.outcome(tariff, @now)
  if outcome.disputes.sum(dispute => dispute.disputed) > outcome.invoiced {
    fail Refusal.bad_field("charges")
  }

  for (owner, number), other in @outcomes {
    if owner == carrier and number != bill.number and other.overlaps(outcome) {
      fail Refusal.overlap(number)
    }
  }

  outcome
}

fn Model.upload(edit self, script: TestClient, carrier: Carrier, bill: Bill) {
  since = checkpoint()
  reply = send_invoice(script, bill.upload())
  wait(1s)
  outcome = @review(carrier, bill) catch refusal {
    expect refusal.is_given_by(reply) and since.outgoing_calls("MAIL").is_empty()
    return
  }

  is_new = @outcomes.put((carrier, bill.number), outcome) is none
  expect reply.status() == if is_new { 201 } else { 200 }
  expect reply.int_at("lines") == bill.junk.size + bill.calls.size

  expect since.outgoing_calls("MAIL").size == 1
  email = last_as_reply(since.outgoing_calls("MAIL {carrier.id}@example.com"))
  verdict = if outcome.disputes.is_empty() { "accepted" } else { "{outcome.disputed()} disputed" }
  expect email.header("subject") == "Invoice {bill.number.name}: {verdict}"
  expect email.body.contains(" of the {money(outcome.invoiced)} invoiced.")

  listed = email.body.lines().filter(line => line.starts_with("- "))
  expect listed.map(line => copy line.cut(',').0).sorted()
    == outcome.disputes
      .map(dispute => {
        "- {dispute.place.title}: {money(dispute.disputed)} disputed (invoiced {money(dispute.invoiced)}"
      })
      .sorted()

  reasons = outcome.reasons().map((reason, count) => "{reason}: {count}")
  expect reasons.all(line => email.body.lines().has(line) == outcome.tariff.is_dated)
}

data Dated is Json {
  first_call_at: Text?,
  last_call_at: Text?,
  unmatched_by_reason: Map<Text, Int>?,
}

fn Model.check_reviews(self, script: TestClient, carrier: Carrier) {
  path = "/partners/{carrier.id}/invoices"
  expect script.get(path).int_at("invoices.size") == @outcomes.count((key, _) => key.0 == carrier)
  for (owner, number), outcome in @outcomes {
    if owner != carrier { continue }
    saved = script.get("{path}/{number.name}")
    expect saved.text_at("month") == outcome.period.text
    expect saved.json_at("disputed") == outcome.disputed()
    expect saved.json_at("invoiced") == money(outcome.invoiced)
    listed = List.filled_by(saved.int_at("destinations.size"), at => {
      (saved.text_at("destinations.{at}.destination"), saved.json_at("destinations.{at}.invoiced"))
    })

    expect listed.sorted()
      == outcome.listed.map(((place, cents)) => (copy place.title, money(cents))).sorted()

    expect unmatched_lines(script, number.name)
      == outcome.unmatched.map(((line, reason)) => "{line} {reason}")

    dated = json.decode<Dated>(saved.body)
    expect dated.first_call_at?.replace(".000", "") == outcome.starts.min()
    expect dated.last_call_at?.replace(".000", "") == outcome.starts.max()
    expect dated.unmatched_by_reason
      == if outcome.tariff.is_dated { outcome.reasons() } else { none }
  }
}

fn Model.check_sheet(self, finance: TestClient, period: Period) {
  var expected = List<Text>()
  for (carrier, number), outcome in @outcomes {
    if outcome.period != period { continue }
    for Dispute { place, calls, seconds, invoiced, disputed } in outcome.disputes {
      amounts = "{outcome.tariff.percent}.00|{money(invoiced)}|{money(disputed)}"
      expected.push("{carrier.id}|{number.name}|{place.title}|{calls}|{seconds}|{amounts}")
    }
  }

  // Column 5 is the expected amount, whose rounding is proved.
  rows = sheet_rows(finance, period.text).map(row => row.split('|').list())
  expect rows.map(row => (row[..5] + row[6..]).join("|")).sorted() == expected.sorted()
}

fn compare_with_model(steps: [Step]) {
  with_server(() => {
    var model = Model {}
    set_clock(model.now)
    var finance = signed_in("admin")
    scripts = Carrier.all.map(carrier => add_partner(finance, carrier.id))
    for step in steps {
      match step {
        :upload(carrier, bill) => model.upload(scripts[Int(carrier)], carrier, bill)
        :agree(carrier, period, tariff) => {
          path = "/partners/{carrier.id}/agreements/{period.text}"
          expect finance.put(path, tariff.json()).status() == 204
          model.tariffs[(carrier, period)] = tariff
        }
        :withdraw(carrier, period) => {
          status = if model.tariffs.swap_remove((carrier, period)) is none { 404 } else { 204 }
          expect finance.delete("/partners/{carrier.id}/agreements/{period.text}").status()
            == status
        }
        // Going back can leave invoices in a month that hasn't begun, as an older build could.
        :set_clock(period, edge) => {
          model.now = "{period.text}-{edge.text}"
          set_clock(model.now)
          finance = signed_in("admin")
          model.this_month = period
        }
        :crash => {
          kill()
          start([])
        }
      }

      for carrier in Carrier.all { model.check_reviews(scripts[Int(carrier)], carrier) }
      for period in Period.all { model.check_sheet(finance, period) }
    }
  })
}

test "the reviews, the mail and the sheets agree with a plain model" (steps: Steps) with scenarios {
  set_time_limit(5m)
  compare_with_model(steps)
}

type Bills = List<Bill> where it.size <= 6

// Steps that are drawn freely seldom have dated calls that are in order, repeat or overlap.
test "one month's dated invoices agree with a plain model" (period: Period, bills: Bills)
    with scenarios {
  set_time_limit(5m)
  uploads = bills.map(bill => {
    calls = bill.calls.map(call => Call { ..call, seconds: call.seconds % 2 * 60 })
    Step.upload(:acme, Bill { ..bill, period, calls: calls.sorted_by(call => Int(call.start)) })
  })

  compare_with_model([Step.agree(:acme, :january, :dated)] + uploads)
}

// Charges that are drawn freely seldom cancel out, or leave a total that's near what's disputed.
type FewCents = Int where -3 <= it <= 5
type SmallInvoices = List<List<(Place, FewCents)>> where it.size <= 6

test "small charges and credits agree with a plain model" (tariff: Tariff, invoices: SmallInvoices)
    with scenarios {
  set_time_limit(5m)
  calls: List<Call> = [Call { place: :uk, seconds: 60, start: :tenth }]
  uploads = invoices.map(charges => {
    cents: List<(Place, Cents)> = charges.map(((place, few)) => (place, Cents(few)))
    Step.upload(:acme, Bill { number: :a, period: :december, cents, junk: [], calls })
  })

  compare_with_model([Step.agree(:acme, :january, tariff)] + uploads)
}
