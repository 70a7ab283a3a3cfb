// Tests of the whole server, with invoices that have credits. Each runs with and without dated
// calls.
import server/scenarios { Reply, TestClient, kill, start, wait }
import ./scenes {
  Agreements, Upload, dated_from_december, refused_field, send_invoice, sheet_rows,
  undated_from_november, with_partner,
}

// 2.04 is allowed for the UK, and 10.20 for its mobiles.
const two_calls = "442071234567,6000,2026-12-01T00:00:00Z\n447700900123,6000,2026-12-15T10:00:00Z\n"

// A test that calls this runs twice.
fn undated_or_dated() -> Agreements {
  if each(false, true) { dated_from_december } else { undated_from_november }
}

// Sends December's invoice, and gives its mail time to go.
fn send(acme: TestClient, charged: [(Str, Str)]) -> Reply {
  charges = charged.map(((name, amount)) => "\{\"destination\":\"{name}\",\"amount\":{amount}}")
  upload = Upload { month: "2026-12", charges: "[{charges.join(",")}]", extract: two_calls }
  reply = send_invoice(acme, upload)
  wait(5s)
  reply
}

// Returns the review at `path` in the reply, or a destination of it, in a few words.
fn amounts(reply: Reply, path: Str = "") -> Text {
  (disputed, invoiced) = (reply.json_at("{path}disputed"), reply.json_at("{path}invoiced"))
  "{reply.text_at("{path}outcome")}, {disputed} of {invoiced}"
}

fn last_mail(since: scenarios.Checkpoint) -> Text {
  scenarios.last_as_reply(since.outgoing_calls("MAIL")).body
}

fn saved(acme: TestClient) -> Reply { acme.get("/partners/acme/invoices/INV-1") }

fn outlasts_restart(acme: TestClient) -> Bool {
  before = saved(acme).body
  kill()
  start([])
  saved(acme).body == before
}

test "a credit lowers its destination's dispute, or ends it" with scenarios {
  with_partner(undated_or_dated(), (finance, acme) => {
    since = scenarios.checkpoint()
    first = send(acme, [("UK mobile", "-3.00"), ("UK", "2.04"), ("UK mobile", "15.00")])
    expect first.status() == 201 and amounts(first) == "disputed, 1.80 of 14.04"
    expect amounts(first, "destinations.1.") == "disputed, 1.80 of 12.00"
    expect sheet_rows(finance, "2026-12") == ["acme|INV-1|UK mobile|1|6000|10.0000|2.00|12.00|1.80"]
    expect last_mail(since).contains("We dispute 1.80 of the 14.04 invoiced")

    second = send(acme, [("UK", "2.04"), ("UK mobile", "15.00"), ("UK mobile", "-4.80")])
    expect second.status() == 200 and second.int_at("revision") == 2
    expect amounts(second) == "accepted, 0.00 of 12.24"
      and sheet_rows(finance, "2026-12").is_empty()
    expect last_mail(since).contains("We accept all of the 12.24 invoiced")
  })
}

test "a refund under its own name lowers the total, and no dispute" with scenarios {
  with_partner(undated_or_dated(), (finance, acme) => {
    since = scenarios.checkpoint()
    reply = send(acme, [("UK", "2.04"), ("UK mobile", "15.00"), ("Refund for December", "-5.00")])
    expect reply.status() == 201 and amounts(reply) == "disputed, 4.80 of 12.04"
    expect reply.json_at("destinations.2")
      == `{"destination":"Refund for December","outcome":"accepted","calls":0,"seconds":0,`
        + `"expected":0.0000,"invoiced":-5.00,"disputed":0.00}`
    expect amounts(acme.get("/partners/acme/invoices"), "invoices.0.") == "disputed, 4.80 of 12.04"
    expect sheet_rows(finance, "2026-12") == ["acme|INV-1|UK mobile|1|6000|10.0000|2.00|15.00|4.80"]
    expect last_mail(since).lines().filter(line => line.starts_with("- "))
      == ["- UK mobile: 4.80 disputed (invoiced 15.00, expected 10.0000)"]
    expect outlasts_restart(acme)
  })
}

test "a destination may come to less than zero, and still does after a restart" with scenarios {
  with_partner(undated_or_dated(), (_, acme) => {
    reply = send(acme, [("UK", "2.04"), ("UK", "-3.00"), ("UK mobile", "15.00")])
    expect reply.status() == 201 and amounts(reply) == "disputed, 4.80 of 14.04"
    expect amounts(reply, "destinations.0.") == "accepted, 0.00 of -0.96"
    expect reply.int_at("destinations.0.calls") == 1
    expect outlasts_restart(acme)
  })
}

test "an invoice may add up to zero, but not to less" with scenarios {
  with_partner(undated_or_dated(), (_, acme) => {
    charged: List<(Str, Str)> = [
      ("UK", "2.04"),
      ("UK mobile", "10.00"),
      ("Mars", "7.00"),
      ("Mars", "-7.00"),
    ]
    reply = send(acme, charged + [("Goodwill", "-12.04")])
    expect reply.status() == 201 and amounts(reply) == "accepted, 0.00 of 0.00"
    names = List.filled_by(reply.int_at("destinations.size"), at => {
      reply.text_at("destinations.{at}.destination")
    })

    expect names == ["UK", "UK mobile", "Goodwill"]

    since = scenarios.checkpoint()
    expect refused_field(send(acme, charged + [("Goodwill", "-12.05")])) == "charges"
    expect saved(acme).int_at("revision") == 1 and since.outgoing_calls("MAIL").is_empty()
  })
}

test "credits make no room for more charges" with scenarios {
  with_partner(undated_or_dated(), (_, acme) => {
    charged: List<(Str, Str)> = [("UK", "10000000000"), ("UK", "-9999999997.96")]
    reply = send(acme, charged)
    expect reply.status() == 201 and amounts(reply) == "accepted, 0.00 of 2.04"
    expect refused_field(send(acme, charged + [("UK mobile", "0.01")])) == "charges"

    cents = List.filled(4_998, ("UK", "-0.01"))
    expect send(acme, cents + [("UK", "50"), ("UK", "-0.01")]).json_at("invoiced") == "0.01"
    expect refused_field(send(acme, cents + [("UK", "50"), ("UK", "-0.01"), ("UK", "-0.01")]))
      == "charges"
  })
}

test "a credit is in whole cents, and at most ten billion" with scenarios {
  with_partner(undated_or_dated(), (_, acme) => {
    for amount in ["-0.001", "-10000000000.01"] {
      expect refused_field(send(acme, [("UK", "2.04"), ("UK", amount)])) == "charges[1].amount"
    }

    largest: (Str, Str) = ("UK", "-10000000000")
    expect refused_field(send(acme, [largest, largest])) == "charges"
    expect amounts(send(acme, [largest, ("UK", "10000000000")])) == "accepted, 0.00 of 0.00"
  })
}

test "an invoice is refused if we would dispute more than its total" with scenarios {
  with_partner(undated_or_dated(), (finance, acme) => {
    reply = send(acme, [("UK mobile", "15.00"), ("Refund", "-10.20")])
    expect reply.status() == 201 and amounts(reply) == "disputed, 4.80 of 4.80"

    (review, rows, since) =
      (saved(acme).body, sheet_rows(finance, "2026-12"), scenarios.checkpoint())
    for name in ["Refund", "UK"] {
      refusal = send(acme, [("UK mobile", "15.00"), (name, "-10.21")])
      expect refused_field(refusal) == "charges"
      expect refusal.text_at("message")
        == "charges: add up to 4.79, which is less than the 4.80 that we would dispute. Correct the charges that are too high, or move a credit to another invoice"
    }

    expect saved(acme).body == review and sheet_rows(finance, "2026-12") == rows
    expect since.outgoing_calls("MAIL").is_empty()
  })
}

test "a refund may leave just what we would dispute, and not a cent less" with scenarios {
  with_partner(undated_or_dated(), (_, acme) => {
    charged: List<(Str, Str)> = [("UK", "2.04"), ("UK mobile", "15.00")]
    expect refused_field(send(acme, charged + [("Refund", "-12.25")])) == "charges"

    reply = send(acme, charged + [("Refund", "-12.24")])
    expect reply.status() == 201 and amounts(reply) == "disputed, 4.80 of 4.80"
  })
}
