// Tests of the whole server, under an agreement that has dated calls.
import tasks
import server/scenarios { Reply, TestClient, wait }
import ./scenes {
  Upload, add_partner, dated_agreement, dated_from_december, outline, refused_field, send_invoice,
  set_clock, unmatched_lines, usual_agreement, with_partner,
}

const call_a = "442071234567,6000,2026-12-01T00:00:00Z"
const call_b = "447700900123,6000,2026-12-15T10:00:00Z"

fn send(partner: TestClient, number: Str, month: Str, lines: [Text]) -> Reply {
  send_invoice(partner, Upload { number, month, extract: lines.join("\n") })
}

fn span_of(reply: Reply) -> (Text, Text) {
  (reply.text_at("first_call_at"), reply.text_at("last_call_at"))
}

fn has_no_span(reply: Reply) -> Bool { not reply.contains("_call_at") }

// Returns the lines of the latest mail that follow its count of the extract's lines.
fn end_of_mail(since: scenarios.Checkpoint) -> List<Text> {
  wait(5s)
  lines = scenarios.last_as_reply(since.outgoing_calls("MAIL")).body.lines()
  at = lines.find_where(line => line.starts_with("Lines in the extract")) else panic("it has one")
  lines[at + 1..].filter_map(line => if line == "" { none } else { copy line })
}

test "a line is unmatched for the first reason that fits" with scenarios {
  with_partner(dated_from_december, (_, acme) => {
    since = scenarios.checkpoint()
    reply = send(acme, "INV-3", "2027-01", [
      "447700900123,6000,2027-01-02T00:00:00Z",
      "447700900123,6000,2026-12-31T23:59:59Z",
      "447700900123,6000,2027-01-20T00:00:00Z",
      "447700900123,6000",
      "447700900123,6000,2027-02-30T00:00:00Z",
      "447700900123,6000,2027-01-03T00:00:00+01:00",
      "15551234,60,2027-01-01T00:00:00Z",
      "447700900123456789012,60,2027-01-03T00:00:00Z",
    ])
    expect outline(reply) == (201, 8, 1, "6.84")
    expect unmatched_lines(acme, "INV-3") == [
      "2 outside_month",
      "3 in_future",
      "4 bad_time",
      "5 bad_time",
      "6 bad_time",
      "7 no_destination",
      "8 bad_number",
    ]

    expect span_of(reply) == ("2027-01-02T00:00:00.000Z", "2027-01-02T00:00:00.000Z")
    expect reply.json_at("unmatched_by_reason")
      == `{"outside_month":1,"in_future":1,"bad_time":3,"no_destination":1,"bad_number":1}`
    expect end_of_mail(since) == [
      "Unmatched lines by reason:",
      "outside_month: 1",
      "in_future: 1",
      "bad_time: 3",
      "no_destination: 1",
      "bad_number: 1",
    ]

    elsewhere: List<Text> = ["1,60,2027-02-01 00:00:00", "1,60,2027-01-08 00:00:00"]
    expect send(acme, "INV-4", "2027-01", elsewhere).status() == 201
    expect unmatched_lines(acme, "INV-4") == ["1 outside_month", "2 in_future"]
  })
}

test "last month's calls are disputed, but an extract with no good start is refused"
    with scenarios {
  with_partner(dated_from_december, (_, acme) => {
    stale = send(acme, "INV-4", "2027-01", [call_a, call_b])
    expect outline(stale) == (201, 2, 0, "17.04") and has_no_span(stale)
    expect unmatched_lines(acme, "INV-4") == ["1 outside_month", "2 outside_month"]

    undated = send(acme, "INV-4", "2026-12", ["442071234567,6000", "447700900123,6000"])
    expect refused_field(undated) == "extract"
    expect undated.text_at("message")
      == "extract: no line could be read as a call. Each should be the number called, the whole seconds and the start in UTC, with commas between them, as in 442071234567,60,2026-12-31T23:59:59Z, in UTF-8 and ending in LF or CR LF"
    expect acme.get("/partners/acme/invoices/INV-4").int_at("revision") == 1
  })
}

test "a call that starts after its upload began doesn't count, however slow that is"
    with scenarios {
  with_partner(dated_from_december, (_, acme) => {
    set_clock("2027-01-07T13:00:00Z")
    lines: List<Text> = ["44,60,2027-01-07 13:00:00", "44,60,2027-01-07 13:00:01"]
    expect send(acme.with_slow_body(20s), "INV-1", "2027-01", lines).int_at("matched") == 1
    expect unmatched_lines(acme, "INV-1") == ["2 in_future"]
  })
}

const b_rewritten = `+447700900123,06000,"2026-12-15 10:00:00",copy`

// Only the last of these is a duplicate.
const near_duplicates: List<Text> = [
  call_a,
  call_b,
  "447700900123,60,2026-12-15T10:00:00Z",
  "447700900124,6000,2026-12-15T10:00:00Z",
  call_b,
]

test "a dated call counts once, however it's written" with scenarios {
  with_partner(dated_from_december, (_, acme) => {
    first = send(acme, "INV-1", "2026-12", [call_a, call_b, b_rewritten])
    expect outline(first) == (201, 3, 2, "4.80")
    expect unmatched_lines(acme, "INV-1") == ["3 duplicate"]

    second = send(acme, "INV-1", "2026-12", near_duplicates)
    expect outline(second) == (200, 5, 4, "0.00") and second.int_at("revision") == 2
    expect second.int_at("destinations.1.calls") == 3
    expect second.int_at("destinations.1.seconds") == 12_060
    expect unmatched_lines(acme, "INV-1") == ["5 duplicate"]
  })
}

test "calls that aren't in order are refused, and leave the earlier review" with scenarios {
  with_partner(dated_from_december, (_, acme) => {
    since = scenarios.checkpoint()
    _ = send(acme, "INV-1", "2026-12", [call_a])
    backward = send(acme, "INV-1", "2026-12", [call_b, call_a])
    expect refused_field(backward) == "extract"
    expect backward.text_at("message")
      == "extract: line 2 starts before the last matched call. Calls must be in order of their starts"

    repeated = send(acme, "INV-1", "2026-12", ["x", call_a, call_b, call_a])
    expect refused_field(repeated) == "extract" and repeated.text_at("message").contains("line 4 ")

    wait(5s)
    expect acme.get("/partners/acme/invoices/INV-1").int_at("revision") == 1
    expect unmatched_lines(acme, "INV-1").is_empty() and since.outgoing_calls("MAIL").size == 1

    // A line with no destination doesn't hold back the calls after it.
    late_stranger = send(acme, "INV-1", "2026-12", ["1,60,2026-12-20 00:00:00", call_a, call_b])
    expect outline(late_stranger) == (200, 3, 2, "4.80")
  })
}

test "10,000 calls may start in one second, and no more" with scenarios {
  set_time_limit(2m)
  with_partner(dated_from_december, (_, acme) => {
    lines = List.filled_by(10_001, i => "{447_700_000_000 + i},60,2027-01-05T00:00:00Z")
    full = send(acme, "INV-5", "2027-01", lines[..10_000] + [lines[0]])
    expect outline(full) == (201, 10_001, 10_000, "2.04")
    expect unmatched_lines(acme, "INV-5") == ["10001 duplicate"]

    crowded = send(acme, "INV-5", "2027-01", lines)
    expect refused_field(crowded) == "extract"
    expect crowded.text_at("message")
      == "extract: line 10001 makes over 10000 matched calls that start in one second"
  })
}

test "a review's span and reasons are shown, listed and mailed" with scenarios {
  with_partner(dated_from_december, (finance, acme) => {
    since = scenarios.checkpoint()
    reply = send(acme, "INV-1", "2026-12", [call_a, call_b, b_rewritten])
    expect span_of(reply) == ("2026-12-01T00:00:00.000Z", "2026-12-15T10:00:00.000Z")
    expect reply.json_at("unmatched_by_reason") == `{"duplicate":1}`
    expect end_of_mail(since) == ["Unmatched lines by reason:", "duplicate: 1"]

    list = finance.get("/partners/acme/invoices")
    for name in ["first_call_at", "last_call_at", "unmatched_by_reason"] {
      expect list.json_at("invoices.0.{name}") == reply.json_at(name)
    }

    expect send(acme, "INV-1", "2026-12", [call_a]).json_at("unmatched_by_reason") == `{}`
    expect end_of_mail(since).is_empty()
  })
}

test "without dated calls, every call counts, and there's no span or reasons" with scenarios {
  with_partner(dated_from_december, (_, acme) => {
    since = scenarios.checkpoint()
    for number in ["OLD-1", "OLD-2"] {
      reply = send(acme, number, "2026-11", [call_a, call_b, b_rewritten])
      expect outline(reply) == (201, 3, 3, "0.00")
      expect has_no_span(reply) and not reply.contains("unmatched_by_reason")
    }

    odd = send(acme, "OLD-3", "2026-11", [call_b, call_a, "447700900123456789012,60", "x"])
    expect odd.int_at("matched") == 3 and end_of_mail(since).is_empty()
  })
}

fn overlaps(other: Str, reply: Reply) -> Bool {
  reply.status() == 409
    and reply.text_at("error") == "overlapping_calls"
    and reply.text_at("message") == "the span of its calls overlaps that of invoice {other}"
}

const second_after_b = "447700900123,6000,2026-12-15T10:00:01Z"

test "an invoice may not share a second with another of its partner's" with scenarios {
  with_partner(dated_from_december, (finance, acme) => {
    _ = send(acme, "INV-1", "2026-12", near_duplicates)
    wait(5s)

    since = scenarios.checkpoint()
    for line in [call_a, call_b, "442079990000,60,2026-12-10T00:00:00Z"] {
      expect overlaps("INV-1", send(acme, "INV-2", "2026-12", [line]))
    }

    // The extract's own refusals come first.
    backward = send(acme, "INV-2", "2026-12", [call_b, call_a])
    expect refused_field(backward) == "extract" and backward.text_at("message").contains("line 2 ")
    wait(5s)
    expect since.outgoing_calls("MAIL").is_empty()
    expect acme.get("/partners/acme/invoices/INV-2").status() == 404

    expect outline(send(acme, "INV-2", "2026-12", [second_after_b])) == (201, 1, 1, "6.84")
    bolt = add_partner(finance, "bolt", dated_from_december)
    expect send(bolt, "INV-9", "2026-12", [call_a, call_b]).status() == 201
  })
}

test "an invoice that's canceled frees its span" with scenarios {
  with_partner(dated_from_december, (_, acme) => {
    _ = send(acme, "INV-1", "2026-12", [call_a, call_b, b_rewritten])
    _ = send(acme, "INV-1", "2026-12", near_duplicates)
    _ = send(acme, "INV-2", "2026-12", [second_after_b])

    whole_month: List<Text> = [call_a, "447700900123,6000,2026-12-31T23:59:59Z"]
    expect overlaps("INV-2", send(acme, "INV-1", "2026-12", whole_month))
    expect acme.get("/partners/acme/invoices/INV-1").int_at("revision") == 2
    expect unmatched_lines(acme, "INV-1") == ["5 duplicate"]

    nothing = Upload { number: "INV-2", month: "2026-12", charges: "[]", extract: "" }
    canceled = send_invoice(acme, nothing)
    expect canceled.status() == 200 and has_no_span(canceled)
    expect canceled.json_at("unmatched_by_reason") == `{}`

    widened = send(acme, "INV-1", "2026-12", whole_month)
    expect outline(widened) == (200, 2, 2, "4.80") and widened.int_at("revision") == 3
  })
}

test "a span outlasts its agreement, and only holds back dated calls" with scenarios {
  with_partner(dated_from_december, (finance, acme) => {
    odd_number = `"A" \ {number} <b>`
    _ = send(acme, odd_number, "2026-12", [call_a])

    _ = finance.put("/partners/acme/agreements/2026-12", usual_agreement)
    expect send(acme, "undated", "2026-12", [call_a, call_b]).status() == 201

    _ = finance.put("/partners/acme/agreements/2026-12", dated_agreement.replace("0.10", "0.12"))
    expect overlaps(odd_number, send(acme, "dated", "2026-12", [call_a]))
    expect send(acme, "dated", "2026-12", [call_b]).status() == 201
  })
}

const call_c = "447700900123,6000,2027-01-06T00:00:00Z"

test "of two uploads of one call, the first to finish has it for good" with scenarios {
  with_partner(dated_from_december, (_, acme) => {
    (slower, faster) = tasks.all(
      () => send(acme.with_slow_body(10s), "INV-6", "2027-01", [call_c]),
      () => {
        wait(2s)
        send(acme.with_slow_body(5s), "INV-7", "2027-01", [call_c])
      },
    )

    expect faster.status() == 201 and overlaps("INV-7", slower)
    scenarios.power_loss()
    scenarios.start([])
    expect overlaps("INV-7", send(acme, "INV-6", "2027-01", [call_c]))
  })
}

test "in any order, only one of the uploads that share a call is saved" with scenarios {
  with_partner(dated_from_december, (_, acme) => {
    replies =
      simulate(only: [], () => tasks.map_index(3, i => send(acme, "{i}", "2027-01", [call_c])))
    winner = replies.first_where(reply => reply.status() == 201) else panic("one is saved")
    expect replies.count(reply => overlaps(winner.text_at("number"), reply)) == 2
    expect scenarios.stored_rows("invoices").size == 1
  })
}

fn call_on_day(day: Int) -> Text { "447700900123,6000,2026-12-{day.zero_pad(2)}T10:00:00Z" }

fn billing_days(number: Str, days: [Int]) -> Upload {
  Upload {
    number,
    month: "2026-12",
    charges: `[{"destination":"UK mobile","amount":10.00}]`,
    extract: days.map(call_on_day).join("\n"),
  }
}

test "an overlap names the first invoice by number, and that isn't logged" with scenarios {
  with_partner(dated_from_december, (_, acme) => {
    // The second pair can't be in a line of the log by chance.
    (a, b) = each(("A", "B"), ("A-private", "B-private"))
    expect send_invoice(acme, billing_days(b, [5])).status() == 201
    expect send_invoice(acme, billing_days(a, [20])).status() == 201
    wait(5s)

    since = scenarios.checkpoint()
    expect overlaps(a, send_invoice(acme, billing_days("C", [1, 25])))
    wait(5s)
    expect since.was_logged("409") and not since.was_logged("invoice {a}")
    expect since.places_reached("A-private").is_empty()
  })
}

test "an invoice that's over-credited is refused for that, and not for its overlap" with scenarios {
  with_partner(dated_from_december, (_, acme) => {
    _ = send_invoice(acme, billing_days("A", [20]))
    charges = `[{"destination":"UK mobile","amount":30},{"destination":"Refund","amount":-25}]`
    reply = send_invoice(acme, Upload { ..billing_days("C", [1, 25]), charges })
    expect refused_field(reply) == "charges"
    expect reply.contains("add up to 5.00, which is less than the 9.60 that we would dispute")
  })
}

test "an invoice that moves to a month without dated calls frees its span" with scenarios {
  with_partner(dated_from_december, (_, acme) => {
    for (number, day) in [("B", 5), ("A", 20)] {
      _ = send_invoice(acme, billing_days(number, [day]))
    }

    moved = send_invoice(acme, Upload { ..billing_days("A", [20]), month: "2026-11" })
    expect moved.status() == 200 and moved.int_at("revision") == 2
    expect has_no_span(moved) and not moved.contains("unmatched_by_reason")
    expect outline(send_invoice(acme, billing_days("C", [20]))) == (201, 1, 1, "0.00")
  })
}

test "a cell that isn't CSV is only unreadable if it's one of the first two" with scenarios {
  with_partner(dated_from_december, (_, acme) => {
    reply = send(acme, "INV-1", "2026-12", [
      call_on_day(5) + `,19" rack`,
      `447700900123,60,19" rack`,
      `447700900123,"60,2026-12-05T10:00:00Z`,
      `x,60,19" rack`,
      "{call_on_day(6)}\r{call_on_day(7)}",
    ])
    expect reply.status() == 201 and reply.int_at("matched") == 1
    expect unmatched_lines(acme, "INV-1")
      == ["2 bad_time", "3 unreadable", "4 bad_number", "5 unreadable"]
    expect reply.json_at("unmatched_by_reason") == `{"bad_time":1,"unreadable":2,"bad_number":1}`
  })
}
