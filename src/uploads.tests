import csv
import server/scenarios { wait }
import ./line_reader { max_line_bytes }
import ./scenes {
  Upload, add_partner, outline, refused_field, send_form, send_invoice, set_clock, sheet_rows,
  signed_in, undated_from_november, unmatched_lines, usual_agreement, with_partner, with_server,
}

// Returns the invoice as it's now shown, but for `notified_at`, which is only added after the
// reply.
fn saved_review(acme: scenarios.TestClient) -> Text {
  wait(1s)
  reply = acme.get("/partners/acme/invoices/INV-1")
  reply.body.replace(`"notified_at":` + reply.json_at("notified_at") + ",", "")
}

test "an invoice is reviewed, and only the excess is disputed" with scenarios {
  with_server(() => {
    acme = add_partner(signed_in("admin"), "acme")
    reply = send_invoice(acme)
    expect reply.status() == 201 and reply.text_at("outcome") == "disputed"
    expect reply.json_at("invoiced") == "17.04" and reply.json_at("disputed") == "4.80"
    expect ["lines", "matched", "unmatched"].map(name => reply.int_at(name)) == [4, 3, 1]
    expect reply.text_at("destinations.0.outcome") == "accepted"
    expect reply.json_at("destinations.1")
      == `{"destination":"UK mobile","outcome":"disputed","calls":2,"seconds":6000,`
        + `"price_per_minute":0.100000,"expected":10.0000,"invoiced":15.00,"disputed":4.80}`
    expect saved_review(acme) == reply.body
  })
}

test "sending a number again replaces its review" with scenarios {
  with_server(() => {
    acme = add_partner(signed_in("admin"), "acme")
    expect send_invoice(acme, Upload { number: "2027/001" }).status() == 201
    corrected = Upload { number: "2027/001", charges: `[{"destination":"UK","amount":2}]` }
    expect send_invoice(acme, corrected).status() == 200

    saved = acme.get("/partners/acme/invoices/2027%2F001")
    expect saved.int_at("revision") == 2 and saved.text_at("outcome") == "accepted"
    expect scenarios.stored_rows("invoices").size == 1
  })
}

test "each partner has its own numbers, and only it can send them" with scenarios {
  with_server(() => {
    finance = signed_in("admin")
    (acme, bolt) = (add_partner(finance, "acme"), add_partner(finance, "bolt"))
    expect send_invoice(acme).status() == 201 and send_invoice(bolt).status() == 201
    expect send_form(bolt, "acme", Upload {}.parts()).status() == 404
    expect send_form(finance, "acme", Upload {}.parts()).status() == 401
    expect bolt.get("/partners/acme/invoices/INV-1").status() == 404
    expect finance.get("/partners/acme/invoices/INV-1").int_at("revision") == 1
  })
}

test "an invoice is checked against the agreement of its own month" with scenarios {
  with_server(() => {
    set_clock("2072-01-07T12:00:00Z")
    finance = signed_in("admin")
    acme = add_partner(finance, "acme")
    _ = finance.put("/partners/acme/agreements/2027-03", usual_agreement.replace("0.10", "0.12"))
    for (month, disputed) in [("2027-02", "4.80"), ("2027-03", "2.76"), ("2072-01", "2.76")] {
      expect send_invoice(acme, Upload { month }).json_at("disputed") == disputed
    }

    bolt = add_partner(finance, "bolt")
    expect send_invoice(bolt, Upload { month: "2026-12" }).text_at("error") == "no_agreement"
  })
}

test "every line counts, however the extract ends" with scenarios {
  with_server(() => {
    acme = add_partner(signed_in("admin"), "acme")
    extracts = [
      ("", 0, 0),
      ("44,1", 1, 0),
      ("44,1\r\n44,1\r\n", 2, 0),
      ("to,seconds\n44,1\n\n", 1, 2),
    ]
    for (text, matched, unmatched) in extracts {
      reply = send_invoice(acme, Upload { extract: text })
      expect (reply.int_at("matched"), reply.int_at("unmatched")) == (matched, unmatched)
      expect reply.int_at("lines") == matched + unmatched
    }
  })
}

test "a bad form is refused by its field, and leaves the earlier review" with scenarios {
  with_server(() => {
    acme = add_partner(signed_in("admin"), "acme")
    first = send_invoice(acme)
    huge = `{"destination":"UK","amount":10000000000}`
    mistakes = [
      (Upload { number: "INV-1 " }, "number"),
      (Upload { number: "" }, "number"),
      (Upload { month: "2027-13" }, "month"),
      (Upload { charges: "UK,2" }, "charges"),
      (Upload { charges: "[{huge},{huge}]" }, "charges"),
      (Upload { charges: `[{"destination":"UK","amount":-1}]` }, "charges"),
      (Upload { charges: `[{"destination":"UK","amount":-10000000001}]` }, "charges[0].amount"),
      (Upload { charges: `[{"destination":"UK","amount":1.005}]` }, "charges[0].amount"),
      (Upload { extract: "44,1\n" + "4".repeat(max_line_bytes + 1) }, "extract"),
    ]

    for (mistake, name) in mistakes { expect refused_field(send_invoice(acme, mistake)) == name }

    usual = Upload {}
    parts = usual.parts()
    expect refused_field(send_form(acme, "acme", parts[..3])) == "extract"
    expect refused_field(send_form(acme, "acme", parts.reversed())) == "number"
    expect send_form(acme, "acme", parts + [:field("month", "2027-02")]).status() == 400
    expect saved_review(acme) == first.body
  })
}

test "a form that's cut short saves nothing" with scenarios {
  with_server(() => {
    acme = add_partner(signed_in("admin"), "acme")
    form = multipart.encode(Upload {}.parts())
    reply = acme.with_header("content-type", form.content_type)
      .call_with_bytes("POST", "/partners/acme/invoices", form.body[..form.body.size - 60])
    expect reply.status() == 400
    expect acme.get("/partners/acme/invoices/INV-1").status() == 404
  })
}

// Makes `change` while an upload is partway through its extract, and returns the upload's status.
fn status_if_interrupted(partner: scenarios.TestClient, change: concurrent fn()) -> Int {
  long = Upload { extract: "44,1\n".repeat(2_000) }
  (reply, _) = tasks.all(
    () => send_invoice(partner.with_slow_body(10s), long),
    () => {
      wait(7s)
      change()
    },
  )

  reply.status()
}

test "an upload isn't saved if its prices change or its key is revoked meanwhile" with scenarios {
  with_server(() => {
    finance = signed_in("admin")
    acme = add_partner(finance, "acme")
    dearer = usual_agreement.replace("0.10", "0.12")
    expect status_if_interrupted(acme, () => {
      _ = finance.put("/partners/acme/agreements/2027-01", dearer)
    }) == 409

    key = finance.get("/partners/acme/keys").text_at("keys.0.id")
    expect status_if_interrupted(acme, () => { _ = finance.delete("/partners/acme/keys/{key}") })
      == 401
    expect finance.get("/partners/acme/invoices/INV-1").status() == 404
  })
}

test "uploads of one number at the same time leave one review" with scenarios {
  with_server(() => {
    acme = add_partner(signed_in("admin"), "acme")
    replies = simulate(only: [], () => tasks.map_index(3, i => {
      send_invoice(acme, Upload { extract: "44,1\n".repeat(i) })
    }))

    expect replies.map(reply => reply.int_at("revision")).sorted() == [1, 2, 3]
    last = replies.max_by(reply => reply.int_at("revision")) else panic("there are three")
    expect saved_review(acme) == last.body
    expect scenarios.stored_rows("invoices").size == 1
  })
}

test "a partner may have four uploads under way" with scenarios {
  with_server(() => {
    slow = add_partner(signed_in("admin"), "acme").with_slow_body(5s)
    ends = tasks.map_index(5, i => send_invoice(slow, Upload { number: "{i}" }).status())
    expect ends.sorted() == [201, 201, 201, 201, 429]
  })
}

test "a month's 101st invoice is refused, and isn't mailed" with scenarios {
  with_server(() => {
    acme = add_partner(signed_in("admin"), "acme")
    for i in 0..100 {
      expect send_invoice(acme, Upload { number: "{i}" }).status() == 201
    }

    wait(1m)

    since = scenarios.checkpoint()
    refusal = send_invoice(acme)
    expect refusal.status() == 409 and refusal.contains("too many invoices for that month")
    wait(5s)
    expect since.outgoing_calls("MAIL").is_empty()
    expect send_invoice(acme, Upload { number: "0" }).status() == 200
  })
}

test "a long list of unmatched lines is saved whole, or the earlier review stays" with scenarios {
  set_time_limit(2m)
  with_server(() => {
    acme = add_partner(signed_in("admin"), "acme")
    first = send_invoice(acme)
    wait(1s)

    // This list is too long to be held in memory until it's saved.
    padding = "x".repeat(5_000)
    long = Upload { extract: "1,1,{padding}\n".repeat(250) }
    scenarios.set_disk_fault(:full)
    expect send_invoice(acme, long).status() == 507
    scenarios.set_disk_fault(:ok)
    expect saved_review(acme) == first.body

    expect send_invoice(acme, long).int_at("unmatched") == 250
    rows = csv.rows(acme.get("/partners/acme/invoices/INV-1/unmatched.csv").body, ',')
    expect rows[1..].map(row => row.join("|"))
      == List.filled_by(250, i => "{i + 1}|no_destination|1,1,{padding}")
  })
}

const two_calls = "442071234567,6000\n447700900123,6000\n"

test "an invoice may only move to a month that has begun" with scenarios {
  with_partner(undated_from_november, (finance, acme) => {
    since = scenarios.checkpoint()
    first = send_invoice(acme, Upload { month: "2026-12", extract: two_calls })
    expect first.status() == 201 and first.json_at("disputed") == "4.80"
    row = "acme|INV-1|UK mobile|1|6000|10.0000|2.00|15.00|4.80"
    for month in ["9999-12", "2072-01", "2027-02"] {
      expect refused_field(send_invoice(acme, Upload { month, extract: two_calls })) == "month"
      expect sheet_rows(finance, month).is_empty()
    }

    expect saved_review(acme) == first.body and sheet_rows(finance, "2026-12") == [row]
    expect since.outgoing_calls("MAIL").size == 1

    moved = send_invoice(acme, Upload { month: "2027-01", extract: two_calls })
    expect moved.status() == 200 and moved.int_at("revision") == 2
    expect sheet_rows(finance, "2027-01") == [row] and sheet_rows(finance, "2026-12").is_empty()
  })
}

test "a month begins at midnight UTC, whether or not it has an agreement" with scenarios {
  with_partner([], (finance, acme) => {
    february = Upload { number: "INV-6", month: "2027-02", extract: two_calls }
    expect refused_field(send_invoice(acme, february)) == "month"
    expect finance.put("/partners/acme/agreements/2027-02", usual_agreement).status() == 204

    set_clock("2027-01-31T23:59:59Z")
    expect refused_field(send_invoice(acme, february)) == "month"
    set_clock("2027-02-01T00:00:00Z")
    expect send_invoice(acme, february).status() == 201
  })
}

test "an upload is refused if the clock is set back to before its month meanwhile" with scenarios {
  with_partner(undated_from_november, (_, acme) => {
    expect status_if_interrupted(acme, () => set_clock("2026-12-31T12:00:00Z")) == 400
    expect acme.get("/partners/acme/invoices/INV-1").status() == 404
  })
}

test "an invoice that's already in a later month can be read and replaced" with scenarios {
  with_server(() => {
    // It's sent in March, and then the clock goes back.
    acme = add_partner(signed_in("admin"), "acme")
    march = Upload { month: "2027-03" }
    first = send_invoice(acme, march)
    wait(1s)
    set_clock("2027-01-07T12:00:00Z")

    expect refused_field(send_invoice(acme, march)) == "month"
    expect saved_review(acme) == first.body
    expect sheet_rows(signed_in("admin"), "2027-03")
      == ["acme|INV-1|UK mobile|2|6000|10.0000|2.00|15.00|4.80"]
    expect send_invoice(acme, Upload { month: "2027-01" }).int_at("revision") == 2
  })
}

test "an extract in the wrong format is refused, and leaves the earlier review" with scenarios {
  with_partner(undated_from_november, (finance, acme) => {
    since = scenarios.checkpoint()
    _ = send_invoice(acme, Upload { month: "2026-12", extract: two_calls })
    wait(1s)
    good = send_invoice(acme, Upload { extract: two_calls })
    sheet = finance.get("/disputes/2027-01").body

    utf_16 = concat([[0xff, 0xfe], two_calls.bytes.flat_map(byte => [byte, 0])])
    wrong_formats: List<[u8]> = [
      utf_16,
      two_calls.replace(",", ";"),
      two_calls.replace(",", "\t"),
      two_calls.replace("\n", "\r"),
      "6000,442071234567\n6000,447700900123\n",
    ]

    usual = Upload {}
    for contents in wrong_formats {
      parts = usual.parts()[..3] + [:file("extract", "calls.csv", "text/csv", contents)]
      reply = send_form(acme, "acme", parts)
      expect refused_field(reply) == "extract"
      expect reply.text_at("message")
        == "extract: no line could be read as a call. Each should be the number called, a comma and the whole seconds, as in 442071234567,60, in UTF-8 and ending in LF or CR LF"
    }

    expect good.int_at("revision") == 2 and good.json_at("disputed") == "4.80"
    expect saved_review(acme) == good.body and finance.get("/disputes/2027-01").body == sheet
    expect acme.get("/partners/acme/invoices/INV-1/unmatched.csv").body.lines().size == 1
    expect since.outgoing_calls("MAIL").size == 2
  })
}

test "a header alone is refused, but an empty file or any one call is reviewed" with scenarios {
  with_partner(undated_from_november, (_, acme) => {
    header = Upload { number: "INV-2", extract: "number,seconds" }
    expect refused_field(send_invoice(acme, header)) == "extract"
    expect acme.get("/partners/acme/invoices/INV-2").status() == 404
    expect outline(send_invoice(acme, Upload { ..header, extract: "" })) == (201, 0, 0, "17.04")

    elsewhere = Upload { number: "INV-3", extract: "number,seconds\n15551234,60\n" }
    expect outline(send_invoice(acme, elsewhere)) == (201, 2, 0, "17.04")
    expect unmatched_lines(acme, "INV-3") == ["1 bad_number", "2 no_destination"]
  })
}

test "one call is enough, however late it comes" with scenarios {
  set_time_limit(2m)
  with_partner(undated_from_november, (_, acme) => {
    junk = "x\n".repeat(100_000)
    late = Upload { number: "INV-4", extract: junk + "447700900123,6000" }
    expect outline(send_invoice(acme, late)) == (201, 100_001, 1, "6.84")
    expect refused_field(send_invoice(acme, Upload { number: "INV-5", extract: junk })) == "extract"

    // The refused list was too long to be held in memory, and nothing is left of it on the disk.
    expect scenarios.count_files_containing("1,unreadable,x") == 1
  })
}

test "bad charges are refused before a missing agreement, and that before a long line"
    with scenarios {
  with_partner(undated_from_november, (_, acme) => {
    long = Upload { month: "2026-11", extract: "447700900123,6000\n{"4".repeat(65_536)}\n" }
    reply = send_invoice(acme, long)
    expect refused_field(reply) == "extract"
    expect reply.text_at("message") == "extract: line 2 is over 65536 bytes"

    early = Upload { ..long, month: "2026-10" }
    unagreed = send_invoice(acme, early)
    expect unagreed.status() == 409 and unagreed.text_at("error") == "no_agreement"

    credit_note = Upload { ..early, charges: `[{"destination":"UK","amount":-1.00}]` }
    expect refused_field(send_invoice(acme, credit_note)) == "charges"
  })
}
