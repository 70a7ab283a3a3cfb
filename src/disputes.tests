import server/scenarios { anonymous }
import ./scenes {
  Upload, add_partner, send_invoice, sheet_rows, signed_in, undated_from_november, with_partner,
  with_server,
}

test "a month's sheet has each partner's disputed destinations, and nothing else" with scenarios {
  with_server(() => {
    finance = signed_in("admin")
    (acme, bolt) = (add_partner(finance, "acme"), add_partner(finance, "bolt"))
    _ = send_invoice(bolt, Upload { charges: `[{"destination":"=evil()","amount":1}]` })
    _ = send_invoice(acme)
    _ = send_invoice(acme, Upload { number: "INV-2", charges: "[]" })
    _ = send_invoice(acme, Upload { number: "INV-3", month: "2027-02" })

    expect sheet_rows(finance, "2027-01") == [
      "acme|INV-1|UK mobile|2|6000|10.0000|2.00|15.00|4.80",
      "bolt|INV-1|'=evil()|0|0|0.0000|2.00|1.00|1.00",
    ]

    expect acme.get("/disputes/2027-01").status() == 401
    expect anonymous().get("/disputes/2027-01").status() == 401
  })
}

test "an invoice that's sent again is disputed once, in its latest month" with scenarios {
  with_server(() => {
    finance = signed_in("admin")
    acme = add_partner(finance, "acme")
    for _ in 0..2 { _ = send_invoice(acme) }
    expect sheet_rows(finance, "2027-01").size == 1

    _ = send_invoice(acme, Upload { month: "2027-02" })
    expect sheet_rows(finance, "2027-01").is_empty() and sheet_rows(finance, "2027-02").size == 1
  })
}

test "the sheet is a CSV file that Excel reads as UTF-8" with scenarios {
  with_server(() => {
    sheet = signed_in("admin").get("/disputes/2027-01")
    expect sheet.header("content-type") == "text/csv; charset=utf-8"
    expect sheet.header("content-disposition").contains(`filename="disputes-2027-01.csv"`)
    expect sheet.header("content-security-policy").starts_with("sandbox")
    expect sheet.body.starts_with("\u{feff}partner,")
  })
}

test "the sheet shows one moment, though an invoice is replaced as it's written" with scenarios {
  with_server(() => {
    finance = signed_in("admin")
    acme = add_partner(finance, "acme")
    for number in ["A", "B"] { _ = send_invoice(acme, Upload { number }) }
    before = sheet_rows(finance, "2027-01")

    (during, _) = simulate(
      only: [],
      () => tasks.all(
        () => sheet_rows(finance, "2027-01"),
        () => send_invoice(acme, Upload { number: "B", month: "2027-02" }),
      ),
    )

    expect during == before or during == before[..1]
  })
}

test "a partner's rows are in the order of their numbers' bytes" with scenarios {
  with_partner(undated_from_november, (finance, acme) => {
    charges = `[{"destination":"UK","amount":1.00}]`
    for number in ["inv-1", "INV-9", "INV-10", "INV-1", "007"] {
      upload = Upload { number, month: "2026-11", charges, extract: "" }
      expect send_invoice(acme, upload).status() == 201
    }

    expect sheet_rows(finance, "2026-11")
      == ["'007", "INV-1", "INV-10", "INV-9", "inv-1"].map(number => {
        "acme|{number}|UK|0|0|0.0000|2.00|1.00|1.00"
      })
  })
}
