import server/scenarios
import ./scenes { Upload, add_partner, send_invoice, signed_in, with_server }

test "the partner and finance download the latest upload's unmatched lines" with scenarios {
  with_server(() => {
    finance = signed_in("admin")
    (acme, bolt) = (add_partner(finance, "acme"), add_partner(finance, "bolt"))
    path = "/partners/acme/invoices/A%2F1/unmatched.csv"
    header = "\u{feff}line,reason,record\r\n"

    _ = send_invoice(acme, Upload { number: "A/1" })

    // The ' keeps a spreadsheet from reading the record as one number.
    expect acme.get(path).body == header + `"4","no_destination","'15551234,60"` + "\r\n"
    expect bolt.get(path).status() == 404

    _ = send_invoice(acme, Upload { number: "A/1", extract: "44,1" })
    expect finance.get(path).body == header
  })
}
