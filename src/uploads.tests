import server/scenarios
import ./scenes { Upload, add_partner, send_invoice, signed_in, with_server }

test "an invoice is reviewed, and only the excess is disputed" with scenarios {
  with_server(() => {
    acme = add_partner(signed_in("admin"), "acme")
    reply = send_invoice(acme)
    expect reply.status() == 201 and reply.text_at("outcome") == "disputed"
    expect reply.json_at("invoiced") == "17.04" and reply.json_at("disputed") == "4.80"
    expect ["lines", "matched", "unmatched"].map(name => reply.int_at(name)) == [4, 3, 1]
    expect reply.text_at("destinations.0.outcome") == "accepted"
    expect reply.json_at("destinations.1")
      == `{"destination":"UK mobile","outcome":"disputed","calls":2,"seconds":6000,`
        + `"price_per_minute":0.100000,"expected":10.0000,"invoiced":15.00,"disputed":4.80}`
    expect acme.get("/partners/acme/invoices/INV-1").body == reply.body
  })
}

test "sending a number again replaces its review" with scenarios {
  with_server(() => {
    acme = add_partner(signed_in("admin"), "acme")
    expect send_invoice(acme, Upload { number: "2027/001" }).status() == 201
    corrected = Upload { number: "2027/001", charges: `[{"destination":"UK","amount":2}]` }
    expect send_invoice(acme, corrected).status() == 200

    saved = acme.get("/partners/acme/invoices/2027%2F001")
    expect saved.int_at("revision") == 2 and saved.text_at("outcome") == "accepted"
    expect scenarios.stored_rows("invoices").size == 1
  })
}
