import time { YearMonth }
import server/attachments
import server/saved_state
import server/scenarios {
  becomes_true, checkpoint, last_as_reply, power_loss, set_peer, start, wait,
}
import ./rating { Tally }
import ./terms { Agreement }
import ./scenes { Upload, add_partner, december, details_of, send_invoice, signed_in, with_server }

const fair = Upload { charges: `[{"destination":"UK","amount":2}]` }

test "the partner is mailed the disputed destinations and amounts" with scenarios {
  with_server(() => {
    finance = signed_in("admin")
    acme = add_partner(finance, "acme")
    _ = add_partner(finance, "bolt")
    since = checkpoint()
    charges = Upload {}.charges.replace("]", `,{"destination":"Mars","amount":1}]`)
    expect not send_invoice(acme, Upload { charges }).contains("notified_at")
    wait(5s)

    expect since.outgoing_calls("MAIL").size == 1
    email = last_as_reply(since.outgoing_calls("MAIL acme@example.com"))
    expect email.header("subject") == "Invoice INV-1: 5.80 disputed"
    expect email.body.lines().filter(line => line != "") == [
      "We have reviewed your invoice INV-1 for 2027-01.",
      "We dispute 5.80 of the 18.04 invoiced. That is the part of these charges that is more than 2.00% over the expected amount:",
      "- UK mobile: 4.80 disputed (invoiced 15.00, expected 10.0000)",
      "- Mars: 1.00 disputed (invoiced 1.00, not in the agreement)",
      "Lines in the extract: 4 (3 matched, 1 unmatched).",
    ]

    expect acme.get("/partners/acme/invoices/INV-1").contains("notified_at")
  })
}

test "a corrected invoice gets a notice of its own" with scenarios {
  with_server(() => {
    acme = add_partner(signed_in("admin"), "acme")
    since = checkpoint()
    for upload in [Upload {}, fair] {
      expect not send_invoice(acme, upload).contains("notified_at")
      wait(5s)
    }

    expect since.outgoing_calls("MAIL").size == 2
    email = last_as_reply(since.outgoing_calls("MAIL"))
    expect email.header("subject") == "Invoice INV-1: accepted" and email.contains("revision 2")
  })
}

test "after an outage and a power failure, only the latest outcome is mailed" with scenarios {
  with_server(() => {
    acme = add_partner(signed_in("admin"), "acme")
    set_peer("smtp", :down)
    for upload in [Upload {}, fair] { _ = send_invoice(acme, upload) }
    wait(24h * 5, jumps: 10)
    power_loss()
    start([])
    expect not acme.get("/partners/acme/invoices/INV-1").contains("notified_at")

    since = checkpoint()
    set_peer("smtp", :ok)
    wait(30m, jumps: 30)
    expect since.outgoing_calls("MAIL").size == 1
    expect last_as_reply(since.outgoing_calls("MAIL")).header("subject")
      == "Invoice INV-1: accepted"
  })
}

test "a notice that was refused goes out once finance corrects the address" with scenarios {
  with_server(() => {
    finance = signed_in("admin")
    acme = add_partner(finance, "acme")
    set_peer("smtp", :status(550))
    _ = send_invoice(acme)
    wait(5s)
    expect not acme.get("/partners/acme/invoices/INV-1").contains("notified_at")

    since = checkpoint()
    set_peer("smtp", :ok)
    _ = finance.put("/partners/acme", `{"name":"Acme","email":"new@example.com"}`)
    expect becomes_true(5s, () => since.outgoing_calls("MAIL new@example.com").size == 1)
  })
}

test "a notice is tried for 30 days, and after that when the partner is saved" with scenarios {
  with_server(() => {
    acme = add_partner(signed_in("admin"), "acme")
    set_peer("smtp", :down)
    _ = send_invoice(acme, Upload { number: "older" })
    wait(24h * 2, jumps: 4)
    _ = send_invoice(acme, Upload { number: "newer" })
    wait(24h * 29, jumps: 58)

    set_peer("smtp", :ok)
    wait(1h, jumps: 60)
    is_sent = ["older", "newer"].map(number => {
      acme.get("/partners/acme/invoices/{number}").contains("notified_at")
    })

    expect is_sent == [false, true]

    wait(24h * 28, jumps: 28)
    _ = signed_in("admin").put("/partners/acme", details_of("acme"))
    expect becomes_true(5s, () => acme.get("/partners/acme/invoices/older").contains("notified_at"))
  })
}

test "a revision isn't marked as mailed by an earlier one's notice" {
  var state = State {}, tx = saved_state.fake_tx("", Moment.epoch())
  review = Review.new([], Tally.new(Agreement { threshold_percent: 0, destinations: [] }, december))
  month = YearMonth { year: 2027, month: 1 }
  for _ in 0..2 {
    _ = state.save_invoice("acme", "A", month, review, attachments.fake_file(), tx.now)
  }

  revision = each(1, 2)
  mark_sent(edit state, edit tx, Notice { partner: "acme", number: "A", revision }, ())
  expect (state.invoices.get(("acme", "A"))?.notified_at is not none) == (revision == 2)
}
