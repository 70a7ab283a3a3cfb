// Tests of the whole server, under faults and hostile callers.
import tasks
import server/access_test { Customer }
import server/request_search
import server/scenarios { checkpoint, wait }
import server/two_worlds
import server/verbs { Verbs }
import ./access
import ./scenes {
  Upload, add_partner, add_staff, details_of, send_form, send_invoice, set_password, signed_in,
  usual_agreement, usual_settings, with_server,
}

fn replace_a_review(with_faults: fn(fn() -> scenarios.Reply) -> scenarios.Reply) {
  with_server(() => {
    acme = add_partner(signed_in("admin"), "acme")
    since = checkpoint()
    _ = send_invoice(acme)

    second = Upload { charges: `[{"destination":"UK","amount":3}]`, extract: "44,60\n1,1\n2,2\n" }
    reply = with_faults(() => {
      sent = send_invoice(acme, second)
      wait(1s)  // The notice is sent in this time.
      sent
    })

    // An upload whose connection broke may still be waiting for a slow disk.
    if reply.end is not :status(_) { wait(1m, jumps: 6) }

    saved = acme.get("/partners/acme/invoices/INV-1")
    is_replaced = saved.int_at("revision") == 2
    if reply.end is :status(200) { expect is_replaced }
    expect acme.get("/partners/acme/invoices").int_at("invoices.size") == 1

    (disputed, unmatched) = if is_replaced { ("2.97", 2) } else { ("4.80", 1) }
    expect saved.json_at("disputed") == disputed and saved.int_at("unmatched") == unmatched
    expect acme.get("/partners/acme/invoices/INV-1/unmatched.csv").body.lines().size
      == 1 + unmatched

    expect scenarios.becomes_true(30m, () => {
      acme.get("/partners/acme/invoices/INV-1").contains("notified_at")
    })

    last_mail = scenarios.last_as_reply(since.outgoing_calls("MAIL acme@example.com"))
    expect last_mail.header("subject") == "Invoice INV-1: {disputed} disputed"
  })
}

// This runs many times, each with a different fault inside `simulate`: a crash, a power loss, a
// full disk, or a mail that's lost or held up.
test "whatever fails, a replaced review is whole, is the only one, and is mailed" with scenarios {
  set_time_limit(5m)
  replace_a_review(steps => simulate(() => steps()))
}

test "a review that's saved after its connection broke is whole, and is mailed" with scenarios {
  replace_a_review(
    steps => simulate(
      replay: "random_fault(step, 1), random_fault(step, 2), random_fault(step, 5), order(3228595648), dice(270278)",
      () => steps(),
    )
  )
}

// A customer is a partner, with one invoice and a spare key that finance revokes.
fn set_up_partner(name: Str) -> Customer {
  finance = signed_in("admin")
  script = add_partner(finance, name)
  _ = send_invoice(script, Upload { number: "{name}-1", extract: "44,60\n1,1,{name}\n" })

  // The searches can't guess a password, so this shows them a change of one that works.
  _ = add_staff(finance, name)
  expect set_password(name, to: "another password").status() == 200

  key = finance.post("/partners/{name}/keys", `{"label":"spare"}`)
  spare =
    scenarios.as_user("{name} spare").with_header("authorization", "Bearer {key.text_at("key")}")
  Customer {
    people: [script],
    staff: [finance],
    staff_only: [
      "/partners",
      "/partners/:partner",
      "/partners/:partner/agreements/*",
      "/partners/:partner/keys/*",
      "/disputes/*",
      "/staff/*",
      "/password",
      "/logout",
    ],
    leavers: [
      (spare, finance.new_request("DELETE", "/partners/{name}/keys/{key.text_at("id")}", "")),
    ],
  }
}

test "each route keeps partners apart" with scenarios {
  set_time_limit(5m)
  access_test.run(with_server, set_up_partner)
}

test "a partner can't tell that another has sent an invoice" with scenarios {
  set_time_limit(5m)
  two_worlds.run(with_server, worlds => {
    finance = signed_in("admin")
    (acme, bolt) = (add_partner(finance, "acme"), add_partner(finance, "bolt"))
    _ = send_invoice(acme, Upload { number: "INV-0" })
    _ = worlds.secretly(owner: bolt, outsiders: [acme, scenarios.anonymous()], () => {
      _ = send_invoice(bolt, Upload { number: "INV-2" })
      send_invoice(bolt)
    })

    // The number is free for acme to use, and its list ends with its own last invoice.
    _ = send_invoice(acme)
    _ = acme.get("/partners/acme/invoices/INV-2")
    _ = acme.get("/partners/acme/invoices/INV-2/unmatched.csv")
    _ = acme.get("/partners/acme/invoices?limit=2")

    key = finance.get("/partners/bolt/keys").text_at("keys.0.id")
    admin = finance.get("/staff").text_at("staff.0.id")
    for path in [
      "/partners/bolt/agreements/2027-01",
      "/partners/bolt/keys/{key}",
      "/staff/{admin}",
    ] {
      for outsider in [acme, scenarios.anonymous()] { _ = outsider.delete(path) }
    }
  })
}

test "a partner can't tell whom else we deal with" with scenarios {
  set_time_limit(5m)
  two_worlds.run(with_server, worlds => {
    finance = signed_in("admin")
    acme = add_partner(finance, "acme")
    _ = worlds.secretly(owner: finance, outsiders: [acme, scenarios.anonymous()], () => {
      _ = finance.put("/partners/bolt", details_of("bolt"))
      finance.put("/partners/bolt/agreements/2027-01", usual_agreement)
    })

    _ = acme.get("/partners/bolt/invoices")
    _ = send_form(acme, "bolt", Upload {}.parts())
  })
}

test "no sequence of requests breaks a rule" (seed: request_search.Seed) with scenarios {
  set_time_limit(5m)
  request_search.run(with_server, seed, set_up_partner)
}

// A route with a bug: it revises an invoice for whoever asks.
fn revise(caller: http.SignedIn<Text>, request: http.Request, partner: Str) -> http.Response {
  database.write(request, caller, (saved, tx) => {
    tx.skip_proof()
    _ = saved.invoices.update((partner, "INV-1"), invoice => { invoice.revision += 1 })
    http.empty(204)
  })
}

fn serve_carelessly() {
  with saved_state.Store = database.open(store_options) {
    members.add_admin_from_env("ADMIN_NAME", "ADMIN_PASSWORD", database, role: accounts.admin_role)
    mailer = Mailer.from_settings()
    http.serve(
      "127.0.0.1",
      8090,
      http.Config { staff_role: finance_role },
      sign_in,
      http.coded_errors,
      router => {
        add_routes(edit router, mailer)
        router.with(
          access.for_partners_and_finance,
          group => group.write("POST /revise/:partner", revise),
        )
      },
      store: database.upkeep(),
    )
  }
}

fn careless_main() -> u8 {
  serve_carelessly() catch _ { return 1 }
  0
}

test "a route that forgets to check can't let one partner change another's invoice" with scenarios {
  scenarios.run(careless_main, settings: usual_settings(), () => {
    finance = signed_in("admin")
    (acme, bolt) = (add_partner(finance, "acme"), add_partner(finance, "bolt"))
    _ = send_invoice(acme)

    expect bolt.post("/revise/acme", "").status() == 500
    expect finance.post("/revise/acme", "").status() == 500
    expect acme.post("/revise/acme", "").status() == 204
    expect acme.get("/partners/acme/invoices/INV-1").int_at("revision") == 2
  })
}
