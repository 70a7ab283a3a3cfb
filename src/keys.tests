import server/scenarios { wait }
import ./scenes { add_partner, add_staff, send_invoice, signed_in, usual_agreement, with_server }

test "finance lists and revokes a partner's keys" with scenarios {
  with_server(() => {
    finance = signed_in("admin")
    _ = add_partner(finance, "acme")
    _ = add_partner(finance, "bolt")
    id = finance.get("/partners/acme/keys").text_at("keys.0.id")
    expect finance.delete("/partners/bolt/keys/{id}").status() == 404
    expect finance.delete("/partners/acme/keys/{id}").status() == 204
    expect finance.get("/partners/acme/keys").int_at("keys.size") == 0
    expect finance.post("/partners/nobody/keys", `{"label":"billing"}`).status() == 404
  })
}

test "an old session needs its password to make a key" with scenarios {
  with_server(() => {
    finance = signed_in("admin")
    _ = add_partner(finance, "acme")
    wait(11m, jumps: 2)
    expect finance.post("/partners/acme/keys", `{"label":"new"}`).status() == 403
    expect finance.post("/partners/acme/keys", `{"label":"new","password":"admin password"}`)
        .status()
      == 201
  })
}

test "a partner's key can't set its prices or make keys" with scenarios {
  with_server(() => {
    acme = add_partner(signed_in("admin"), "acme")
    expect acme.put("/partners/acme/agreements/2027-01", usual_agreement).status() == 401
    expect acme.post("/partners/acme/keys", `{"label":"spare"}`).status() == 401
  })
}

test "a key outlasts the member of staff who made it" with scenarios {
  with_server(() => {
    admin = signed_in("admin")
    id = add_staff(admin, "fay").text_at("id")
    acme = add_partner(signed_in("fay"), "acme")
    expect admin.delete("/staff/{id}").status() == 204
    expect send_invoice(acme).status() == 201
  })
}

test "an admin finds and replaces a key that a leaver made" with scenarios {
  with_server(() => {
    admin = signed_in("admin")
    leaver = add_staff(admin, "fay").text_at("id")
    acme = add_partner(signed_in("fay"), "acme")
    expect admin.delete("/staff/{leaver}").status() == 204
    wait(1m)

    key = admin.post("/partners/acme/keys", `{"label":"next"}`).text_at("key")
    listed = admin.get("/partners/acme/keys")
    expect [0, 1].map(at => listed.text_at("keys.{at}.creator"))
      == [leaver, admin.get("/staff").text_at("staff.0.id")]

    expect admin.delete("/partners/acme/keys/{listed.text_at("keys.0.id")}").status() == 204
    next = scenarios.as_user("acme").with_header("authorization", "Bearer {key}")
    expect [acme, next].map(script => send_invoice(script).status()) == [401, 201]
  })
}

test "each of a partner's keys can replace what another sent" with scenarios {
  with_server(() => {
    finance = signed_in("admin")
    acme = add_partner(finance, "acme")
    key = finance.post("/partners/acme/keys", `{"label":"next"}`).text_at("key")
    next = scenarios.as_user("acme").with_header("authorization", "Bearer {key}")
    expect [acme, next, acme].map(script => send_invoice(script).int_at("revision")) == [1, 2, 3]
  })
}
