import server/scenarios { anonymous, kill, start }
import ./scenes { details_of, signed_in, with_server }

test "finance adds a partner, and it survives a crash" with scenarios {
  with_server(() => {
    finance = signed_in("admin")
    expect anonymous().put("/partners/acme", details_of("acme")).status() == 401
    expect finance.put("/partners/acme", details_of("acme")).status() == 201

    kill()
    start([])
    expect finance.get("/partners").text_at("partners.0.email") == "acme@example.com"
    expect finance.put("/partners/acme", details_of("acme")).status() == 200
  })
}

test "a partner needs a plain id and an address that can be mailed" with scenarios {
  with_server(() => {
    finance = signed_in("admin")
    expect finance.put("/partners/Acme", details_of("acme")).status() == 404
    expect finance.put("/partners/acme", `{"name":"Acme","email":"nobody"}`).status() == 400
  })
}
