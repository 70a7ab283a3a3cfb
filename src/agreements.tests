import server/scenarios
import ./scenes { dated_agreement, details_of, signed_in, usual_agreement, with_server }

test "finance saves, reads and removes an agreement" with scenarios {
  with_server(() => {
    finance = signed_in("admin")
    path = "/partners/acme/agreements/2027-01"
    expect finance.put(path, usual_agreement).status() == 404

    _ = finance.put("/partners/acme", details_of("acme"))
    expect finance.put(path, usual_agreement).status() == 204
    expect finance.get("/partners/acme/agreements").json_at("months") == `["2027-01"]`
    expect finance.get(path).json_at("destinations.1.price_per_minute") == "0.100000"
    expect finance.get(path).json_at("dated_calls") == "false"

    expect finance.put(path, dated_agreement).status() == 204
    expect finance.get(path).json_at("dated_calls") == "true"

    expect finance.delete(path).status() == 204
    expect finance.get(path).status() == 404
  })
}

test "an agreement that's ambiguous or out of range is refused" with scenarios {
  with_server(() => {
    finance = signed_in("admin")
    _ = finance.put("/partners/acme", details_of("acme"))
    mistakes = [
      (`"UK mobile"`, `"UK"`),
      (`"UK mobile"`, `"UK "`),
      (`"447"`, `"44"`),
      (`"447"`, `"+447"`),
      (`"447"`, `""`),
      ("0.10", "-0.10"),
      ("0.10", "0.1000001"),
      (`"threshold_percent":2`, `"threshold_percent":-1`),
      (`"threshold_percent":2`, `"threshold_percent":2,"dated_calls":"yes"`),
    ]

    for (right, wrong) in mistakes {
      reply =
        finance.put("/partners/acme/agreements/2027-01", usual_agreement.replace(right, wrong))
      expect reply.status() == 400
    }
  })
}
