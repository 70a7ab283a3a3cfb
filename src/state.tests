// These tests break each rule in `State.rules` on purpose. The routes never do, so nothing else
// would notice if a rule were weakened or removed.

// Returns whether the rules let a caller who has `role` make this edit to `before`.
fn is_allowed(before: State, role: Int, make_edit: fn(edit State)) -> Bool {
  var after = copy before, tx = saved_state.fake_tx("someone", Moment.epoch(), role)
  make_edit(edit after)
  saved_state.run_rules(before, after, edit tx)
  tx.broken_rule is none
}

test "only finance changes a partner" {
  acme = Partner { name: "Acme", email: "billing@acme.example" }
  expect is_allowed(State {}, finance_role, state => state.partners.put("acme", acme))
  expect not is_allowed(State {}, 0, state => state.partners.put("acme", acme))
}

const january = YearMonth { year: 2027, month: 1 }

test "only finance changes an agreement" {
  key = ("acme", january)
  agreement = Agreement { threshold_percent: 2, destinations: [] }
  expect is_allowed(State {}, finance_role, state => state.agreements.put(key, agreement))
  expect not is_allowed(State {}, 0, state => state.agreements.put(key, agreement))
}
