// Helpers for the tests that run the real server on a simulated network, disk and clock.
import json
import server/scenarios { TestClient, anonymous, as_user }
import ./main

pub fn with_server(scene: fn()) {
  scenarios.run(main.main, settings: ["ADMIN_NAME=admin", "ADMIN_PASSWORD=admin password"], scene)
}

pub fn signed_in(name: Str) -> TestClient {
  login = anonymous().post("/login", "name={name}&password={name}+password", :form)
  as_user(name).with_login(login)
}

pub fn details_of(partner: Str) -> Text {
  json.object().put("name", "{partner} telecom").put("email", "{partner}@example.com").finish()
}

pub const usual_agreement = """
  \{"threshold_percent":2,"destinations":[
    \{"name":"UK","prefixes":["44"],"price_per_minute":0.02},
    \{"name":"UK mobile","prefixes":["447"],"price_per_minute":0.10},
    \{"name":"France","prefixes":["33"],"price_per_minute":0.05}]}
  """

// Adds a partner that has the usual agreement from January 2027, and returns its billing script.
pub fn add_partner(finance: TestClient, partner: Str) -> TestClient {
  expect finance.put("/partners/{partner}", details_of(partner)).status() == 201
  expect finance.put("/partners/{partner}/agreements/2027-01", usual_agreement).status() == 204
  key = finance.post("/partners/{partner}/keys", `{"label":"billing"}`).text_at("key")
  as_user(partner).with_header("authorization", "Bearer {key}")
}
