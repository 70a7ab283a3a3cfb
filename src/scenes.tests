// Helpers for the tests that run the real server on a simulated network, disk and clock.
import csv
import json
import multipart
import time { YearMonth }
import server/scenarios { Reply, TestClient, anonymous, as_user }
import ./main
import ./timeline { Window }

pub fn usual_settings() -> List<Text> {
  [
    "ADMIN_NAME=admin",
    "ADMIN_PASSWORD=admin password",
    "MAIL_FROM=desk@example.com",
    "SMTP={scenarios.mail_relay_address("smtp")}",
  ]
}

pub fn with_server(scene: fn()) { scenarios.run(main.main, settings: usual_settings(), scene) }

pub fn restart_with_admin(name: Str) {
  scenarios.start(["ADMIN_NAME={name}", "ADMIN_PASSWORD={password_of(name)}"])
}

// A scene begins on 1 March 2027. Moving far ahead ends finance's session.
pub fn set_clock(to: Str) {
  moment = time.parse(to) else panic("{to} isn't a time")
  scenarios.move_clock(moment - Moment.from_ms(scenarios.checkpoint().at))
}

// Each member of staff starts with this password.
pub fn password_of(name: Str) -> Text { "{name} password" }

pub fn add_staff(admin: TestClient, name: Str) -> Reply {
  admin.post("/staff", json.object().put("name", name).put("password", password_of(name)).finish())
}

pub fn set_password(name: Str, to: Str) -> Reply {
  change = json.object().put("password", password_of(name)).put("new_password", to)
  signed_in(name).put("/password", change.finish())
}

pub fn try_password(name: Str, password: Str) -> Reply {
  anonymous().post("/login", json.object().put("name", name).put("password", password).finish())
}

pub fn can_log_in(name: Str) -> Bool {
  status = try_password(name, password_of(name)).status()
  expect status is 200 | 401
  status == 200
}

// This logs in by a form, so that the tests cover that as well as JSON.
pub fn signed_in(name: Str) -> TestClient {
  form = "name={name}&password={password_of(name).replace(" ", "+")}"
  as_user(name).with_login(anonymous().post("/login", form, :form))
}

pub fn details_of(partner: Str) -> Text {
  json.object().put("name", "{partner} telecom").put("email", "{partner}@example.com").finish()
}

pub const usual_agreement = """
  \{"threshold_percent":2,"destinations":[
    \{"name":"UK","prefixes":["44"],"price_per_minute":0.02},
    \{"name":"UK mobile","prefixes":["447"],"price_per_minute":0.10},
    \{"name":"France","prefixes":["33"],"price_per_minute":0.05}]}
  """

pub const dated_agreement =
  usual_agreement.replace(`"destinations"`, `"dated_calls":true,"destinations"`)

// A partner's agreements, each with the month in which it begins.
pub type Agreements = List<(Text, Text)>

pub const undated_from_november: Agreements = [("2026-11", usual_agreement)]

pub const dated_from_december: Agreements = [
  ("2026-11", usual_agreement),
  ("2026-12", dated_agreement),
]

// Adds a partner, and returns its billing script.
pub fn add_partner(
  finance: TestClient,
  partner: Str,
  agreements: Agreements = [("2027-01", usual_agreement)],
) -> TestClient {
  expect finance.put("/partners/{partner}", details_of(partner)).status() == 201
  for (month, agreement) in agreements {
    expect finance.put("/partners/{partner}/agreements/{month}", agreement).status() == 204
  }

  key = finance.post("/partners/{partner}/keys", `{"label":"billing"}`).text_at("key")
  as_user(partner).with_header("authorization", "Bearer {key}")
}

// Runs the server at noon on 7 January 2027, and passes `scene` finance and the partner acme.
pub fn with_partner(agreements: Agreements, scene: fn(TestClient, TestClient)) {
  with_server(() => {
    set_clock("2027-01-07T12:00:00Z")
    finance = signed_in("admin")
    scene(finance, add_partner(finance, "acme", agreements))
  })
}

// By default the calls should cost 2.00 to the UK and 10.00 to its mobiles. Of the 15.00 that's
// charged for those, 4.80 is over the threshold. The last line has no destination.
pub data Upload {
  number: Text = "INV-1",
  month: Text = "2027-01",
  charges: Text = `[{"destination":"UK","amount":2.04},{"destination":"UK mobile","amount":15}]`,
  extract: Text = "442071234567,6000\n447700900123,2400\n447700900456,3600\n15551234,60\n",
}

pub fn Upload.parts(self) -> List<multipart.Part> {
  [
    :field("number", @number),
    :field("month", @month),
    :field("charges", @charges),
    :file("extract", "calls.csv", "text/csv", @extract),
  ]
}

pub fn send_form(client: TestClient, partner: Str, parts: [multipart.Part]) -> Reply {
  form = multipart.encode(parts) catch e { panic("the form is invalid: {e}") }
  client.with_header("content-type", form.content_type)
    .call_with_bytes("POST", "/partners/{partner}/invoices", form.body)
}

pub fn send_invoice(partner: TestClient, upload: Upload = Upload {}) -> Reply {
  send_form(partner, partner.name, upload.parts())
}

// Returns the status, the lines, how many of them matched, and the amount disputed.
pub fn outline(reply: Reply) -> (Int, Int, Int, Text) {
  (reply.status(), reply.int_at("lines"), reply.int_at("matched"), reply.json_at("disputed"))
}

// Expects a 400, and returns the field that it blames.
pub fn refused_field(reply: Reply) -> Text {
  expect reply.status() == 400
  reply.text_at("field")
}

// Returns the number and the reason of each of an invoice's unmatched lines.
pub fn unmatched_lines(partner: TestClient, number: Str) -> List<Text> {
  sheet = partner.get("/partners/{partner.name}/invoices/{number}/unmatched.csv")
  csv.rows(sheet.body, ',')[1..].map(row => row[..2].join(" "))
}

// Expects the month's sheet to have its header, and returns the other rows, with | between cells.
pub fn sheet_rows(finance: TestClient, month: Str) -> List<Text> {
  rows = csv.rows(finance.get("/disputes/{month}").body, ',').map(row => row.join("|"))
  expect rows[0]
    == "partner|invoice|destination|calls|seconds|expected|threshold_percent|invoiced|disputed"
  copy rows[1..]
}

// The window of an invoice for December 2026, for tests that rate calls without the server.
pub const december = Window {
  month: YearMonth { year: 2026, month: 12 },
  began_at: time.Date { year: 2027, month: 1, day: 7 }.start_of_day(),
}
