import server/scenarios
import ./scenes { Upload, add_partner, refused_field, send_invoice, signed_in, with_server }

test "the partner and finance download the latest upload's unmatched lines" with scenarios {
  with_server(() => {
    finance = signed_in("admin")
    (acme, bolt) = (add_partner(finance, "acme"), add_partner(finance, "bolt"))
    path = "/partners/acme/invoices/A%2F1/unmatched.csv"
    header = "\u{feff}line,reason,record\r\n"

    _ = send_invoice(acme, Upload { number: "A/1" })

    // The ' keeps a spreadsheet from reading the record as one number.
    expect acme.get(path).body == header + `"4","no_destination","'15551234,60"` + "\r\n"
    expect bolt.get(path).status() == 404

    _ = send_invoice(acme, Upload { number: "A/1", extract: "44,1" })
    expect finance.get(path).body == header
  })
}

test "a partner lists its own invoices, a page at a time" with scenarios {
  with_server(() => {
    finance = signed_in("admin")
    (acme, bolt) = (add_partner(finance, "acme"), add_partner(finance, "bolt"))
    for number in ["C", "A", "B", "A"] { _ = send_invoice(acme, Upload { number }) }

    first = acme.get("/partners/acme/invoices?limit=2")
    expect first.text_at("invoices.0.number") == "A" and first.text_at("invoices.1.number") == "B"
    rest = acme.get("/partners/acme/invoices?from={first.text_at("next")}")
    expect rest.int_at("invoices.size") == 1 and rest.text_at("invoices.0.number") == "C"

    expect finance.get("/partners/acme/invoices").int_at("invoices.size") == 3
    expect bolt.get("/partners/bolt/invoices").int_at("invoices.size") == 0
    expect bolt.get("/partners/acme/invoices").status() == 404
  })
}

fn numbers_in(page: scenarios.Reply) -> List<Text> {
  List.filled_by(page.int_at("invoices.size"), at => page.text_at("invoices.{at}.number"))
}

test "a page has 50 invoices, unless it's asked for 1 to 200" with scenarios {
  with_server(() => {
    acme = add_partner(signed_in("admin"), "acme")
    numbers = List.filled_by(51, i => "N{100 + i}")
    for number in numbers { _ = send_invoice(acme, Upload { number }) }

    path = "/partners/acme/invoices"
    first = acme.get(path)
    rest = acme.get("{path}?from={first.text_at("next")}")
    expect numbers_in(first) == numbers[..50]
    expect numbers_in(rest) == ["N150"] and not rest.body.contains(`"next"`)
    expect numbers_in(acme.get("{path}?limit=200")) == numbers
    for limit in [0, 201] {
      expect refused_field(acme.get("{path}?limit={limit}")) == "limit"
    }
  })
}

// The server refuses any path that has . or .. as a part, even if its slashes are escaped.
test "a number that couldn't be looked up is refused" with scenarios {
  with_server(() => {
    acme = add_partner(signed_in("admin"), "acme")
    for number in ["./2027-01", "a/../b", `.\2027-01`, "a;."] {
      expect refused_field(send_invoice(acme, Upload { number })) == "number"
    }
  })
}

// The characters that mean something in a path.
table Piece | text: Str {
  letter    | "a"
  dot       | "."
  dots      | ".."
  slash     | "/"
  backslash | "\\"
  semicolon | ";"
  escape    | "%2e"
  query     | "?"
  fragment  | "#"
  space     | " "
}

type Pieces = List<Piece> where 1 <= it.size <= 4
type Numbers = List<Pieces> where it.size <= 10

test "every invoice that's saved can be looked up" (numbers: Numbers) with scenarios {
  set_time_limit(2m)
  with_server(() => {
    acme = add_partner(signed_in("admin"), "acme")
    for pieces in numbers {
      number = pieces.map(piece => piece.text).join("")
      path = "/partners/acme/invoices/{number.percent_encode()}"
      if send_invoice(acme, Upload { number }).status() == 400 {
        // A number is only refused for its spaces, or if the path would be.
        expect number.trim() != number or acme.get(path).status() == 400
      } else {
        expect acme.get(path).text_at("number") == number
        expect acme.get("{path}/unmatched.csv").status() == 200
      }
    }
  })
}
