// The routes by which finance records agreements. Each applies from its month until the next one's,
// so an invoice that comes late is still checked against the prices of its own month.
import error
import json { Json }
import time { YearMonth }
import server/http { Request, Response, Staff }
import server/verbs { Verbs }
import ./state { database }
import ./terms { Agreement }

// A price list for the whole world can have a few hundred thousand prefixes.
const large_agreements = http.Options { max_body: 8 << 20, cpu: 2s }

pub fn add_routes(edit router: http.Router<Text>) {
  router.read("GET /partners/:partner/agreements", list)
  router.with(large_agreements, group => {
    // allow(mass-assignment): Finance sets every part of an agreement.
    group.write("PUT /partners/:partner/agreements/:month", save)
    group.read("GET /partners/:partner/agreements/:month", show)
    group.write("DELETE /partners/:partner/agreements/:month", remove)
  })
}

data FirstMonths is Json { months: List<YearMonth> }

fn list(_: Staff<Text>, request: Request, partner: Str) -> FirstMonths {
  database.read(request, state => {
    state.require_partner(partner)
    FirstMonths { months: state.agreements.all().under(partner).keys().map(key => key.1) }
  })
}

fn show(_: Staff<Text>, request: Request, partner: Str, month: YearMonth) -> Agreement {
  database.read(request, state => error.found(state.agreements.get((partner, month))))
}

fn save(
  caller: Staff<Text>,
  request: Request,
  partner: Str,
  month: YearMonth,
  agreement: Agreement,
) -> Response {
  match agreement.first_repeat() {
    some(:name(at)) => fail error.bad_request("destinations[{at}] repeats a name")
    some(:prefix(at)) => fail error.bad_request("destinations[{at}] repeats a prefix")
    none => {}
  }

  database.write(request, caller, (state, _) => {
    state.require_partner(partner)
    state.agreements.put((partner, month), agreement)
    http.empty(204)
  })
}

fn remove(caller: Staff<Text>, request: Request, partner: Str, month: YearMonth) -> Response {
  database.write(request, caller, (state, _) => {
    if not state.agreements.has((partner, month)) { fail error.not_found() }
    state.agreements.remove((partner, month))
    http.empty(204)
  })
}
