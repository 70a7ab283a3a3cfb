// The routes by which finance keeps the list of partners.
import json { Json }
import server/http { Request, Response, Staff }
import server/verbs { Verbs }
import ./notices
import ./state { database, Email, Partner, PartnerId, PartnerName }

pub fn add_routes(edit router: http.Router<Text>) {
  router.read("GET /partners", list)
  router.write("PUT /partners/:partner", save)
}

data Details is Json { name: PartnerName, email: Email }
data PartnerView is Json { id: Text, name: Text, email: Text }
data PartnerList is Json { partners: List<PartnerView> }

fn view(id: Str, partner: Partner) -> PartnerView {
  PartnerView { id, name: partner.name, email: partner.email }
}

fn list(_: Staff<Text>, request: Request) -> PartnerList {
  database.read(request, state => {
    PartnerList { partners: state.partners.all().to_list().map(((id, row)) => view(id, row)) }
  })
}

fn save(caller: Staff<Text>, request: Request, partner: PartnerId, details: Details) -> Response {
  database.write(request, caller, (state, tx) => {
    status: u16 = if state.partners.has(partner) { 200 } else { 201 }
    row = Partner { name: details.name, email: details.email }
    state.partners.put(partner, row)
    notices.retry_for(edit tx, partner)
    http.json_of(status, view(partner, row))
  })
}
