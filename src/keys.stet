// The routes by which finance gives each partner's billing script a key of its own. To
// server/api_keys a partner is a team, so a key outlasts the member of staff who made it.
import json { Json }
import server/account { Password }
import server/api_keys { Key }
import server/http { Request, Response, Staff }
import server/members
import server/verbs { Verbs }
import ./state { database, finance_role }

pub fn add_routes(edit router: http.Router<Text>) {
  router.with(members.slow, group => group.write("POST /partners/:partner/keys", create))
  router.read("GET /partners/:partner/keys", list)
  router.write("DELETE /partners/:partner/keys/:id", revoke)
}

// `password` is the caller's own, so that a stolen session can't make a key. It's only needed ten
// minutes after logging in.
data NewKey is Json { label: Text, password: Password? }
data KeyList is Json { keys: List<Key> }

fn create(
  finance: verbs.HasRole<Text, finance_role>,
  request: Request,
  partner: Str,
  new: NewKey,
) -> Response {
  api_keys.create(
    request,
    finance.caller,
    new.password,
    new.label,
    database,
    password_grace: 10m,
    (state, _, key) => {
      state.require_partner(partner)
      http.json_of(201, key)
    },
    rights: :team(partner),
  )
}

fn list(_: Staff<Text>, partner: Str) -> KeyList {
  database.state().require_partner(partner)
  KeyList { keys: api_keys.list(database.members(), :team(partner)) }
}

fn revoke(caller: Staff<Text>, request: Request, partner: Str, id: Str) -> Response {
  database.write(request, caller, (_, tx) => {
    api_keys.revoke(edit tx, :team(partner), id)
    http.empty(204)
  })
}
