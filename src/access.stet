// Who may work with a partner's invoices. Every other route is only for staff, and says so by the
// type of its caller.
import error
import server/api_keys
import server/http { SignedIn }
import ./state { database, finance_role }

// The routes that only a partner's key may call, and those that finance may call too.
pub const for_partners = http.Options { caller_kinds: ["team_key"] }
pub const for_partners_and_finance = http.Options { caller_kinds: ["_", "team_key"] }

// A partner whose invoices the caller may work with. Handlers take the id from here, and not from
// the path.
pub check Allowed { pub readonly partner: Text }

// Another partner gets 404, so that it can't learn whom else we deal with.
pub fn allow(caller: SignedIn<Text>, partner: Str) -> Allowed {
  claim if succeeds {
    caller.role >= finance_role or any api_keys.team_of(_, who) returned some(team) {
      who.id == caller.id and team == result.partner
    }
  }

  is_own = api_keys.team_of(database.members(), caller) == partner
  if not is_own and caller.role < finance_role { fail error.not_found() }
  database.state().require_partner(partner)
  Allowed { partner }
}
