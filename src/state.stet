// The stored data, and the rules that every change to it has to pass.
import error
import smtp
import time { YearMonth }
import server/saved_state { Tx }
import server/store
import ./terms { Agreement }

// The lowest role of a member who may work with partners and their invoices.
pub const finance_role = 1

pub type PartnerId = Text where is_partner_id(it), "must be 1 to 64 of a-z, 0-9 and -"
pub type PartnerName = Text where 1 <= it.char_count() <= 200
pub type Email = Text where smtp.Address.parse(it) is not none, "must be an email address"

fn is_partner_id(text: Str) -> Bool {
  1 <= text.size <= 64 and text.bytes.all(byte => byte is 'a'..='z' | '0'..='9' | '-')
}

// A carrier that bills us. The outcome of each invoice is sent to `email`.
pub data Partner { name: PartnerName, email: Email }

pub type State {
  pub partners: store.Table<Text, Partner> = store.Table(),

  // By partner, and the first month that the agreement applies to.
  pub agreements: store.Table<(Text, YearMonth), Agreement> = store.Table(),
}

pub State is store.Tables

pub const database = saved_state.Database<State>.new()

pub fn State.require_partner(self, partner: Str) {
  if not @partners.has(partner) { fail error.not_found() }
}

pub State is saved_state.Stored {
  keeps_members = true

  fn rules(before: State, after: State, edit tx: Tx) {
    State { partners, agreements } = after  // A new table won't compile until it's listed here.
    is_finance = tx.role >= finance_role

    partners_by_finance = partners.all_changes(before.partners, (_, _, _) => is_finance)
    tx.guard_rule("only finance changes a partner", partners_by_finance)

    prices_by_finance = agreements.all_changes(before.agreements, (_, _, _) => is_finance)
    tx.guard_rule("only finance changes an agreement", prices_by_finance)
  }
}
