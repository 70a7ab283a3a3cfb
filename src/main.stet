// A desk that takes partners' invoices, prices their calls, and disputes what's over the agreed
// tolerance. NOTES.md lists the rules that must always hold, and README.md what checks each one.
import cores
import settings
import system
import server/attachments
import server/auth
import server/config
import server/http
import server/members
import server/saved_state
import ./accounts
import ./agreements
import ./disputes
import ./invoices
import ./keys
import ./notices { Mailer }
import ./partners
import ./refusals
import ./state { database, finance_role }
import ./uploads

// Every review is saved along with the job that mails it.
claim never uses state.State.save_invoice except [uploads.record]

// The files are each partner's lists of unmatched lines.
const store_options = saved_state.Options {
  files: attachments.Options { max_bytes_per_owner: 16 << 30 },
}

fn add_routes(edit router: http.Router<Text>, mailer: Mailer) {
  from mailer

  accounts.add_routes(edit router)
  partners.add_routes(edit router)
  agreements.add_routes(edit router)
  keys.add_routes(edit router)
  uploads.add_routes(edit router)
  invoices.add_routes(edit router)
  disputes.add_routes(edit router)
  notices.send_in_background(edit router, mailer)
  router.health("/healthz", () => true)
}

fn sign_in(request: http.SignInRequest) -> auth.SignIn<Text> {
  members.identify_caller(request, database.members())
}

fn main() {
  system.private_file_modes()
  host = settings.host("HOST") else "127.0.0.1"
  port = settings.port("PORT") else 8080
  http_config = http.Config {
    max_body: 65_536,
    staff_role: finance_role,
    logged_params: ["partner", "month", "id"],
  }

  // Check the settings first, since opening the data may upgrade it, and that can't be undone.
  http_config.validate(host)
  _ = Mailer.from_settings()
  with saved_state.Store = database.open(store_options) {
    role = accounts.next_admin_role(database.members().list().items)
    members.add_admin_from_env("ADMIN_NAME", "ADMIN_PASSWORD", database, role)
    cores.each(config.core_count(port), _ => {
      mailer = Mailer.from_settings()
      http.serve(
        host,
        port,
        http_config,
        sign_in,
        refusals.respond,
        router => add_routes(edit router, mailer),
        store: database.upkeep(),
      )
    })
  }
}
