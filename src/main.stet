// An HTTP service that aligns a contractor's repair estimate with the insurer's. Any number of
// copies can share the database. NOTES.md lists the rules that must always hold, and README.md says
// what checks each of them.

import cores
import keys
import settings
import system
import server/config
import server/db { Db, Tx }
import server/http
import ./access { Role }
import ./accounts
import ./database
import ./history
import ./reports
import ./invoices
import ./voids
import ./offers
import ./views
import ./estimates
import ./claims
import ./areas
import ./catalog

fn add_routes(edit router: http.Router<Text>) {
  accounts.add_routes(edit router)
  catalog.add_routes(edit router)
  claims.add_routes(edit router)
  areas.add_routes(edit router)
  estimates.add_routes(edit router)
  views.add_routes(edit router)
  offers.add_routes(edit router)
  invoices.add_routes(edit router)
  voids.add_routes(edit router)
  reports.add_routes(edit router)
  history.add_routes(edit router)
  router.health("/healthz", () => true)
}

// HOSTS lists the names that the server answers to, and DATABASE_URL names the database.
fn main() {
  system.private_file_modes()  // so that this machine's other users can't read what it saves
  host = settings.host("HOST") else "127.0.0.1"
  port = settings.port("PORT") else 8080
  admin_token = Keys.get("ADMIN_TOKEN") else fail config.invalid("ADMIN_TOKEN", "it isn't set")
  if not keys.has_min_size(admin_token, 16) {
    fail config.invalid("ADMIN_TOKEN", "it's under 16 bytes, so it could be guessed")
  }

  http_config = http.Config { max_body: 65_536, staff_role: Int(Role.supervisor) }

  // Check the settings first, since a migration can't be undone.
  http_config.validate(host)

  // Each write locks its claim (see access.stet), so read committed is enough. Claims can still
  // hold each other up as they commit, since the rule invoiced_matches_its_items_and_mark has one
  // lock for all of them. A write takes that if it adds a group, or invoices, voids or moves money.
  var opened = db.open_from_settings(db.all_read_committed())
  opened.migrate<database.Migrations>()

  // Up to four cores serve requests. They share what's created above, and the database's
  // connections. Each has its own copy of anything that's created inside this call.
  cores.each(config.core_count(port), _ => {
    with Db = opened {
      http.serve(
        host,
        port,
        http_config,
        request => access.sign_in(request, admin_token),
        http.json_errors,
        add_routes,
      )
    }
  })
}
