// Combines a bridge's load results into the worst high and low for each member. Any number of
// copies can share the database. NOTES.md lists the rules that must always hold, and README.md says
// what checks each of them.

import cores
import keys
import settings
import system
import server/config
import server/db { Db, Tx }
import server/http
import ./access { Role }
import ./accounts
import ./bridges
import ./comparison
import ./database
import ./figures
import ./revisions
import ./sign_offs
import ./summary_view
import ./uploads

fn add_routes(edit router: http.Router<Text>) {
  accounts.add_routes(edit router)
  bridges.add_routes(edit router)
  uploads.add_routes(edit router)
  revisions.add_routes(edit router)
  summary_view.add_routes(edit router)
  figures.add_routes(edit router)
  comparison.add_routes(edit router)
  sign_offs.add_routes(edit router)
  router.health("/healthz", () => true)
}

// HOSTS lists the names that the server answers to, and DATABASE_URL names the database.
fn main() {
  system.private_file_modes()  // so that this machine's other users can't read what it saves
  host = settings.host("HOST") else "127.0.0.1"
  port = settings.port("PORT") else 8080
  admin_token = Keys.get("ADMIN_TOKEN") else fail config.invalid("ADMIN_TOKEN", "it isn't set")
  if not keys.has_min_size(admin_token, 16) {
    fail config.invalid("ADMIN_TOKEN", "it's under 16 bytes, so it could be guessed")
  }

  http_config = http.Config { max_body: 65_536, staff_role: Int(Role.admin) }

  // Check the settings first, since a migration can't be undone.
  http_config.validate(host)

  // Serializable uploads conflict with each other, and a large one is too costly to run again. What
  // a handler reads is never changed or removed, so it's still true at the commit. One that relies
  // on a row not being there needs a unique key or a lock.
  var opened = db.open_from_settings(db.all_read_committed())
  opened.migrate<database.Migrations>()

  // Up to four cores serve requests. They share what's created above, and the database's
  // connections. Each has its own copy of anything that's created inside this call.
  cores.each(config.core_count(port), _ => {
    with Db = opened {
      http.serve(
        host,
        port,
        http_config,
        request => access.sign_in(request, admin_token),
        http.json_errors,
        add_routes,
      )
    }
  })
}
