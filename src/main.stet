// A hiring service that combines or cancels overlapping emergency vacancies. Any number of copies
// can share the database. database.stet has the tables, access.stet says who may reach what, and
// NOTES.md lists the rules that must always hold.

import cores
import keys
import settings
import system
import server/config
import server/db { Db }
import server/http
import ./access
import ./accounts
import ./applications
import ./assessments
import ./catalog
import ./competition
import ./database
import ./merges
import ./offers
import ./offices
import ./panels
import ./unions
import ./vacancies

fn add_routes(edit router: http.Router<access.Credential>) {
  claim before http.Router.adds(_, route, _) {
    route.entry is :credential or route.text == "GET /healthz"
  }

  offices.add_routes(edit router)
  accounts.add_routes(edit router)
  catalog.add_routes(edit router)
  vacancies.add_routes(edit router)
  applications.add_routes(edit router)
  assessments.add_routes(edit router)
  panels.add_routes(edit router)
  offers.add_routes(edit router)
  merges.add_routes(edit router)
  unions.add_routes(edit router)
  competition.add_routes(edit router)
  router.health("/healthz", () => true)
}

// HOSTS lists the names that the server answers to, and DATABASE_URL names the database.
fn main() {
  system.private_file_modes()  // so that this machine's other users can't read what it saves
  host = settings.host("HOST") else "127.0.0.1"
  port = settings.port("PORT") else 8080
  admin_token = Keys.get("ADMIN_TOKEN") else fail config.invalid("ADMIN_TOKEN", "it isn't set")
  if not keys.has_min_size(admin_token, 16) {
    fail config.invalid("ADMIN_TOKEN", "it's under 16 bytes, so it could be guessed")
  }

  http_config = http.Config { max_body: 65_536 }

  // Check the settings first, since a migration can't be undone.
  http_config.validate(host)

  // Writers take turns by locking a vacancy (access.Locked). A long merge would keep losing to
  // other offices' short writes if transactions were serializable instead.
  var opened = db.open_from_settings(db.all_read_committed())
  opened.migrate<database.Migrations>()

  cores.each(config.core_count(port), _ => {
    with Db = opened {
      http.serve(
        host,
        port,
        http_config,
        request => access.sign_in(request, admin_token),
        http.json_errors,
        add_routes,
      )
    }
  })
}
