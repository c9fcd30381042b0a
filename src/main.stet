// A surname study's service, which groups mentions in old documents into individuals. Any number of
// copies can share the database. NOTES.md lists the rules that must always hold.

import cores
import keys
import settings
import system
import server/config
import server/db { Db }
import server/http
import ./access { Role }
import ./accounts
import ./attachments
import ./censuses
import ./contradictions
import ./database
import ./documents
import ./individuals
import ./mentions
import ./rulings
import ./turns
import ./upgrades

// Whose a mention is changes in just these three ways, whatever routes are added.
claim never uses access.attachments_to_change except [
  attachments.add,
  attachments.merge,
  attachments.remove,
]

fn add_routes(edit router: http.Router<Text>) {
  accounts.add_routes(edit router)
  censuses.add_routes(edit router)
  documents.add_routes(edit router)
  mentions.add_routes(edit router)
  rulings.add_routes(edit router)
  individuals.add_routes(edit router)
  router.health("/healthz", () => true)
}

// HOSTS lists the names that the server answers to, and DATABASE_URL names the database.
pub fn main() {
  system.private_file_modes()  // so that this machine's other users can't read what it saves
  host = settings.host("HOST") else "127.0.0.1"
  port = settings.port("PORT") else 8080
  admin_token = Keys.get("ADMIN_TOKEN") else fail config.invalid("ADMIN_TOKEN", "it isn't set")
  if not keys.has_min_size(admin_token, 16) {
    fail config.invalid("ADMIN_TOKEN", "it's under 16 bytes, so it could be guessed")
  }

  http_config = http.Config { max_body: 65_536, staff_role: Int(Role.admin) }

  // Check the settings first, since a migration can't be undone.
  http_config.validate(host)

  // Each statement sees all that was saved while its transaction waited for its turn (turns.stet).
  var opened = db.open_from_settings(db.all_read_committed())
  opened.migrate<database.Migrations>() catch e {
    with Db = opened { fail upgrades.explain(e) }
  }

  // Up to four cores serve requests. They share what's created above, and the database's
  // connections. Each has its own copy of anything that's created inside this call.
  cores.each(config.core_count(port), _ => {
    with Db = opened {
      http.serve(
        host,
        port,
        http_config,
        request => access.sign_in(request, admin_token),
        contradictions.respond,
        add_routes,
        order: turns.WritesQueue { max_body: http_config.max_body },
      )
    }
  })
}
