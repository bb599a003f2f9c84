// A service for maintaining fonts whose characters are built from other characters. Any number of
// copies can share the database. NOTES.md lists the rules, and README.md says what checks each.

import cores
import keys
import settings
import system
import server/config
import server/db { Db, Tx }
import server/http
import server/slots { SlotTable, Slots }
import ./access { Login, Role }
import ./accounts
import ./core/reflow
import ./database
import ./decisions
import ./documents
import ./fonts
import ./proposals
import ./refusals
import ./reviews
import ./samples
import ./stored

// Designs only change when a proposal is accepted.
claim never uses stored.plan_rows except [stored.plan_on_snapshot]
claim never uses stored.save_under_lock except [decisions.accept_under_locks]

// These take seconds on a large font. The database ends any other kind of transaction after 3 s
// with no statement, and so would end those of the requests that they held up.
claim before stored.load inside db.long_snapshot { true }
claim before reflow.changed_documents inside db.long_snapshot { true }

fn add_routes(edit router: http.Router<Login>) {
  accounts.add_routes(edit router)
  fonts.add_routes(edit router)
  samples.add_routes(edit router)
  documents.add_routes(edit router)
  proposals.add_routes(edit router)
  reviews.add_routes(edit router)
  decisions.add_routes(edit router)
  router.health("/healthz", () => true)
}

// HOSTS lists the names that the server answers to, and DATABASE_URL names the database.
fn main() {
  system.private_file_modes()  // so that this machine's other users can't read what it saves
  host = settings.host("HOST") else "127.0.0.1"
  port = settings.port("PORT") else 8080
  admin_token = Keys.get("ADMIN_TOKEN") else fail config.invalid("ADMIN_TOKEN", "it isn't set")
  if not keys.has_min_size(admin_token, 16) {
    fail config.invalid("ADMIN_TOKEN", "it's under 16 bytes, so it could be guessed")
  }

  http_config = http.Config {
    max_body: 65_536,
    staff_role: Int(Role.maintainer),
    calls_per_tenant: 16,  // Each holds its body while it waits, and its reply until that's read.
  }

  // Check the settings first, since a migration can't be undone.
  http_config.validate(host)

  // A change locks an account, a font or a proposal before it checks it, and in that order. So what
  // it has checked is still true when it commits, across all copies of the server. Serializable
  // transactions can conflict even if they share no row, and a long one could then lose every time.
  var opened = db.open_from_settings(db.all_read_committed())
  opened.migrate<database.Migrations>()

  // Up to four cores serve requests. They share what's created above, the turns, and the database's
  // connections. Each has its own copy of anything that's created inside `cores.each`.
  with Slots = SlotTable.new() {
    cores.each(config.core_count(port), _ => {
      with Db = opened {
        http.serve(
          host,
          port,
          http_config,
          request => access.sign_in(request, admin_token),
          refusals.respond,
          add_routes,
        )
      }
    })
  }
}
