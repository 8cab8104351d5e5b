// A service that merges the index terms of a book's authors into one index. Any number of copies
// can share the database. NOTES.md lists the rules that must always hold.

import cores
import keys
import settings
import system
import server/config
import server/db { Db, Tx }
import server/http
import ./access { Account, Role }
import ./accounts
import ./authoring
import ./books
import ./database
import ./editing
import ./reading
import ./stored
import ./typesetting

// These handlers each prove that they leave the saved terms where the saved edits put them, so a
// new one has to do that before it's listed here.
claim never uses stored.replace_chapter except [authoring.set_terms]
claim never uses stored.add_edit except [editing.add_edit]
claim never uses stored.delete_edit except [editing.undo_edit]
claim never uses stored.save_placements except [editing.add_edit, editing.undo_edit]

// This one proves that what it saves has no flaw.
claim never uses stored.replace_layout except [typesetting.set_layout]

claim never uses Db.write except [
  accounts.add_account,
  accounts.replace_token,
  books.add_book,
  books.set_chapter,
  stored.add_edit,
  stored.delete_edit,
  stored.replace_chapter,
  stored.replace_layout,
  stored.save_placements,
]

// Whoever writes has had their token checked again, in the same transaction.
claim before Db.write() inside db.change { access.hold_token returned _ }

const book_time_limit = 60s

fn add_routes(edit router: http.Router<Account>) {
  accounts.add_routes(edit router)
  books.add_routes(edit router)

  // These work on a whole book at once, and the limits are for the largest that limits.stet allows.
  router.with(
    http.Options { cpu: book_time_limit, time_limit: book_time_limit, memory: 2 << 30 },
    group => {
      authoring.add_routes(edit group)
      editing.add_routes(edit group)
      reading.add_routes(edit group)
      typesetting.add_routes(edit group)
    },
  )

  router.health("/healthz", () => true)
}

// HOSTS lists the names that the server answers to, and DATABASE_URL names the database.
pub fn main() {
  system.private_file_modes()  // so that this machine's other users can't read what it saves
  host = settings.host("HOST") else "127.0.0.1"
  port = settings.port("PORT") else 8080
  admin_token = Keys.get("ADMIN_TOKEN") else fail config.invalid("ADMIN_TOKEN", "it isn't set")
  if not keys.has_min_size(admin_token, 16) {
    fail config.invalid("ADMIN_TOKEN", "it's under 16 bytes, so it could be guessed")
  }

  http_config = http.Config { max_body: 65_536, staff_role: Int(Role.staff) }

  // Check the settings first, since a migration can't be undone.
  http_config.validate(host)

  // Each write to a book reads all of its terms, so serializable ones would keep conflicting. They
  // take turns instead, by locking the book in access.stet.
  var opened = db.open_from_settings(db.all_read_committed())

  // A transaction is idle while its handler works on the book.
  opened.idle_transaction_timeout = book_time_limit
  opened.migrate<database.Migrations>()

  // Up to four cores serve requests. They share what's created above, and the database's
  // connections. Each has its own copy of anything that's created inside this call.
  cores.each(config.core_count(port), _ => {
    with Db = opened {
      http.serve(
        host,
        port,
        http_config,
        request => access.sign_in(request, admin_token),
        http.json_errors,
        add_routes,
      )
    }
  })
}
