// A service that casts a touring troupe's plays. Any number of copies can share the database.
// NOTES.md has the rules that must always hold. database.stet has the tables, and access.stet says
// who may reach them.

import cores
import keys
import settings
import system
import server/config
import server/db { Db }
import server/http
import ./access { Job, Login }
import ./confirmations
import ./database
import ./members
import ./director
import ./stops
import ./reports
import ./plays
import ./verdict

// Deleting a role deletes the parts that actors have reported, so no new route may get around the
// claims of replace_play.
claim never uses access.roles_to_change except [plays.save_roles, plays.delete_roles]
claim never uses plays.delete_roles except [plays.replace_play]

// Nor may one give anyone a confirmed role without the checks in director.confirm.
claim never uses access.confirmed_roles_to_change except [confirmations.save, confirmations.remove]
claim never uses confirmations.save except [director.confirm]
claim never uses confirmations.remove except [director.confirm, director.withdraw]

// Nor may one make a verdict, since these are proved to go by the stop's limit on intervals.
claim never uses verdict.of_play except [director.cast_all, director.cast_one, director.judge]

fn add_routes(edit router: http.Router<Login>) {
  // Whatever a POST adds has a unique name, so a repeat is refused without a key.
  router.ignore_idempotency_keys()

  members.add_routes(edit router)
  plays.add_routes(edit router)
  reports.add_routes(edit router)
  stops.add_routes(edit router)
  director.add_routes(edit router)
  confirmations.add_routes(edit router)
  router.health("/healthz", () => true)
}

// HOSTS lists the names that the server answers to, and DATABASE_URL names the database.
fn main() {
  system.private_file_modes()  // so that this machine's other users can't read what it saves
  host = settings.host("HOST") else "127.0.0.1"
  port = settings.port("PORT") else 8080
  admin_token = Keys.get("ADMIN_TOKEN") else fail config.invalid("ADMIN_TOKEN", "it isn't set")
  if not keys.has_min_size(admin_token, 16) {
    fail config.invalid("ADMIN_TOKEN", "it's under 16 bytes, so it could be guessed")
  }

  http_config = http.Config { max_body: 65_536, staff_role: Int(Job.director) }

  // Check the settings first, since a migration can't be undone.
  http_config.validate(host)

  // Transactions behave as if they ran one at a time, across all copies of the server. So what a
  // handler has checked is still true when it commits.
  var opened = db.open_from_settings(db.all_serializable())
  opened.migrate<database.Migrations>()

  // Up to four cores serve requests. They share what's created above, and the database's
  // connections. Each has its own copy of anything that's created inside this call.
  cores.each(config.core_count(port), _ => {
    with Db = opened {
      http.serve(
        host,
        port,
        http_config,
        request => access.sign_in(request, admin_token),
        http.json_errors,
        add_routes,
      )
    }
  })
}
