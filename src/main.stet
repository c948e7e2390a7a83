// The sort plan editor's server. NOTES.md lists the rules that must always hold. Any number of
// copies can share the database.
import cores
import settings
import server/account
import server/config
import server/db { Db }
import server/http
import server/session
import server/session_sql
import ./account_routes
import ./accounts { FirstSupervisor, Role }
import ./batches
import ./database
import ./decisions
import ./draft_routes
import ./draft_store
import ./lookups
import ./refusals
import ./reports
import ./sessions
import ./version_routes
import ./versions

// Only these write to the database, so the draft can't change without keeping its rules.
claim never uses Db.write except [
  draft_store.update,
  versions.add,
  batches.record,
  batches.delete_open,
  accounts.add,
  accounts.close,
  accounts.replace_password,
  FirstSupervisor.add_if_new,
]

// The batch is only decided, and a version restored, in the handlers that take a supervisor.
claim never uses decisions.approve except [version_routes.approve]
claim never uses decisions.discard except [version_routes.discard]
claim never uses decisions.restore except [version_routes.restore]

fn add_routes(edit router: http.Router<Text>) {
  // Every other route needs a session, including any that's added later.
  claim before http.Router.adds(_, route, _) {
    route.entry is :credential | :staff
      or route.text == "POST /session"
      or route.text == "GET /healthz"
  }

  claim before http.Router.adds(_, route, _) {
    if route.text == "POST /draft/approve"
        or route.text == "POST /draft/discard"
        or route.text == "POST /versions/:version/restore" {
      route.entry is :staff
    }
  }

  sessions.add_routes(edit router)
  account_routes.add_routes(edit router)
  draft_routes.add_routes(edit router)
  version_routes.add_routes(edit router)
  lookups.add_routes(edit router)
  reports.add_routes(edit router)
  router.health("/healthz", database.is_reachable)
}

fn main() {
  host = settings.host("HOST") else "127.0.0.1"
  port = settings.port("PORT") else 8080
  http_config = http.Config { max_body: 65_536, staff_role: Int(Role.supervisor) }

  // Check the settings first, since a migration can't be undone.
  http_config.validate(host)
  first_supervisor = FirstSupervisor.from_settings()

  account.reserve_hash_memory()
  session.bearer_only()

  // What a handler has checked is still true when it commits, across all copies of the server.
  var opened = db.open_from_settings(db.all_serializable())
  opened.migrate<database.Migrations>()

  with Db = opened, session.Sessions = session_sql.in_db() {
    if first_supervisor is some(supervisor) { supervisor.add_if_new() }
    cores.each(config.core_count(port), _ => {
      http.serve(host, port, http_config, sessions.identify, refusals.respond, add_routes)
    })
  }
}
