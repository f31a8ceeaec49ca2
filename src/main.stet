// A service that takes in gene annotations from a consortium's labs. NOTES.md lists the rules that
// must always hold, and README.md says what checks each of them.

import cores
import settings
import system
import server/attachments
import server/auth
import server/config
import server/http
import server/members
import server/saved_state
import server/saved_state_disk
import ./access
import ./accounts
import ./arrivals
import ./labs
import ./pipeline_keys
import ./releases
import ./renames
import ./state { database }
import ./turns
import ./uploads
import ./working_copies

fn add_routes(edit router: http.Router<Text>) {
  accounts.add_routes(edit router)
  labs.add_routes(edit router)
  pipeline_keys.add_routes(edit router)
  arrivals.add_routes(edit router)
  uploads.add_routes(edit router)
  renames.add_routes(edit router)
  releases.add_routes(edit router)
  router.background(turns.check_uploads)
  router.background(working_copies.sweep)
  router.health("/healthz", () => true)
}

fn sign_in(request: http.SignInRequest) -> auth.SignIn<Text> {
  members.identify_caller(request, database.members())
}

// admission.stet enforces each lab's quota, so that a lab that's near it can still get its reports.
const store_options = saved_state.Options {
  files: attachments.Options { max_bytes_per_owner: system.no_limit },
}

fn main() {
  system.private_file_modes()  // so that this machine's other users can't read what it saves
  host = settings.host("HOST") else "127.0.0.1"
  port = settings.port("PORT") else 8080

  // This has no `logged_params`, which would log a key or a token that's sent in place of an id.
  // Each change of access logs its ids once it's saved.
  http_config = http.Config {
    max_body: 65_536,
    staff_role: access.admin_role,
    // A gene is judged without a pause, and a faulty file can put all of its lines in one. That
    // takes seconds, and a check that's stopped for it would never give its report.
    max_background_slice: 60s,
  }

  // Check the settings first, since opening the data may upgrade it, and that can't be undone.
  http_config.validate(host)
  with saved_state.Store = saved_state_disk.open(database, store_options) {
    members.add_admin_from_env("ADMIN_NAME", "ADMIN_PASSWORD", database, role: access.admin_role)
    working_copies.prepare()
    cores.each(config.core_count(port), _ => {
      http.serve(
        host,
        port,
        http_config,
        sign_in,
        http.coded_errors,
        add_routes,
        store: database.upkeep(),
      )
    })
  }
}
