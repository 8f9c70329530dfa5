// A service that screens a household for many aid programs in one interview. NOTES.md lists the
// rules that must always hold.

import cores
import settings
import system
import server/config
import server/http
import server/private_rows
import server/saved_state
import ./access
import ./catalog
import ./interviews
import ./privacy
import ./state { adviser_role, database }

// Saved answers can only be read by someone whom `access.admit` has let in.
claim never uses private_rows.read_as except [access.to_read, access.to_advise, access.to_change]

fn add_routes(edit router: http.Router<Text>) {
  catalog.add_routes(edit router)
  interviews.add_routes(edit router)
  router.health("/healthz", () => true)
}

fn main() {
  system.private_file_modes()  // so that this machine's other users can't read what it saves
  host = settings.host("HOST") else "127.0.0.1"
  port = settings.port("PORT") else 8080
  advisers = config.tokens_from_env("ADVISER_TOKENS")
  http_config = http.Config {
    max_body: 65_536,
    staff_role: adviser_role,
    logged_params: ["id"],  // The log shows each write's :id, so it mustn't be a secret.
  }

  // Check the settings first, since opening the data may upgrade it, and that can't be undone.
  http_config.validate(host)
  with saved_state.Store = database.open() {
    cores.each(config.core_count(port), _ => {
      http.serve(
        host,
        port,
        http_config,
        request => access.sign_in(advisers, request),
        http.coded_errors,
        add_routes,
        store: database.upkeep(),
      )
    })
  }
}
