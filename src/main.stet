// A schema registry that judges a change by what the running consumers read. NOTES.md lists the
// rules that must always hold, and README.md says what's proved and what's only tested.
import cores
import settings
import system
import server/config
import server/http
import server/saved_state
import ./access
import ./environments
import ./state { database }
import ./versions

// The limit on a request's body. The route that registers a contract has a larger one.
const max_body_bytes = 256 << 10

fn add_routes(edit router: http.Router<Text>) {
  versions.add_routes(edit router)
  environments.add_routes(edit router)
  router.health("/healthz", () => true)
}

fn main() {
  system.private_file_modes()  // so that this machine's other users can't read what it saves
  host = settings.host("HOST") else "127.0.0.1"
  port = settings.port("PORT") else 8080
  tokens = access.Tokens.from_env()
  http_config = http.Config {
    max_body: max_body_bytes,
    staff_role: access.manager_role,
    logged_params: ["environment", "service", "version"],
  }

  // Check the settings first, since opening the data may upgrade it, and that can't be undone.
  http_config.validate(host)
  with saved_state.Store = database.open() {
    cores.each(config.core_count(port), _ => {
      http.serve(
        host,
        port,
        http_config,
        request => tokens.sign_in(request),
        http.coded_errors,
        add_routes,
        store: database.upkeep(),
      )
    })
  }
}
