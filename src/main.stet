// Assigns day and night programs to seed testing cabinets, and finds refuge for their trays.
// NOTES.md lists the rules that must always hold, and README.md says what checks each of them.

import cores
import settings
import system
import server/config
import server/http
import server/saved_state
import ./access
import ./cabinet_routes
import ./plan_routes
import ./record_routes
import ./report_routes
import ./state { database }
import ./tray_routes

fn add_routes(edit router: http.Router<Text>) {
  cabinet_routes.add_routes(edit router)
  plan_routes.add_routes(edit router)
  record_routes.add_routes(edit router)
  report_routes.add_routes(edit router)
  tray_routes.add_routes(edit router)
  router.health("/healthz", () => true)
}

fn main() {
  system.private_file_modes()
  host = settings.host("HOST") else "127.0.0.1"
  port = settings.port("PORT") else 8080
  tokens = access.staff_tokens()
  http_config = http.Config { max_body: 65_536, logged_params: ["name", "label"] }

  // Check the settings first, since opening the data may upgrade it, and that can't be undone.
  http_config.validate(host)
  with saved_state.Store = database.open() {
    cores.each(config.core_count(port), _ => {
      http.serve(
        host,
        port,
        http_config,
        request => access.sign_in(tokens, request),
        http.coded_errors,
        add_routes,
        store: database.upkeep(),
      )
    })
  }
}
