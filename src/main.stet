// Creek Flow Record: a service that turns creek heights into flows and seasonal volumes.
// NOTES.md lists the rules that must always hold, and README.md says how each is checked.

import cores
import settings
import system
import server/config
import server/http
import server/saved_state
import ./access { hydrologist_role }
import ./routes/keys
import ./routes/heights
import ./routes/curves
import ./routes/visits
import ./routes/set_asides
import ./routes/fills
import ./routes/reports
import ./routes/stations
import ./state { database }

fn add_routes(edit router: http.Router<Text>) {
  stations.add_routes(edit router)
  keys.add_routes(edit router)
  heights.add_routes(edit router)
  curves.add_routes(edit router)
  visits.add_routes(edit router)
  set_asides.add_routes(edit router)
  fills.add_routes(edit router)
  reports.add_routes(edit router)
  router.health("/healthz", () => true)
}

fn main() {
  system.private_file_modes()
  host = settings.host("HOST") else "127.0.0.1"
  port = settings.port("PORT") else 8080
  hydrologists = config.tokens_from_env("HYDROLOGISTS")
  http_config = http.Config { max_body: 65_536, staff_role: hydrologist_role }

  // Check the settings first, since opening the data may upgrade it, and that can't be undone.
  http_config.validate(host)
  with saved_state.Store = database.open() {
    cores.each(config.core_count(port), _ => {
      http.serve(
        host,
        port,
        http_config,
        request => access.sign_in(hydrologists, request),
        http.coded_errors,
        add_routes,
        store: database.upkeep(),
      )
    })
  }
}
