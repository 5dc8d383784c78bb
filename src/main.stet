// A service that works out a lander's quake rates from only the time when a quake of each size
// could have been heard. NOTES.md lists the rules, and README.md says what checks each of them.
import cores
import settings
import system
import server/config
import server/http
import server/saved_state
import ./access { Role }
import ./detection_routes
import ./key_routes
import ./interval_routes
import ./noise_routes
import ./outage_routes
import ./rate_routes
import ./search_routes
import ./setting_routes
import ./state { database }

fn add_routes(edit router: http.Router<Text>) {
  key_routes.add_routes(edit router)
  setting_routes.add_routes(edit router)
  noise_routes.add_routes(edit router)
  outage_routes.add_routes(edit router)
  detection_routes.add_routes(edit router)
  search_routes.add_routes(edit router)
  interval_routes.add_routes(edit router)
  rate_routes.add_routes(edit router)
  router.health("/healthz", () => true)
}

fn main() {
  system.private_file_modes()  // so that this machine's other users can't read what it saves
  host = settings.host("HOST") else "127.0.0.1"
  port = settings.port("PORT") else 8080
  lead_token = access.read_lead_token()
  http_config = http.Config { max_body: 65_536, staff_role: Role.lead.number }

  // Check the settings first, since opening the data may upgrade it, and that can't be undone.
  http_config.validate(host)
  with saved_state.Store = database.open() {
    cores.each(config.core_count(port), _ => {
      http.serve(
        host,
        port,
        http_config,
        request => access.sign_in(request, lead_token),
        http.coded_errors,
        add_routes,
        store: database.upkeep(),
      )
    })
  }
}
