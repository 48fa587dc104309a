// An exchange where farmers trade their turns on an irrigation canal. NOTES.md lists what must
// always hold, and rules.stet holds every change to that.
import cores
import settings
import system
import server/config
import server/http
import server/saved_state
import ./access
import ./bottleneck
import ./farmers
import ./gates
import ./midnight
import ./privacy
import ./room
import ./segments
import ./state { database }
import ./trades
import ./turns

fn add_routes(edit router: http.Router<Text>) {
  farmers.add_routes(edit router)

  // Checking the fullest schedule on the longest canal takes about a second.
  router.with(http.Options { cpu: 10s }, group => {
    segments.add_routes(edit group)
    gates.add_routes(edit group)
    turns.add_routes(edit group)
    room.add_routes(edit group)
    trades.add_routes(edit group)
  })

  router.health("/healthz", () => true)
}

fn main() {
  system.private_file_modes()  // so that this machine's other users can't read what it saves
  host = settings.host("HOST") else "127.0.0.1"
  port = settings.port("PORT") else 8080
  manager = access.manager_key()
  local_zone = midnight.zone_from_settings()
  http_config = http.Config {
    max_body: 65_536,
    staff_role: access.manager_role,
    calls_per_tenant: 16,  // so that one token can't fill the queue of changes
    logged_params: ["id"],
  }

  // Check the settings first, since opening the data may upgrade it, and that can't be undone.
  http_config.validate(host)
  with saved_state.Store = database.open(), settings.Given = settings.give(local_zone) {
    cores.each(config.core_count(port), _ => {
      http.serve(
        host,
        port,
        http_config,
        request => access.sign_in(request, manager),
        bottleneck.error_response,
        add_routes,
        store: database.upkeep(),
      )
    })
  }
}
