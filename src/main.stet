// A parcel service for bus stations. Any number of copies can share the database. NOTES.md lists
// the rules that must always hold, and README.md says what makes sure of each.

import cores
import keys
import settings
import system
import server/config
import server/db { Db }
import server/http
import ./access { Role }
import ./accounts
import ./counter
import ./database
import ./departures
import ./disruptions
import ./leaving
import ./manifests
import ./offices
import ./rebookings
import ./scanning
import ./tracking
import ./weighing

const longest_planning = 60s

// A search that finds nothing reads every bus of the next 14 days.
const planning_memory = 2 << 30

fn add_routes(edit router: http.Router<Text>) {
  accounts.add_routes(edit router)
  offices.add_routes(edit router)
  departures.add_routes(edit router)
  tracking.add_routes(edit router)
  rebookings.add_routes(edit router)
  manifests.add_routes(edit router)

  // These run the planner, perhaps for a whole busload. They take turns, so they hold up one core
  // at most, and only one has the timetable in memory.
  router.with(
    http.Options {
      cpu: longest_planning,
      time_limit: longest_planning * 2,
      memory: planning_memory,
    },
    planning => {
      counter.add_routes(edit planning)
      scanning.add_routes(edit planning)
      disruptions.add_routes(edit planning)
      leaving.add_routes(edit planning)
      weighing.add_routes(edit planning)
    },
  )

  router.health("/healthz", () => true)
}

// HOSTS lists the names that the server answers to, and DATABASE_URL names the database.
pub fn main() {
  system.private_file_modes()  // so that this machine's other users can't read what it saves
  host = settings.host("HOST") else "127.0.0.1"
  port = settings.port("PORT") else 8080
  admin_token = Keys.get("ADMIN_TOKEN") else fail config.invalid("ADMIN_TOKEN", "it isn't set")
  if not keys.has_min_size(admin_token, 16) {
    fail config.invalid("ADMIN_TOKEN", "it's under 16 bytes, so it could be guessed")
  }

  http_config = http.Config { max_body: 65_536, staff_role: Int(Role.admin) }

  // Check the settings first, since a migration can't be undone.
  http_config.validate(host)

  // Every booking reads much of the timetable, so serializable transactions would keep undoing each
  // other. Instead, changes take turns by a lock (see access.Worker).
  var opened = db.open_from_settings(db.all_read_committed())
  opened.idle_transaction_timeout = longest_planning
  opened.migrate<database.Migrations>()

  // Up to four cores serve requests. They share what's created above, and the database's
  // connections. Each has its own copy of anything that's created inside this call.
  cores.each(config.core_count(port), _ => {
    with Db = opened {
      http.serve(
        host,
        port,
        http_config,
        request => access.sign_in(request, admin_token),
        http.json_errors,
        add_routes,
      )
    }
  })
}
