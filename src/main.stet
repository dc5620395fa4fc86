// A home sensor service on Postgres. Each module in `add_routes` has some routes. Of the others:
//
// These have the rules that are proved, and use no database.
//   sensor.stet          which of a device's readings counts for a room at a minute
//   series.stet          which device's reading the room shows
//   summary.stet         a report's figures
//   owners.stet          what a correction does to a device's ownerships
//   numeral.stet         a number as a device wrote it, its range and its rounding
// Routes prove their own part too, in history.stet, report.stet, uploads.stet, readings.stet and
// devices.stet.
//
// These deal with the database.
//   database.stet        the tables, and the steps that made them
//   database_rules.stet  what the database checks today, and dropped_rules.stet what it used to
//   access.stet          who may reach which rows
//   evidence.stet        loads what a room's temperature is worked out from
//   handovers.stet       writes a change of owners, and settles the placements
//
// batches.stet reads a device's JSON, and dates.stet, units.stet and limits.stet are shared. Tests
// have their helpers in scene.tests, and the scripts in test/client.py.

import cores
import keys
import settings
import system
import tasks
import server/config
import server/db { Db, Tx }
import server/http
import ./access { Role }
import ./accounts
import ./corrections
import ./database
import ./devices
import ./evidence
import ./history
import ./main_sensors
import ./placements
import ./readings
import ./report
import ./rooms
import ./support
import ./support_log
import ./uploads

// Readings reach a household only through the four handlers whose claims say what they may show.
claim never uses access.readings_seen_by except [readings.list_readings, evidence.load]
claim never uses evidence.load except [history.show_history, report.report_on]
claim never uses access.latest_seen_by except [devices.list_devices]

// A device's token outlasts a sale, so it may only upload.
claim never uses access.uploads_of except [uploads.upload]

fn add_routes(edit router: http.Router<Text>) {
  accounts.add_routes(edit router)
  rooms.add_routes(edit router)
  devices.add_routes(edit router)
  placements.add_routes(edit router)
  uploads.add_routes(edit router)
  readings.add_routes(edit router)
  main_sensors.add_routes(edit router)
  history.add_routes(edit router)
  report.add_routes(edit router)
  support.add_routes(edit router)
  corrections.add_routes(edit router)
  support_log.add_routes(edit router)
  router.health("/healthz", can_reach_database)
}

// A monitor is owed an answer within 5 seconds, even if the database has gone silent.
fn can_reach_database() -> Bool {
  _ = tasks.limit_waits(2s, () => db.one<Int>("select 1")) catch _ { return false }
  true
}

// HOSTS lists the names that the server answers to, and DATABASE_URL names the database.
fn main() {
  system.private_file_modes()  // so that this machine's other users can't read what it saves
  host = settings.host("HOST") else "127.0.0.1"
  port = settings.port("PORT") else 8080
  admin_token = Keys.get("ADMIN_TOKEN") else fail config.invalid("ADMIN_TOKEN", "it isn't set")
  if not keys.has_min_size(admin_token, 16) {
    fail config.invalid("ADMIN_TOKEN", "it's under 16 bytes, so it could be guessed")
  }

  http_config = http.Config { max_body: 65_536, staff_role: Int(Role.support) }

  // Check the settings first, since a migration can't be undone.
  http_config.validate(host)

  // Transactions behave as if they ran one at a time, across all copies of the server. So what a
  // handler has checked is still true when it commits.
  var opened = db.open_from_settings(db.all_serializable())
  opened.migrate<database.Migrations>()

  // Up to four cores serve requests. They share what's created above, and the database's
  // connections. Each has its own copy of anything that's created inside this call
  // (`stet doc SERVICE.cores`).
  cores.each(config.core_count(port), _ => {
    with Db = opened {
      http.serve(
        host,
        port,
        http_config,
        request => access.sign_in(request, admin_token),
        http.json_errors,
        add_routes,
      )
    }
  })
}
