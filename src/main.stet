// Charges pay-as-you-go bike riders what the cheapest mix of passes and fares would have cost them.
// NOTES.md lists the rules that must always hold, and README.md says what checks each of them.

import cores
import settings
import system
import tzdata
import server/auth
import server/config
import server/http
import server/members
import server/rules
import server/saved_state
import server/slots
import ./accounts
import ./corrections
import ./docks
import ./operator
import ./prices
import ./rides
import ./state { database, operator_role }
import ./statements
import ./totals

fn add_routes(edit router: http.Router<Text>) {
  accounts.add_routes(edit router)
  corrections.add_routes(edit router)
  docks.add_routes(edit router)
  prices.add_routes(edit router)
  rides.add_routes(edit router)
  statements.add_routes(edit router)
  totals.add_routes(edit router)
  router.health("/healthz", () => true)
}

fn sign_in(request: http.SignInRequest) -> auth.SignIn<Text> {
  members.identify_caller(request, database.members())
}

fn zone_from_settings() -> Text? {
  name = "{try settings.text("TIME_ZONE")}"
  if tzdata.load(name) is none {
    fail settings.invalid("TIME_ZONE", "must be a name such as Europe/Paris")
  }

  name
}

fn set_time_zone(zone: Str) {
  // A full disk can refuse even an empty change, and that mustn't keep the server from starting.
  if database.state().time_zone == zone { return }

  database.change(rules.no_caller(), (state, _) => {
    if state.tariffs.size() > 0 {
      fail settings.invalid("TIME_ZONE", "can't change once there is a tariff")
    }

    state.time_zone = zone
  })
}

fn main() {
  system.private_file_modes()  // so that this machine's other users can't read what it saves
  host = settings.host("HOST") else "127.0.0.1"
  port = settings.port("PORT") else 8080
  time_zone = zone_from_settings()
  http_config = http.Config {
    max_body: 65_536,
    staff_role: operator_role,
    logged_params: ["month", "dock"],
  }

  // Check the settings first, since opening the data may upgrade it, and that can't be undone.
  http_config.validate(host)
  with saved_state.Store = database.open(), slots.Slots = slots.SlotTable.new() {
    if time_zone is some(zone) { set_time_zone(zone) }
    operator.appoint_from_settings()
    cores.each(config.core_count(port), _ => {
      http.serve(
        host,
        port,
        http_config,
        sign_in,
        http.coded_errors,
        add_routes,
        store: database.upkeep(),
      )
    })
  }
}
