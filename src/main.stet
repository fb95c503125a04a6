// A garage's service for shared monthly permits. NOTES.md lists the rules that must always hold,
// and README.md says what checks each of them.

import cores
import semaphore
import settings
import system
import server/config
import server/http
import server/saved_state
import server/saved_state_disk
import ./access
import ./accounts
import ./calendar { Calendar }
import ./invoices { ClosingTurn }
import ./listings
import ./occupancy
import ./permits
import ./prices
import ./readings
import ./state { database }
import ./statements

fn add_routes(edit router: http.Router<Text>) {
  // A route is for operators alone, unless it takes a gate's reading or reads the account in its
  // path. package.stet keeps those reads from taking just anyone who's signed in.
  claim before http.Router.adds(_, route, _) {
    route.entry is :staff
      or route.text == "POST /readings"
      or (not route.writes and route.text.starts_with("GET /accounts/:account"))
      or (not route.writes and route.text == "GET /healthz")
  }

  accounts.add_routes(edit router)
  permits.add_routes(edit router)
  prices.add_routes(edit router)
  listings.add_routes(edit router)
  readings.add_routes(edit router)
  occupancy.add_routes(edit router)
  statements.add_routes(edit router)
  invoices.add_routes(edit router)
  router.health("/healthz", () => true)
}

pub fn main() {
  system.private_file_modes()  // so that this machine's other users can't read what it saves
  host = settings.host("HOST") else "127.0.0.1"
  port = settings.port("PORT") else 8080
  tokens = access.Tokens.from_env()
  garage = Calendar.from_env()
  http_config = http.Config {
    max_body: 65_536,
    staff_role: access.operator_role,
    logged_params: ["account", "month", "id"],
  }

  // Check the settings first, since opening the data may upgrade it, and that can't be undone.
  http_config.validate(host)
  with settings.Given = settings.give(garage),
      saved_state.Store = saved_state_disk.open(database),
      ClosingTurn = semaphore.Semaphore.new(1) {
    cores.each(config.core_count(port), _ => {
      http.serve(
        host,
        port,
        http_config,
        request => access.sign_in(tokens, request),
        http.coded_errors,
        add_routes,
        store: database.upkeep(),
      )
    })
  }
}
