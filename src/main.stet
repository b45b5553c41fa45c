// A service that points a customs hall's signs toward open lanes. NOTES.md lists the rules that
// must always hold.
import cores
import settings
import system
import server/config
import server/http
import server/saved_state
import ./access
import ./arrivals { Arrivals, LastArrivals }
import ./devices { DeviceKeys }
import ./hall_routes
import ./lane_routes
import ./sign { Sign }
import ./sign_routes
import ./stalls { StallWatch, Stalls }
import ./state { State, database }

// Pending arrows are only confirmed by way of the route whose claim ties that to the sign's word.
claim never uses Sign.confirm except [State.confirm]
claim never uses State.confirm except [sign_routes.confirm]

// A key's hash is only looked up to tell who's calling.
claim never uses DeviceKeys.device_id except [access.sign_in, State.check_caller]

fn add_routes(edit router: http.Router<Text>) {
  hall_routes.add_routes(edit router)
  lane_routes.add_routes(edit router)
  sign_routes.add_routes(edit router)
  router.health("/healthz", () => true)
}

fn main() {
  system.private_file_modes()
  host = settings.host("HOST") else "127.0.0.1"
  port = settings.port("PORT") else 8080
  supervisors = config.tokens_from_env("SUPERVISOR_TOKENS")
  http_config = http.Config {
    max_body: 4_096,
    staff_role: access.supervisor_role,
    logged_params: ["name"],
  }

  // Opening the data may upgrade it, so the settings are checked first.
  http_config.validate(host)
  core_count = config.core_count(port)
  with saved_state.Store = database.open(),
      Arrivals = LastArrivals(database.state().signs.all().keys(), Clock.monotonic()),
      Stalls = StallWatch(core_count, Clock.monotonic()) {
    cores.each(core_count, core => stalls.while_beating(core, () => {
      http.serve(
        host,
        port,
        http_config,
        request => access.sign_in(supervisors, request),
        http.coded_errors,
        add_routes,
        store: database.upkeep(),
      )
    }))
  }
}
