// Broadcast Audience Reach. README.md describes the API, and NOTES.md the rules that it keeps.
import cores
import settings
import system
import server/config
import server/http
import server/saved_state
import server/saved_state_disk
import ./access { Client }
import ./api_keys
import ./census
import ./homes
import ./meters
import ./playout
import ./producers
import ./programs
import ./promises
import ./research
import ./state { database }
import ./withdrawals
import ./withholding

fn add_routes(edit router: http.Router<Client>) {
  api_keys.add_routes(edit router)
  census.add_routes(edit router)
  homes.add_routes(edit router)
  meters.add_routes(edit router)
  playout.add_routes(edit router)
  programs.add_routes(edit router)
  withdrawals.add_routes(edit router)

  // A year of reports takes much longer to read than a request usually gets. A question also
  // holds every airing of its programs, and can't be asked in parts, since reach doesn't add up.
  // With a `time_limit`, `cpu` isn't a total. It only limits each stretch of computing in which
  // other tasks can't run, so a question may take longer. 60 s is the most that it can be.
  router.with(http.Options { time_limit: 10m, cpu: 60s, memory: system.no_limit }, group => {
    producers.add_routes(edit group)
    research.add_routes(edit group)
  })

  router.health("/healthz", () => true)
}

pub fn main() {
  system.private_file_modes()  // so that this machine's other users can't read what it saves
  host = settings.host("HOST") else "127.0.0.1"
  port = settings.port("PORT") else 8080
  admins = config.tokens_from_env("ADMIN_TOKENS")
  least = withholding.Threshold { panelists: settings.int("MIN_PANELISTS", 2) else 30 }
  http_config = http.Config { max_body: 65_536 }

  // Check the settings first, since opening the data may upgrade it, and that can't be undone.
  http_config.validate(host)
  with saved_state.Store = saved_state_disk.open(database), settings.Given = settings.give(least) {
    cores.each(config.core_count(port), _ => {
      http.serve(
        host,
        port,
        http_config,
        request => access.sign_in(request, admins),
        http.coded_errors,
        add_routes,
        store: database.upkeep(),
      )
    })
  }
}
