// A service that turns policies between applications into firewall rules for each host. NOTES.md
// lists the rules that must always hold, and README.md says how each is checked.

import cores
import settings
import system
import server/config
import server/http
import server/saved_state
import ./access
import ./applications
import ./check_in
import ./combining
import ./connections
import ./expiring
import ./hosts
import ./networks
import ./owners
import ./policies
import ./policy_saving
import ./policy_testing
import ./readiness
import ./state { database }

// Trimming takes as long as a host likes, so it's never done where other writers would wait for it.
claim never uses combining.Allowed.trim except [check_in.draft_plan]

// Working out rules takes longer the larger the fleet and its networks are, so only reads do it.
claim never uses policies.allowed_by except [
  check_in.draft_plan,
  check_in.still_holds,
  hosts.show_rules,
  policy_saving.read_size,
  policy_testing.test_policy,
]

// Trying every application is for a request about one host. One about many needs a `Catalog`.
claim never uses policies.applications_of except [readiness.of, policies.allowed_to]

fn add_routes(edit router: http.Router<Text>) {
  hosts.add_routes(edit router)
  owners.add_routes(edit router)
  applications.add_routes(edit router)
  policy_saving.add_routes(edit router)
  policy_testing.add_routes(edit router)
  networks.add_routes(edit router)
  check_in.add_routes(edit router)
  connections.add_routes(edit router)
  expiring.add_jobs(edit router)
  router.health("/healthz", () => true)
}

fn main() {
  system.private_file_modes()
  host = settings.host("HOST") else "127.0.0.1"
  port = settings.port("PORT") else 8080
  admins = config.tokens_from_env("ADMIN_TOKENS")
  http_config = http.Config {
    max_body: 1 << 20,
    staff_role: access.admin_role,
    logged_params: ["name"],
  }

  // Check the settings first, since opening the data may upgrade it, and that can't be undone.
  http_config.validate(host)
  with saved_state.Store = database.open() {
    cores.each(config.core_count(port), _ => {
      http.serve(
        host,
        port,
        http_config,
        request => access.sign_in(admins, request),
        http.coded_errors,
        add_routes,
        store: database.upkeep(),
      )
    })
  }
}
