// A service that publishes simultaneous page experiments, and keeps apart the ones that collide.
// NOTES.md lists what must always hold, and README.md says what checks each of those rules.

import cores
import settings
import system
import server/auth
import server/config
import server/http
import server/members
import server/saved_state
import server/saved_state_disk
import ./accounts
import ./approval_routes
import ./collision_routes
import ./edition_routes
import ./experiment_routes
import ./launch_routes
import ./page_routes
import ./refusals
import ./result_routes
import ./site_routes
import ./state { database, run_sweeps }

fn add_routes(edit router: http.Router<Text>) {
  accounts.add_routes(edit router)
  site_routes.add_routes(edit router)

  // These try variants on the pages, which takes a while on the largest site.
  router.with(http.Options { cpu: 2s }, group => {
    page_routes.add_routes(edit group)
    experiment_routes.add_routes(edit group)
    approval_routes.add_routes(edit group)
    collision_routes.add_routes(edit group)
    launch_routes.add_routes(edit group)
  })

  edition_routes.add_routes(edit router)
  result_routes.add_routes(edit router)
  router.background(() => run_sweeps())
  router.health("/healthz", () => true)
}

fn sign_in(request: http.SignInRequest) -> auth.SignIn<Text> {
  members.identify_caller(request, database.members())
}

fn main() {
  system.private_file_modes()  // so that this machine's other users can't read what it saves
  host = settings.host("HOST") else "127.0.0.1"
  port = settings.port("PORT") else 8080
  http_config = http.Config { max_body: 65_536 }

  // Check the settings first, since opening the data may upgrade it, and that can't be undone.
  http_config.validate(host)
  with saved_state.Store = saved_state_disk.open(database) {
    cores.each(config.core_count(port), _ => {
      http.serve(
        host,
        port,
        http_config,
        sign_in,
        refusals.respond,
        add_routes,
        store: database.upkeep(),
      )
    })
  }
}
