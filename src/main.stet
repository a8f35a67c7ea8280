// A service that chooses which radio stations, churches and noticeboards relay a recovery notice.
// NOTES.md lists what must always hold, and src/rules.stet says what guards each of those rules.

import cores
import settings
import system
import server/auth
import server/config
import server/http
import server/jobs
import server/members
import server/saved_state
import ./island
import ./job
import ./memory
import ./routes/accounts
import ./routes/relays
import ./routes/notices
import ./routes/inbox
import ./routes/clock
import ./routes/reserve
import ./routes/settlements
import ./state { database }

// A whole island may be behind one satellite link, so every relay can sign up from one address.
const store_options: saved_state.Options = saved_state.Options {
  members: members.Options { max_hourly_sign_ups_per_ip: 2 * island.max_approved_relays },
}

fn add_routes(edit router: http.Router<Text>) {
  accounts.add_routes(edit router)
  settlements.add_routes(edit router)
  relays.add_routes(edit router)
  clock.add_routes(edit router)
  reserve.add_routes(edit router)
  router.health("/healthz", () => true)

  // These choose relays, which takes over half a second when every quota is full.
  router.with(http.Options { cpu: 5s }, group => {
    notices.add_routes(edit group)
    inbox.add_routes(edit group)
  })

  router.background(
    () => jobs.when_due(
      database,
      saved => saved.reviews.times(it => it.due),
      (saved, tx, id) => {
        memory.allow_last_room(edit tx)
        job.step(edit saved, id, tx.now)
      },
    )
  )
}

fn sign_in(request: http.SignInRequest) -> auth.SignIn<Text> {
  members.identify_caller(request, database.members())
}

pub fn main() {
  system.private_file_modes()  // so that this machine's other users can't read what it saves
  host = settings.host("HOST") else "127.0.0.1"
  port = settings.port("PORT") else 8080
  http_config = http.Config {
    max_body: 65_536,
    logged_params: ["id", "relay"],
    staff_role: state.officer_role,
  }

  // Check the settings first, since opening the data may upgrade it, and that can't be undone.
  http_config.validate(host)
  with saved_state.Store = database.open(store_options) {
    members.add_admin_from_env("CHIEF_NAME", "CHIEF_PASSWORD", database, role: state.chief_role)
    cores.each(config.core_count(port), _ => {
      http.serve(
        host,
        port,
        http_config,
        sign_in,
        http.coded_errors,
        add_routes,
        store: database.upkeep(),
      )
    })
  }
}
