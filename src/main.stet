// A chore board for a village hall. NOTES.md has the rules that must always hold.

import cores
import settings
import system
import server/auth
import server/config
import server/http
import server/members
import server/saved_state
import ./access
import ./accounts
import ./hall
import ./people
import ./reports
import ./events
import ./jobs
import ./board
import ./claims
import ./state { database }

fn add_routes(edit router: http.Router<Text>) {
  accounts.add_routes(edit router)
  people.add_routes(edit router)

  // These work out jobs, or replan after a change. At the quotas, the board has taken from 1.4 to
  // 4.9 seconds, depending on the diary.
  router.with(http.Options { cpu: 5s }, group => {
    hall.add_routes(edit group)
    reports.add_routes(edit group)
    events.add_routes(edit group)
    jobs.add_routes(edit group)
    claims.add_routes(edit group)

    // At the quotas, a board whose rooms keep lending to each other is over 150 MB of JSON.
    group.with(http.Options { memory: 1 << 30 }, roomy => board.add_routes(edit roomy))
  })

  router.health("/healthz", () => true)
}

fn sign_in(request: http.SignInRequest) -> auth.SignIn<Text> {
  members.identify_caller(request, database.members())
}

// HOSTS lists the names that the server answers to, and DATA is the folder for its data.
// SECRETARY_NAME and SECRETARY_PASSWORD make a secretary's account, the first time that name is
// given.
pub fn main() {
  system.private_file_modes()  // so that this machine's other users can't read what it saves
  host = settings.host("HOST") else "127.0.0.1"
  port = settings.port("PORT") else 8080

  http_config = http.Config {
    max_body: 65_536,
    staff_role: access.secretary_role,
    logged_params: ["id"],  // The log shows each write's :id, so it mustn't be a secret.
  }

  // Check the settings first, since opening the data may upgrade it, and that can't be undone.
  http_config.validate(host)
  with saved_state.Store = database.open() {
    members.add_admin_from_env(
      "SECRETARY_NAME",
      "SECRETARY_PASSWORD",
      database,
      access.next_secretary_role(database.members()),
    )
    cores.each(config.core_count(port), _ => {
      http.serve(
        host,
        port,
        http_config,
        sign_in,
        http.coded_errors,
        add_routes,
        store: database.upkeep(),
      )
    })
  }
}
