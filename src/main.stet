// An investigation queue for a spacecraft fault.

import cores
import settings
import system
import server/auth
import server/config
import server/http
import server/members
import server/private_rows
import server/saved_state
import ./access
import ./core/job
import ./core/queue
import ./routes/accounts
import ./routes/investigations
import ./routes/trees
import ./routes/reports
import ./routes/proposals
import ./routes/work
import ./routes/rulings
import ./routes/estimates
import ./state { database }

// An investigation's rows are only opened for a member of its team, or to check a change.
claim never uses private_rows.read_as except [
  access.viewer_for,
  access.writer_for,
  state.State.rules,
]

// A test is handed out, handed over or given precedence only by the function that's proved to do so
// safely.
claim never uses job.Job.assign except [queue.Queue.hand_out]
claim never uses job.Job.reassign except [queue.Queue.hand_over]
claim never uses job.Job.add_precedence except [queue.Queue.give_precedence]

// The stored rules let a holder or the board change a test's holder, but only one route should.
claim never uses queue.Queue.hand_over except [work.hand_over]

// Only one route knows whose test the board means to write off.
claim never uses job.Job.write_off except [rulings.write_off]

fn add_routes(edit router: http.Router<Text>) {
  accounts.add_routes(edit router)
  investigations.add_routes(edit router)
  trees.add_routes(edit router)
  reports.add_routes(edit router)
  proposals.add_routes(edit router)
  work.add_routes(edit router)
  rulings.add_routes(edit router)
  estimates.add_routes(edit router)
  router.health("/healthz", () => true)
}

fn sign_in(request: http.SignInRequest) -> auth.SignIn<Text> {
  members.identify_caller(request, database.members())
}

// HOSTS lists the names that the server answers to, and DATA is the folder for its data.
fn main() {
  system.private_file_modes()  // so that this machine's other users can't read what it saves
  host = settings.host("HOST") else "127.0.0.1"
  port = settings.port("PORT") else 8080

  http_config = http.Config {
    max_body: 65_536,
    logged_params: ["id"],  // The log shows each write's :id, so it mustn't be a secret.
  }

  // Check the settings first, since opening the data may upgrade it, and that can't be undone.
  http_config.validate(host)
  with saved_state.Store = database.open() {
    // Up to four cores serve requests. They share what's provided above, and each has its own
    // copy of anything that's created inside this call.
    cores.each(config.core_count(port), _ => {
      http.serve(
        host,
        port,
        http_config,
        sign_in,
        http.coded_errors,
        add_routes,
        store: database.upkeep(),
      )
    })
  }
}
