// A server where a workshop's students wire a graph of pattern-making nodes together. NOTES.md
// lists what must always hold, and README.md says what checks each rule.

import cores
import settings
import system
import server/auth
import server/config
import server/http
import server/members
import server/private_rows
import server/saved_state
import ./access
import ./accounts
import ./kind_routes
import ./member_routes
import ./patch_routes
import ./state { database }

// A saved patch can only be read through access.open, which looks for the reader's seat.
claim never uses private_rows.read_as except [access.open]

// Under load, a read may end its whole request with an error. After a write, that would tell
// someone that it had failed although it's saved.
claim before saved_state.Database.read inside http.run_route {
  saved_state.Database.write never called
}

fn add_routes(edit router: http.Router<Text>) {
  accounts.add_routes(edit router)
  kind_routes.add_routes(edit router)
  patch_routes.add_routes(edit router)
  member_routes.add_routes(edit router)
  router.health("/healthz", () => true)
}

fn sign_in(request: http.SignInRequest) -> auth.SignIn<Text> {
  members.identify_caller(request, database.members())
}

// HOSTS lists the names that the server answers to, and DATA is the folder for its data.
fn main() {
  system.private_file_modes()  // so that this machine's other users can't read what it saves
  host = settings.host("HOST") else "127.0.0.1"
  port = settings.port("PORT") else 8080

  http_config = http.Config { max_body: 65_536, logged_params: ["id", "member"] }

  // Check the settings first, since opening the data may upgrade it, and that can't be undone.
  http_config.validate(host)
  with saved_state.Store = database.open() {
    // Up to four cores serve requests. They share what's provided above, and each has its own
    // copy of anything that's created inside this call.
    cores.each(config.core_count(port), _ => {
      http.serve(
        host,
        port,
        http_config,
        sign_in,
        http.coded_errors,
        add_routes,
        store: database.upkeep(),
      )
    })
  }
}
