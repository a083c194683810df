// A server for shared tables, which accepts rows that were written under old column layouts.
// NOTES.md lists the rules that must always hold, and README.md says which are proved.

import cores
import settings
import system
import server/auth
import server/config
import server/http
import server/members
import server/private_rows
import server/saved_state
import server/saved_state_disk
import ./access
import ./accounts
import ./errors
import ./people_routes
import ./repair_routes
import ./resaving
import ./row_routes
import ./state { database }
import ./table_routes

// What a table holds can only be read for one of its people.
claim never uses private_rows.read_as except [
  access.viewer_for,
  access.editor_for,
  state.State.rules,
]

// Nobody gets an account until their request's join code has been checked.
claim before members.sign_up_by_name(request, _) inside accounts.join {
  access.check_invited(request) returned _
}

claim never uses members.add_account except [members.sign_up_by_name]
claim never uses members.sign_up except [members.sign_up_by_name]
claim never uses members.sign_up_and_log_in except [members.sign_up_by_name]

fn add_routes(edit router: http.Router<Text>) {
  accounts.add_routes(edit router)
  table_routes.add_routes(edit router)
  people_routes.add_routes(edit router)
  row_routes.add_routes(edit router)
  repair_routes.add_routes(edit router)
  router.health("/healthz", () => true)
}

fn sign_in(request: http.SignInRequest) -> auth.SignIn<Text> {
  members.identify_caller(request, database.members())
}

fn main() {
  system.private_file_modes()  // so that this machine's other users can't read what it saves
  host = settings.host("HOST") else "127.0.0.1"
  port = settings.port("PORT") else 8080
  http_config = http.Config { max_body: 65_536 }

  // A contributor who loses a reply may be offline for days before they can retry.
  store_options = saved_state.Options { idempotency_key_ttl: 24h * 14 }

  // Check the settings first, since opening the data may upgrade it, and that can't be undone.
  http_config.validate(host)
  invitation = access.read_invitation()
  with settings.Given = settings.give(invitation),
      saved_state.Store = saved_state_disk.open(database, store_options) {
    cores.each(config.core_count(port), _ => {
      http.serve(
        host,
        port,
        http_config,
        sign_in,
        errors.response,
        add_routes,
        store: database.upkeep(),
      )
    })
  }
}
