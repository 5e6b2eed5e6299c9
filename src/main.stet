// A pricing game for hotel revenue managers. README.md has the API, and NOTES.md the rules that
// must always hold.

import cores
import settings
import system
import server/auth
import server/config
import server/http
import server/members
import server/private_rows
import server/saved_state
import ./access
import ./accounts
import ./crowd
import ./lobby
import ./play
import ./privacy
import ./replies
import ./rounds
import ./state { admin_role, database }
import ./trainers

// A saved game can only be read for someone who takes part in it or has its code, or by the
// store's rules. A sealed plan can only be read for its player, or to close its round.
claim never uses private_rows.read_as except [
  access.admit,
  access.own_plan,
  access.open_plans,
  access.game_with_code,
  state.State.rules,
]

claim never uses access.open_plans except [play.close]

// Who will cancel is only known to a closing, and to the report and a replay once the game has
// finished.
claim never uses access.closings except [
  play.close,
  access.known_closings,
  replies.final_report,
  replies.replayed_report,
]

claim never uses crowd.for_round except [play.close, replies.replayed_report]

// Outside a change, a game is only read by the replies that privacy.stet proves keep its secrets.
// Add a new one there before you list it here.
claim never uses access.viewer_for except [
  replies.one_game,
  replies.own_plan,
  replies.round_results,
  replies.final_report,
  replies.replayed_report,
]

claim never uses access.page_of_games except [replies.games]
claim never uses access.game_with_code except [lobby.join]

// That route proves that a password which is sent has been found right.
claim never uses members.remove_account except [accounts.delete_account]

fn add_routes(edit router: http.Router<Text>) {
  accounts.add_routes(edit router)
  trainers.add_routes(edit router)
  lobby.add_routes(edit router)
  rounds.add_routes(edit router)
  router.health("/healthz", () => true)
}

fn sign_in(request: http.SignInRequest) -> auth.SignIn<Text> {
  members.identify_caller(request, database.members())
}

// HOSTS lists the names that the server answers to, and DATA is the folder for its data.
// ADMIN_NAME and ADMIN_PASSWORD add an admin, unless that name has been used.
fn main() {
  system.private_file_modes()  // so that this machine's other users can't read what it saves
  host = settings.host("HOST") else "127.0.0.1"
  port = settings.port("PORT") else 8080

  http_config = http.Config {
    max_body: 65_536,
    logged_params: ["id"],  // The log shows each write's :id, so it mustn't be a secret.
  }

  // Check the settings first, since opening the data may upgrade it, and that can't be undone.
  http_config.validate(host)
  with saved_state.Store = database.open() {
    members.add_admin_from_env("ADMIN_NAME", "ADMIN_PASSWORD", database, admin_role)

    // Up to four cores serve requests. They share what's provided above, and each has its own
    // copy of anything that's created inside this call.
    cores.each(config.core_count(port), _ => {
      http.serve(
        host,
        port,
        http_config,
        sign_in,
        http.coded_errors,
        add_routes,
        store: database.upkeep(),
      )
    })
  }
}
