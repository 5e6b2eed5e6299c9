// Signing up, logging in and leaving.
import server/account
import server/http { Anyone, NoLimit, Request, Response, SignedIn }
import server/members
import server/saved_state { Tx }
import server/verbs { Verbs }
import ./access
import ./state { database, State }

pub fn add_routes(edit router: http.Router<Text>) {
  router.write("POST /logout", log_out)

  // These hash a password, so they get a longer time limit.
  router.with(members.slow, group => {
    group.write("POST /join", join)
    group.write("POST /login", log_in)
    group.write("DELETE /me", leave)
  })

  members.on_removed(edit router, database, remove_member)
}

// Deletes the games that a removed member ran, and takes them out of those that they played in. The
// library calls it as that member.
fn remove_member(edit state: State, edit tx: Tx, _member_id: Str) {
  for id in state.games.all_with_key(it => it.member, tx.user_id).keys() {
    viewer = access.writer_for(state, tx, id)
    if viewer.is_trainer() {
      state.remove_game(id)
    } else {
      var game = viewer.game
      game.leave(tx.user_id)
      for round in 1..=game.setup.rounds { state.plans.remove((id, round, tx.user_id)) }
      state.put_game(id, game)
    }
  }
}

// server/members limits these two itself.
fn join(_: Anyone<NoLimit>, request: Request) -> Response {
  members.sign_up_by_name(request, database)
}

fn log_in(_: Anyone<NoLimit>, request: Request) -> Response {
  members.log_in_by_name(request, database)
}

fn log_out(caller: SignedIn<Text>, request: Request) -> Response {
  members.log_out(request, caller, database)
}

// Ten minutes after logging in, a member has to send their password to do this.
fn leave(caller: SignedIn<Text>, request: Request) -> Response {
  password = account.password_if_sent(request)
  members.delete_account(request, caller, password, database, password_grace: 600s)
}
