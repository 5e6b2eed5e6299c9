// Signing up, logging in and leaving.
import server/account
import server/http { Anyone, NoLimit, Request, Response, SignedIn }
import server/members
import server/saved_state { Tx }
import server/verbs { Verbs }
import ./access
import ./state { State, database, max_games_left_at_once }

pub fn add_routes(edit router: http.Router<Text>) {
  router.write("POST /logout", log_out)

  // These hash a password, so they get a longer time limit.
  router.with(members.slow, group => {
    group.write("POST /join", join)
    group.write("POST /login", log_in)
    group.write("DELETE /me", leave)
  })

  members.on_removed(edit router, database, remove_member)
}

// Takes the member out of the games that they play in, newest first. `remove_member` does any that
// are too many for one change.
fn give_up_hotels(edit state: State, tx: Tx) {
  claim if succeeds { has_only_lost(old state, state, tx.user_id) }

  played = state.games.all_with_key(it => it.player, tx.user_id)
  for id in played.reversed().limit(max_games_left_at_once).keys() {
    leave_game(edit state, tx, id)
  }
}

// Deletes a removed member's appointment and the games that they ran, and takes them out of any
// that they're still in. The library calls it as that member, soon after the account has gone.
fn remove_member(edit state: State, edit tx: Tx, _member_id: Str) {
  if tx.members.get(tx.user_id) is not none { panic("the library has removed this member") }

  for id in state.games.all_with_key(it => it.member, tx.user_id).keys() {
    invariant has_only_lost(old state, state, tx.user_id)

    leave_game(edit state, tx, id)
  }

  state.appointments.remove(tx.user_id)
}

fn leave_game(edit state: State, tx: Tx, id: Str) {
  claim if succeeds { has_only_lost(old state, state, tx.user_id) }

  viewer = access.writer_for(state, tx, id)
  if viewer.is_trainer() { return state.remove_game(id) }

  var game = viewer.game
  game.leave(tx.user_id)
  for round in 1..game.setup.rounds + 1 {
    invariant every key: (Text, Int, Text) {
      state.plans.row(key) == (old state).plans.row(key)
        or (state.plans.row(key) is none and key.0 == id and key.2 == tx.user_id)
    }

    state.plans.remove((id, round, tx.user_id))
  }

  state.put_game(id, game)
}

// All that has gone is games that the member ran, and their hotel and plans in those they've left.
spec fn has_only_lost(before: State, after: State, member: Str) -> Bool {
  every id: Text {
    after.games.row(id) == before.games.row(id)
      or (before.saved_game(id) is some(was)
        and was.has_member(member)
        and if was.trainer == member {
          after.games.row(id) is none
        } else {
          after.saved_game(id) is some(now) and now.is_left_by(was, member)
        })
  }
    and every key: (Text, Int, Text) {
      after.plans.row(key) == before.plans.row(key)
        or (after.plans.row(key) is none
          and (after.games.row(key.0) is none
            or (key.2 == member
              and after.saved_game(key.0) is some(game)
              and not game.has_member(member))))
    }
    and every key: (Text, Int) {
      after.closings.row(key) == before.closings.row(key)
        or (after.closings.row(key) is none and after.games.row(key.0) is none)
    }
}

// server/members limits these two itself.
fn join(_: Anyone<NoLimit>, request: Request) -> Response {
  members.sign_up_by_name(request, database)
}

fn log_in(_: Anyone<NoLimit>, request: Request) -> Response {
  members.log_in_by_name(request, database)
}

fn log_out(caller: SignedIn<Text>, request: Request) -> Response {
  members.log_out(request, caller, database)
}

// Ten minutes after logging in, a member has to send their password to do this.
fn leave(caller: SignedIn<Text>, request: Request) -> Response {
  password = account.password_if_sent(request)
  members.confirm_caller(request, caller, password, database, grace: 600s)

  // The hotels go with the account, or a game could start or a round close with one still in play.
  database.write(request, caller, (state, tx) => {
    give_up_hotels(edit state, tx)
    members.remove_account(edit tx, tx.user_id, members.as_self(), database)
    http.empty(204)
  })
}
