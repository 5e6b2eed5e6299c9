// Signing up, logging in and leaving.
import error
import json
import server/account { Password }
import server/http { Anyone, NoLimit, Request, Response, SignedIn }
import server/members
import server/saved_state { Tx }
import server/verbs { Verbs }
import ./access
import ./state { State, database, max_games_left_at_once }

// The cleanup has to work when memory is full, which it doesn't at 400 games a time. Leaving this
// many edits about as many rows as deleting the largest game does.
const games_left_per_cleanup = 20

pub fn add_routes(edit router: http.Router<Text>) {
  router.write("POST /logout", log_out)

  // These hash a password, so they get a longer time limit.
  router.with(members.slow, group => {
    group.write("POST /join", join)
    group.write("POST /login", log_in)
    group.write("DELETE /me", leave)
  })

  database.background(edit router, operator => {
    members.clean_up_removed(operator, database, clean_up)
  })
}

// Deletes a part of what a removed member has left behind, and returns whether there may be more.
// The library calls it as that member, soon after the account has gone, and again until it's done.
fn clean_up(edit state: State, edit tx: Tx, _member_id: Str) -> Bool {
  claim if succeeds { has_only_lost(old state, state, tx.user_id) }

  // It only stops when they run no game, play in none and have no appointment.
  claim if succeeds and not result {
    state.appointments.row(tx.user_id) is none and every id: Text {
      not (state.saved_game(id) is some(game) and game.has_member(tx.user_id))
    }
  }

  if tx.members.get(tx.user_id) is not none { panic("the library has removed this member") }

  // Their own games go first, since that's what frees memory.
  if state.games_run_by(tx.user_id).first() is some(id) {
    access.writer_for(state, tx, id).require_trainer()
    state.remove_game(id)
    return true
  }

  if state.games.count_by(it => it.player, tx.user_id) > 0 {
    give_up_hotels(edit state, tx, games_left_per_cleanup)
    return true
  }

  state.appointments.remove(tx.user_id)
  false
}

// Takes the member out of the newest games that they play in.
fn give_up_hotels(edit state: State, tx: Tx, limit: Size) {
  claim if succeeds { has_only_lost(old state, state, tx.user_id) }
  claim if succeeds { has_left_at_most(limit, old state, state, tx.user_id) }

  played = state.games.all_with_key(it => it.player, tx.user_id)
  for done, id in played.reversed().limit(limit).keys() {
    invariant has_left_at_most(done, old state, state, tx.user_id)

    leave_game(edit state, tx, id)
  }
}

fn leave_game(edit state: State, tx: Tx, id: Str) {
  claim if succeeds { has_only_lost(old state, state, tx.user_id) }
  claim if succeeds { has_left_at_most(1, old state, state, tx.user_id) }

  viewer = access.writer_for(state, tx, id)
  if viewer.is_trainer() { panic("a trainer doesn't play in their own game") }

  var game = viewer.game
  game.leave(tx.user_id)
  for round in 1..game.setup.rounds + 1 {
    invariant every key: (Text, Int, Text) {
      state.plans.row(key) == (old state).plans.row(key)
        or (state.plans.row(key) is none and key.0 == id and key.2 == tx.user_id)
    }

    state.plans.remove((id, round, tx.user_id))
  }

  state.put_game(id, game)
}

spec fn has_left_at_most(count: Int, before: State, after: State, member: Str) -> Bool {
  after.games.size() == before.games.size()
    and after.games.rows_with(it => it.player, member).size()
      >= before.games.rows_with(it => it.player, member).size() - count
}

// All that has gone is games that the member ran, and their hotel and plans in those they've left.
spec fn has_only_lost(before: State, after: State, member: Str) -> Bool {
  every id: Text {
    after.games.row(id) == before.games.row(id)
      or (before.saved_game(id) is some(was)
        and was.has_member(member)
        and if was.trainer == member {
          after.games.row(id) is none
        } else {
          after.saved_game(id) is some(now) and now.is_left_by(was, member)
        })
  }
    and every key: (Text, Int, Text) {
      after.plans.row(key) == before.plans.row(key)
        or (after.plans.row(key) is none
          and (after.games.row(key.0) is none
            or (key.2 == member
              and after.saved_game(key.0) is some(game)
              and not game.has_member(member))))
    }
    and every key: (Text, Int) {
      after.closings.row(key) == before.closings.row(key)
        or (after.closings.row(key) is none and after.games.row(key.0) is none)
    }
}

// server/members limits these two itself.
fn join(_: Anyone<NoLimit>, request: Request) -> Response {
  members.sign_up_by_name(request, database)
}

fn log_in(_: Anyone<NoLimit>, request: Request) -> Response {
  members.log_in_by_name(request, database)
}

fn log_out(caller: SignedIn<Text>, request: Request) -> Response {
  members.log_out(request, caller, database)
}

// Returns the password that the request sends. An empty one counts as none.
fn password_sent(request: Request, body: http.Body) -> Password? {
  password = account.password_if_sent(request) else {
    // The library also gives none for a password that isn't text, such as a JSON number.
    sent = json.parse(body.bytes) catch _ { return none }
    if not sent.at("password").has_value() { return none }
    fail error.forbidden("the password is wrong", code: "bad_password")
  }

  // A Password can't be looked at, so it's read again as text. That fails if it has a NUL.
  typed = account.text_if_sent(request, "password") catch _ { return password }
  if typed == "" { none } else { password }
}

// A password that's sent has to be right. For ten minutes after logging in, none is needed.
fn leave(caller: SignedIn<Text>, request: Request, body: http.Body) -> Response {
  claim before members.remove_account(_, _, _, _) {
    password_sent returned none or members.confirm_password returned _
  }

  if password_sent(request, body) is some(password) {
    members.confirm_password(request, caller, password, database)
  } else {
    members.confirm_caller(request, caller, none, database, grace: 600s)
  }

  // The hotels go with the account, or a game could start or a round close with one still in play.
  database.write(request, caller, (state, tx) => {
    give_up_hotels(edit state, tx, max_games_left_at_once)
    members.remove_account(edit tx, tx.user_id, members.as_self(), database)
    http.empty(204)
  })
}
