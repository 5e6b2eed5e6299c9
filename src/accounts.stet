// The routes for signing up, logging in and out, and deleting an account. removal.stet has what
// goes with a deleted account.
import error
import json
import server/account { Password }
import server/http { Anyone, NoLimit, Request, Response, SignedIn }
import server/members
import server/verbs { Verbs }
import ./removal
import ./state { database }

pub fn add_routes(edit router: http.Router<Text>) {
  router.write("POST /logout", log_out)

  // These hash a password, so they get a longer time limit.
  router.with(members.slow, group => {
    group.write("POST /join", join)
    group.write("POST /login", log_in)
    group.write("DELETE /me", delete_account)
  })

  database.background(edit router, operator => {
    members.clean_up_removed(operator, database, removal.clean_up)
  })
}

// server/members limits these two itself.
fn join(_: Anyone<NoLimit>, request: Request) -> Response {
  members.sign_up_by_name(request, database)
}

fn log_in(_: Anyone<NoLimit>, request: Request) -> Response {
  members.log_in_by_name(request, database)
}

fn log_out(caller: SignedIn<Text>, request: Request) -> Response {
  members.log_out(request, caller, database)
}

// Returns the password that the request sends. An empty one counts as none.
fn password_sent(request: Request, body: http.Body) -> Password? {
  password = account.password_if_sent(request) else {
    // The library also gives none for a password that isn't text, such as a JSON number.
    sent = json.parse(body.bytes) catch _ { return none }
    if not sent.at("password").has_value() { return none }
    fail error.forbidden("the password is wrong", code: "bad_password")
  }

  // A Password can't be looked at, so it's read again as text. That fails if it has a NUL.
  typed = account.text_if_sent(request, "password") catch _ { return password }
  if typed == "" { none } else { password }
}

// A password that's sent has to be right. For ten minutes after logging in, none is needed.
fn delete_account(caller: SignedIn<Text>, request: Request, body: http.Body) -> Response {
  claim before members.remove_account(_, _, _, _) {
    password_sent returned none or members.confirm_password returned _
  }

  if password_sent(request, body) is some(password) {
    members.confirm_password(request, caller, password, database)
  } else {
    members.confirm_caller(request, caller, none, database, grace: 600s)
  }

  database.write(request, caller, (state, tx) => {
    removal.begin(edit state, tx)
    members.remove_account(edit tx, tx.user_id, members.as_self(), database)
    http.empty(204)
  })
}
