// Signing up, logging in and leaving. Each account is a team.
import error
import json
import server/account
import server/http { Anyone, Later, NoLimit, Request, Response, SignedIn }
import server/members
import server/verbs { Verbs }
import ./deleting
import ./join_code
import ./receipts
import ./state { database, State }

pub fn add_routes(edit router: http.Router<Text>) {
  router.write("POST /logout", log_out)

  // These hash a password, so they get a longer time limit.
  router.with(members.slow, group => {
    group.write("POST /join", join)
    group.write("POST /login", log_in)
    group.write("DELETE /me", leave)
  })

  database.background(edit router, operator => {
    members.clean_up_removed(operator, database, State.remove_some_rows)
  })
}

// server/members limits these two itself.
fn join(_: Anyone<NoLimit>, request: Request) -> Response {
  // This comes first, so that a stranger can't learn which names are taken.
  join_code.check(request)
  members.sign_up_by_name(request, database)
}

fn log_in(_: Anyone<NoLimit>, request: Request) -> Response {
  members.log_in_by_name(request, database)
}

fn log_out(caller: SignedIn<Text>, request: Request) -> Response {
  members.log_out(request, caller, database)
}

// A password that's sent has to be right. For ten minutes after a login, none is needed.
fn leave(caller: SignedIn<Text>, request: Request, body: Later<json.Doc>) -> Response {
  password = account.password_if_sent(request)

  // The library overlooks a password that isn't text, such as a number.
  if password is none and has_password(body) {
    fail error.forbidden("Send the password as text.", code: "bad_password")
  }

  grace = if password is none { 600s } else { 0s }
  members.confirm_caller(request, caller, password, database, grace)
  deleting.write(request, caller, (_, tx) => {
    members.remove_account(edit tx, copy tx.user_id, members.as_self(), database)
    http.empty(204)
  }) catch error.Error { code: "already_done", .. } {
    // A team that has left can't repeat the request, so its key was used for something else.
    fail receipts.key_reused()
  }
}

fn has_password(body: Later<json.Doc>) -> Bool {
  body.read().at("password").has_value() catch _ { false }  // It's empty, or a form.
}
