// Signing up, logging in and leaving.
import json
import server/account
import server/http { Anyone, NoLimit, Request, Response, SignedIn }
import server/members
import server/verbs { Verbs }
import ./state { database, State }

pub const designer_role = 1

pub fn add_routes(edit router: http.Router<Text>) {
  router.write("POST /logout", log_out)

  // These hash a password, so they get a longer time limit.
  router.with(members.slow, group => {
    group.write("POST /join", join)
    group.write("POST /login", log_in)
    group.write("DELETE /me", leave)
  })

  members.on_removed(edit router, database, State.remove_member)
}

// server/members limits these two itself.
fn join(_: Anyone<NoLimit>, request: Request) -> Response {
  members.sign_up_by_name(request, database)
}

fn log_in(_: Anyone<NoLimit>, request: Request) -> Response {
  members.log_in_by_name(request, database)
}

fn log_out(caller: SignedIn<Text>, request: Request) -> Response {
  members.log_out(request, caller, database)
}

// `account.password_if_sent` takes one that isn't text, such as a number, for none at all.
fn has_json_password(body: http.Body) -> Bool {
  fields = json.parse(body.bytes) catch _ { return false }  // It's a form, or it's empty.
  fields.at("password").has_value()
}

// The library doesn't look at the password during the grace period, so there's none if one is sent.
fn leave(caller: SignedIn<Text>, request: Request, body: http.Body) -> Response {
  password = account.password_if_sent(request)
  is_sent = password is not none or has_json_password(body)
  password_grace = if is_sent or caller.role >= designer_role { 0s } else { 10m }
  members.delete_account(request, caller, password, database, password_grace)
}
