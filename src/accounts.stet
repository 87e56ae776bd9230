// People log in with a password, and then send their session's token.
import error
import server/account
import server/http { Anyone, NoLimit, Request, SignedIn }
import server/members
import server/members_sql
import server/verbs { Verbs }
import ./database

pub fn add_routes(edit router: http.Router<Text>) {
  router.with(members.slow, group => {
    group.write("POST /login", log_in)
    group.write("POST /password", change_password)
  })

  router.write("POST /logout", log_out)
}

// The library slows down anyone who guesses, so this route needs no limit of its own.
fn log_in(_: Anyone<NoLimit>, request: Request) -> http.Response {
  members.log_in_by_name(request, database.accounts)
}

fn log_out(caller: SignedIn<Text>, request: Request) -> http.Response {
  members.log_out(request, caller, database.accounts)
}

// All of the caller's sessions end, and the reply has the token of a new one.
fn change_password(caller: SignedIn<Text>, request: Request) -> http.Response {
  (current, new) = (account.password_in(request), account.password_in(request, "new_password"))
  members.new_password(request, caller, current, new, database.accounts, (_, member) => {
    member.to_response()
  })
}

// Fails unless the request's `password` is the caller's. If they've just been removed, the library
// would call even the right one wrong, so they get the 401 that they'd get a moment later.
pub fn confirm_password(request: Request, caller: SignedIn<Text>) {
  password = account.password_in(request)
  members.confirm_password(request, caller, password, database.accounts) catch refusal {
    if members_sql.get(caller.id) is none { fail error.new(401, "sign in to do this") }
    fail refusal
  }
}
