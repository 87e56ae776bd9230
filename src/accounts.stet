// People log in with a password, and then send their session's token.
import server/account
import server/http { Anyone, NoLimit, Request, SignedIn }
import server/members
import server/verbs { Verbs }
import ./database

pub fn add_routes(edit router: http.Router<Text>) {
  router.with(members.slow, group => {
    group.write("POST /login", log_in)
    group.write("POST /password", change_password)
  })

  router.write("POST /logout", log_out)
}

// The library slows down anyone who guesses, so this route needs no limit of its own.
fn log_in(_: Anyone<NoLimit>, request: Request) -> http.Response {
  members.log_in_by_name(request, database.accounts)
}

fn log_out(caller: SignedIn<Text>, request: Request) -> http.Response {
  members.log_out(request, caller, database.accounts)
}

// All of the caller's sessions end, and the reply has the token of a new one.
fn change_password(caller: SignedIn<Text>, request: Request) -> http.Response {
  (current, new) = (account.password_in(request), account.password_in(request, "new_password"))
  members.new_password(request, caller, current, new, database.accounts, (_, member) => {
    member.to_response()
  })
}
