// Accounts, for riders and the operator.
import error
import unicode
import server/account
import server/http { Anyone, NoLimit, Request, Response, SignedIn }
import server/members
import server/verbs { Verbs }
import ./state { database }

pub fn add_routes(edit router: http.Router<Text>) {
  router.write("POST /logout", log_out)

  // These hash a password, so they get a longer time limit.
  router.with(members.slow, group => {
    group.write("POST /join", join)
    group.write("POST /login", log_in)
    group.write("POST /password", change_password)
  })
}

// server/members limits the rate of these two itself.
fn join(_: Anyone<NoLimit>, request: Request) -> Response {
  members.sign_up_by_name(request, database)
}

fn log_in(_: Anyone<NoLimit>, request: Request) -> Response {
  members.log_in_by_name(request, database)
}

fn log_out(caller: SignedIn<Text>, request: Request) -> Response {
  members.log_out(request, caller, database)
}

// All of the account's tokens end, and the response has a new one.
fn change_password(caller: SignedIn<Text>, request: Request) -> Response {
  password = account.password_in(request)
  new_password = account.password_in(request, "new_password")
  check_new_password(request, error.found(database.members().get(caller.id)).name)
  members.new_password(request, caller, password, new_password, database, (_, member) => {
    member.to_response()
  })
}

// server/members makes the other checks, but it only compares a password with the name at joining.
fn check_new_password(request: Request, name: Str) {
  typed = password_text(request, "new_password")
  if typed is some(text) and unicode.name_key(text) == unicode.name_key(name) {
    fail bad_password("the password can't be the name that you sign in with")
  }

  // Or the old password would go on working, after a change that seemed to have ended it.
  if typed == password_text(request, "password") {
    fail bad_password("the new password has to differ from the old one")
  }
}

// Returns a password in the form that's hashed, since an `account.Password` can't be compared. One
// that has a NUL can't be read as text and gives none, so all of those count as the same.
fn password_text(request: Request, field: Literal) -> Text? {
  unicode.nfc(account.text_in(request, field) catch error.Error { status: 400, .. } { return none })
}

fn bad_password(why: error.Sentence) -> error.Error { error.bad_request(why, code: "bad_password") }
