// Signing up, logging in and finding an account. There's no way to delete one, since signing up
// again under the same name would then start a camper's count over.
import error
import unicode
import server/account
import server/http { Anyone, NoLimit, Request, Response, SignedIn }
import server/members
import server/rules
import server/verbs { Verbs }
import ./state { database }

pub fn add_routes(edit router: http.Router<Text>) {
  router.write("POST /logout", log_out)
  router.write("POST /logout-all", log_out_everywhere)

  // These hash a password, so they get a longer time limit.
  router.with(members.slow, group => {
    group.write("POST /join", join)
    group.write("POST /login", log_in)
    group.write("POST /password", change_password)
  })
}

// server/members limits these two itself.
fn join(_: Anyone<NoLimit>, request: Request) -> Response {
  members.sign_up_by_name(request, database)
}

fn log_in(_: Anyone<NoLimit>, request: Request) -> Response {
  members.log_in_by_name(request, database)
}

fn log_out(caller: SignedIn<Text>, request: Request) -> Response {
  members.log_out(request, caller, database)
}

// This has to run each time that it's sent. Otherwise a reused idempotency key would get 204 and
// end nothing, and a thief could hold it up by using all of the account's keys.
fn log_out_everywhere(caller: SignedIn<Text>, request: Request) -> Response {
  database.write(request, rules.caller(caller).ignore_idempotency_key(), (_, tx) => {
    tx.allow_when_full()
    members.end_sessions(edit tx, caller.id, members.as_self(), database)
    http.empty(204)
  })
}

// This ends all of the account's tokens, and the reply has a new one.
fn change_password(caller: SignedIn<Text>, request: Request) -> Response {
  password = account.password_in(request)
  new_password = account.password_in(request, "new_password")
  refuse_name_as_new_password(caller, request)
  members.new_password(request, caller, password, new_password, database, (_, member) => {
    member.to_response()
  })
}

// server/members applies all of joining's rules to a new password, except for this one.
fn refuse_name_as_new_password(caller: SignedIn<Text>, request: Request) {
  name = account_name(database.members(), caller.id)

  // `text_in` fails on a NUL, which a password may have and a name can't.
  typed = account.text_in(request, "new_password") catch error.Error { status: 400, .. } { return }
  error.check(
    without_case(typed) != without_case(name),
    "the password can't be the name that you sign in with",
    code: "bad_password",
  )
}

// This is how joining compares the two. `unicode.name_key` would miss the Turkish forms of i.
fn without_case(text: Str) -> Text {
  folded = unicode.fold_simple(unicode.nfc(unicode.trim(text)))
  folded.replace("ß", "ss").replace("İ", "i").replace("ı", "i")
}

// Nobody confirms an email address here, so it's a name like any other. `by_name` would miss it.
pub fn account_id(accounts: members.Members, name: Str) -> Text {
  error.found(accounts.any_by_name(name)).id
}

pub fn account_name(accounts: members.Members, id: Str) -> Text {
  accounts.get(id)?.name else panic("accounts are never deleted")
}
