// Signing up, logging in, changing a password and leaving.
import error
import markup
import unicode
import server/account
import server/http { Anyone, NoLimit, Request, Response, SignedIn }
import server/members
import server/verbs { Verbs }
import ./failures
import ./join_code
import ./layout
import ./state { database, State }

pub fn add_endpoints(edit router: http.Router<Text>) {
  router.write("POST /api/logout", log_out)
  router.write("POST /logout", log_out_by_form)
  router.read("GET /password", (_: SignedIn<Text>) => password_page())

  // These hash a password, so they get a longer time limit.
  router.with(members.slow, group => {
    group.write("POST /api/join", join)
    group.write("POST /api/login", log_in)
    group.write("POST /api/password", change_password)
    group.write("DELETE /api/me", leave)
    group.write("POST /join", join_by_form)
    group.with_errors(refused_login, form => form.write("POST /login", log_in_by_form))
    group.with_errors(refused_change, form => form.write("POST /password", change_password_by_form))
  })

  members.on_removed(edit router, database, State.remove_member)
}

// server/members limits sign-ups and logins itself.
fn join(_: Anyone<NoLimit>, request: Request) -> Response {
  claim before members.sign_up_by_name(_, _) { join_code.check(request) returned _ }

  join_code.check(request)
  members.sign_up_by_name(request, database)
}

fn log_in(_: Anyone<NoLimit>, request: Request) -> Response {
  members.log_in_by_name(request, database)
}

fn log_out(caller: SignedIn<Text>, request: Request) -> Response {
  members.log_out(request, caller, database)
}

// This ends all of the caller's sessions, and the reply's cookie has a new one.
fn change_password(caller: SignedIn<Text>, request: Request) -> Response {
  (current, wanted) = (account.password_in(request), new_password_in(request, caller))
  members.new_password(request, caller, current, wanted, database, (_, member) => {
    member.to_response()
  })
}

// Sign-up refuses a password that's the member's name, but `members.new_password` doesn't, so this
// does.
fn new_password_in(request: Request, caller: SignedIn<Text>) -> account.Password {
  // One that isn't text is missing or has a NUL. It can't be a name, so the library judges it.
  sent = account.text_if_sent(request, "new_password") catch error.Error { status: 400, .. } {
    none
  }

  text = sent else return account.password_in(request, "new_password")
  if is_name_of(caller, text) {
    fail error.bad_request(
      "the password can't be the name that you sign in with",
      code: "bad_password",
    )
  }

  account.Password(text)
}

fn is_name_of(caller: SignedIn<Text>, text: Str) -> Bool {
  database.members().get(caller.id) is some(member)
    and unicode.name_key(text) == unicode.name_key(member.name)
}

// Ten minutes after logging in, a member has to send their password to do this.
fn leave(caller: SignedIn<Text>, request: Request) -> Response {
  password = account.password_if_sent(request)
  members.delete_account(request, caller, password, database, password_grace: 600s)
}

// The page for any request that needs a session and has none.
pub fn sign_in_page(notice: Html = "") -> Response {
  code_input: Html = if join_code.is_needed() {
    """
      <label>Join code (only to create an account) <input name="join_code" autocomplete="off"></label>
      """
  } else {
    ""
  }

  layout.public(
    401,
    "Sign in",
    """
      {notice}
      <form method="post" action="/login">
      <label>Name <input name="name" autocomplete="username" required></label>
      <label>Password <input name="password" type="password" minlength="8" required></label>
      {code_input}
      <button>Sign in</button> <button formaction="/join">Create an account</button>
      </form>
      """,
  )
}

data Credentials is http.Form { name: Text, password: account.Password }

fn join_by_form(_: Anyone<NoLimit>, request: Request, sent: http.Later<Credentials>) -> Response {
  claim before members.sign_up_and_log_in(_, _, _, _) { join_code.check(request) returned _ }

  join_code.check(request)
  form = sent.read()
  login = members.Login(form.name, form.password)
  members.sign_up_and_log_in(request, login, database, (_, _) => http.redirect("/"))
}

fn log_in_by_form(_: Anyone<NoLimit>, request: Request, form: Credentials) -> Response {
  login = members.Login(form.name, form.password)
  members.log_in(request, login, database, (_, _) => http.redirect("/"))
}

fn refused_login(_: Request, failure: error.Error) -> Response {
  if failure.status != 401 { fail failure }
  sign_in_page("<p role='alert'>The name or password is wrong.</p>")
}

fn log_out_by_form(caller: SignedIn<Text>, request: Request) -> Response {
  members.log_out(request, caller, database, http.redirect("/"))
}

// The form for a new password. It's also the page for a refused one, and then says why.
fn password_page(status: u16 = 200, reason: Text? = none) -> Response {
  notice: Html = if reason is some(words) {
    "<p class='mistakes' role='alert'>Nothing was changed: {words}.</p>"
  } else {
    ""
  }

  layout.signed_in(
    "Change password",
    """
      {notice}
      <p>This signs you out everywhere else. Keep the new password safe, since a forgotten one can't be reset.</p>
      <form method="post" action="/password">
      <label>Current password <input name="password" value="" type="password" autocomplete="current-password" required></label>
      <label>New password <input name="new_password" value="" type="password" autocomplete="new-password" minlength="8" required></label>
      <button>Change password</button> <a href="/">Cancel</a>
      </form>
      """,
    status,
  )
}

fn change_password_by_form(caller: SignedIn<Text>, request: Request) -> Response {
  (current, wanted) = (account.password_in(request), new_password_in(request, caller))
  members.new_password(request, caller, current, wanted, database, (_, _) => http.redirect("/"))
}

fn refused_change(request: Request, failure: error.Error) -> Response {
  if failure.client_code() != "bad_password" { fail failure }
  if failure.status == 403 { return password_page(403, "the current password is wrong") }
  password_page(failure.status, failures.message_for(request, failure))
}
