// The pages that show an engineer's routes, and those that explain a failure.
import error
import json { Json }
import markup
import server/http { Request, Response, SignedIn }
import server/sheets
import server/verbs { Verbs }
import ./accounts
import ./catalog
import ./layout
import ./ledger_page
import ./ledger_sheet
import ./reports

pub fn add_endpoints(edit router: http.Router<Text>) {
  router.read("GET /", list)
  router.read("GET /routes/:id", show_ledger)
  router.read("GET /routes/:id/ledger.csv", download_ledger)
}

fn list(caller: SignedIn<Text>, request: Request) -> Response {
  var items = List<Html>()
  for summary in catalog.list(request, caller) {
    items.push("""
      <li><a href="/routes/{summary.id}">{summary.name}</a>, {summary.hop_count.with_noun("hop", "hops")}</li>
      """)
  }

  routes: Html = if items.is_empty() {
    "<p>You have no routes yet.</p>"
  } else {
    "<ul>{items}</ul>"
  }

  layout.signed_in(
    "Your routes",
    "{routes}<p><a href='/routes/new'>New route</a> · <a href='/password'>Change password</a></p>",
  )
}

fn show_ledger(caller: SignedIn<Text>, request: Request, id: Str) -> Response {
  report = reports.for_route(request, caller, id)
  layout.signed_in(report.name, ledger_page.content(report))
}

fn download_ledger(caller: SignedIn<Text>, request: Request, id: Str) -> Response {
  report = reports.for_route(request, caller, id)
  sheets.download("ledger-{id}-r{report.revision}.csv", ledger_sheet.sheet_for(report))
}

// Answers any failure: in JSON under /api/, and otherwise with a page.
pub fn errors(request: Request, failure: error.Error) -> Response {
  if request.path.starts_with("/api/") { return http.coded_errors(request, failure) }
  if failure.status == 401 { return accounts.sign_in_page(request) }
  if request.path == "/password" and failure.client_code() == "bad_password" {
    reason: Text = if failure.status == 403 {
      "the current password is wrong"
    } else {
      message_for(request, failure)
    }

    return accounts.password_page(failure.status, reason)
  }

  var reasons = List<Html>()
  for problem in failure.problems() {
    reason: Text = "{problem.field} {problem.reason}"
    reasons.push("<li>{reason}</li>")
  }

  if reasons.is_empty() { reasons.push("<li>{message_for(request, failure)}</li>") }

  layout.public(
    failure.status,
    "That didn't work",
    """
      <ul>{reasons}</ul>
      <p>Go back to try again, or see <a href="/">your routes</a>.</p>
      """,
  )
}

data CodedError is Json { message: Text }

// The same words as the API's. The library's failures about accounts hold only a code, such as
// "taken", and `coded_errors` is what has a sentence for each.
fn message_for(request: Request, failure: error.Error) -> Text {
  response = http.coded_errors(request, failure)
  body = response.bytes() else panic("a coded error has a body")
  coded = json.try_decode<CodedError>(body.utf8_lossy()) else panic("a coded error has a message")
  coded.message
}
