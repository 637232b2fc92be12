// Answers each failure that a route doesn't answer itself.
import error
import json { Json }
import markup
import server/http { Request, Response }
import ./accounts
import ./layout

// It answers in JSON under /api/, and otherwise with a page.
pub fn respond(request: Request, failure: error.Error) -> Response {
  if request.path.starts_with("/api/") { return http.coded_errors(request, failure) }
  if failure.status == 401 { return accounts.sign_in_page() }

  var reasons = List<Html>()
  for problem in failure.problems() {
    reason: Text = "{problem.field} {problem.reason}"
    reasons.push("<li>{reason}</li>")
  }

  if reasons.is_empty() { reasons.push("<li>{message_for(request, failure)}</li>") }

  layout.public(
    failure.status,
    "That didn't work",
    """
      <ul>{reasons}</ul>
      <p>Go back to try again, or see <a href="/">your routes</a>.</p>
      """,
  )
}

data CodedError is Json { message: Text }

// The same words as the API's. The library's failures about accounts hold only a code, such as
// "taken", and `coded_errors` is what has a sentence for each.
pub fn message_for(request: Request, failure: error.Error) -> Text {
  response = http.coded_errors(request, failure)
  body = response.bytes() else panic("a coded error has a body")
  coded = json.try_decode<CodedError>(body.utf8_lossy()) else panic("a coded error has a message")
  coded.message
}
