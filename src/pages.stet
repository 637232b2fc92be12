// The pages that show an engineer's routes.
import markup
import server/http { Request, Response, SignedIn }
import server/sheets
import server/verbs { Verbs }
import ./catalog
import ./layout
import ./ledger_page
import ./ledger_sheet
import ./reports

pub fn add_endpoints(edit router: http.Router<Text>) {
  router.read("GET /", list)
  router.read("GET /routes/:id", show_ledger)
  router.read("GET /routes/:id/ledger.csv", download_ledger)
}

fn list(caller: SignedIn<Text>, request: Request) -> Response {
  var items = List<Html>()
  for summary in catalog.list(request, caller) {
    items.push("""
      <li><a href="/routes/{summary.id}">{summary.name}</a>, {summary.hop_count.with_noun("hop", "hops")}</li>
      """)
  }

  routes: Html = if items.is_empty() {
    "<p>You have no routes yet.</p>"
  } else {
    "<ul>{items}</ul>"
  }

  layout.signed_in(
    "Your routes",
    "{routes}<p><a href='/routes/new'>New route</a> · <a href='/password'>Change password</a></p>",
  )
}

fn show_ledger(caller: SignedIn<Text>, request: Request, id: Str) -> Response {
  report = reports.for_route(request, caller, id)
  layout.signed_in(report.name, ledger_page.content(report))
}

fn download_ledger(caller: SignedIn<Text>, request: Request, id: Str) -> Response {
  report = reports.for_route(request, caller, id)
  sheets.download("ledger-{id}-r{report.revision}.csv", ledger_sheet.sheet_for(report))
}
