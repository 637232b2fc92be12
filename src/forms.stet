// The forms with which an engineer creates, edits and deletes a route in a browser.
import error
import markup
import server/http { Request, Response, SignedIn }
import server/verbs { Verbs }
import ./catalog { Seen }
import ./hop_fields { HopFields }
import ./layout
import ./name_input
import ./route { Name, Outage, Route }
import ./state { database }

pub fn add_endpoints(edit router: http.Router<Text>) {
  router.read("GET /routes/new", new_route_page)
  router.write("POST /routes", create)
  router.read("GET /routes/:id/edit", edit_route_page)
  router.write("POST /routes/:id/edit", update)
  router.write("POST /routes/:id/delete", delete)
}

data RouteFields is http.Form { route_name: Name, objective_s: Outage }

fn route_inputs(route: Route?) -> Html {
  """
    <label>Route name <input name="route_name" value="{name_input.shown(route?.name else "")}" required></label>
    <label>Outage objective (seconds a year)
    <input name="objective_s" value="{route?.objective_s.text() else ""}" type="number" min="0" step="0.001" required></label>
    """
}

fn new_route_page(_: SignedIn<Text>) -> Response {
  layout.signed_in(
    "New route",
    """
      <form method="post" action="/routes">
      {route_inputs(none)}
      <h2>First hop</h2>
      {hop_fields.inputs(none)}
      <button>Create route</button>
      </form>
      """,
  )
}

// Both inputs are read from the one form.
fn create(
  caller: SignedIn<Text>,
  request: Request,
  heading: http.Later<RouteFields>,
  first_hop: HopFields,
) -> Response {
  fields = heading.read()
  hop = first_hop.hop()
  route = Route { name: fields.route_name, objective_s: fields.objective_s, hops: [hop] }
  database.write(request, caller, (state, tx) => {
    (id, _) = catalog.add(edit state, edit tx, route)
    http.redirect("/routes/{id}")
  })
}

fn edit_route_page(caller: SignedIn<Text>, request: Request, id: Str) -> Response {
  saved = catalog.find(request, caller, id)
  layout.signed_in(
    "Edit {saved.route.name}",
    """
      <form method="post" action="/routes/{id}/edit?revision={saved.revision}">
      {route_inputs(saved.route)}
      <button>Save</button> <a href="/routes/{id}">Cancel</a>
      </form>
      <details><summary>Delete this route</summary>
      <form method="post" action="/routes/{id}/delete?revision={saved.revision}">
      <p>This can't be undone. <button>Delete it and all of its hops</button></p>
      </form>
      </details>
      """,
  )
}

fn update(
  caller: SignedIn<Text>,
  request: Request,
  id: Str,
  seen: Seen,
  form: RouteFields,
) -> Response {
  revise(request, caller, id, seen, route => Route {
    ..route,
    name: name_input.to_save(form.route_name, route.name),
    objective_s: form.objective_s,
  })
}

// Saves a form's change to a route, and sends the browser to the new ledger.
pub fn revise(
  request: Request,
  caller: SignedIn<Text>,
  id: Str,
  seen: Seen,
  change: pure fn(Route) -> Route fails error.Error,
) -> Response {
  database.write(request, caller, (state, tx) => {
    _ = catalog.revise(edit state, tx, id, seen.revision, change)
    http.redirect("/routes/{id}")
  })
}

fn delete(caller: SignedIn<Text>, request: Request, id: Str, seen: Seen) -> Response {
  database.write(request, caller, (state, tx) => {
    catalog.remove(edit state, tx, id, seen.revision)
    http.redirect("/")
  })
}
