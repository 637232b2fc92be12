// The forms with which an engineer creates, edits and deletes a route in a browser.
import error { Problem }
import server/http { Later, Request, Response, SignedIn }
import server/verbs { Verbs }
import ./catalog { Seen }
import ./entries { Entries, Field }
import ./forms { Form }
import ./hop_fields { HopFields }
import ./name_input
import ./route { can_share, fixed_total, Name, Outage, Route }
import ./stamps { Opened }
import ./state { database, SavedRoute }

pub fn add_endpoints(edit router: http.Router<Text>) {
  router.read("GET /routes/new", new_route_page)
  router.write("POST /routes", create)
  router.read("GET /routes/:id/edit", edit_route_page)
  router.write("POST /routes/:id/edit", update)
  router.write("POST /routes/:id/delete", delete)
}

data RouteFields is http.Form { route_name: Name, objective_s: Outage, two_way: Bool }

const route_fields: [Field] = [:route_name, :objective_s, :two_way]
const new_route_fields: List<Field> = route_fields + hop_fields.all

fn new_route_page(_: SignedIn<Text>) -> Response { new_route_form(forms.open(new_route_fields)) }

fn new_route_form(form: Form) -> Response {
  form.page(
    "New route",
    """
      <form method="post" action="/routes?form={form.id}">
      {form.entries.inputs(route_fields)}
      <h2>First hop</h2>
      {hop_fields.inputs(form.entries)}
      <button>Create route</button>
      </form>
      """,
  )
}

// The last three inputs are read from the one form.
fn create(
  caller: SignedIn<Text>,
  request: Request,
  opened: Opened,
  typed: Later<Entries>,
  heading: Later<RouteFields>,
  first_hop: Later<HopFields>,
) -> Response {
  var form = forms.received(new_route_fields, opened, typed.read())
  fields = unless_mistaken(edit form.mistakes, () => heading.read())
  hop = unless_mistaken(edit form.mistakes, () => first_hop.read().hop())
  (some(RouteFields { route_name, objective_s, two_way }), some(first)) =
    (fields, hop) else return new_route_form(form)

  hop_fields.check_share(first, objective_s, others: []) catch failure {
    return new_route_form(Form { ..form, mistakes: failure.problems() })
  }

  form.save_new(request, caller, Route { name: route_name, objective_s, two_way, hops: [first] })
}

// Returns none if `read` finds mistakes in a form's fields, and adds them to the list.
fn unless_mistaken<T: Owned>(
  edit mistakes: List<Problem>,
  read: fn() -> T fails error.Error,
) -> T? {
  read() catch failure {
    if failure.problems().is_empty() { fail failure }
    mistakes.append(failure.problems())
    none
  }
}

fn edit_route_page(caller: SignedIn<Text>, request: Request, id: Str) -> Response {
  saved = catalog.find(request, caller, id)
  entries = Entries {
    route_name: name_input.shown(saved.route.name),
    objective_s: saved.route.objective_s.text(),
    two_way: saved.route.two_way,
  }

  edit_route_form(id, saved, forms.open(route_fields, entries))
}

fn edit_route_form(id: Str, saved: SavedRoute, form: Form) -> Response {
  form.page(
    "Edit {saved.route.name}",
    """
      <form method="post" action="/routes/{id}/edit?revision={saved.revision}&form={form.id}">
      {form.entries.inputs(route_fields)}
      <button>Save</button> <a href="/routes/{id}">Cancel</a>
      </form>
      <details><summary>Delete this route</summary>
      <form method="post" action="/routes/{id}/delete?revision={saved.revision}">
      <p>This can't be undone. <button>Delete it and all of its hops</button></p>
      </form>
      </details>
      """,
  )
}

fn update(
  caller: SignedIn<Text>,
  request: Request,
  id: Str,
  seen: Seen,
  opened: Opened,
  typed: Later<Entries>,
  heading: Later<RouteFields>,
) -> Response {
  form = forms.received(route_fields, opened, typed.read())
  form.save_edit(
    request,
    caller,
    id,
    seen,
    change: route => with_heading(route, heading.read()),
    redraw: (saved, refused) => edit_route_form(id, saved, refused),
  )
}

// Fails with 400 unless the new objective fits the hops' fixed shares.
fn with_heading(route: Route, heading: RouteFields) -> Route {
  if not can_share(heading.objective_s, route.hops) {
    fixed = fixed_total(route.hops)
    fail Field.objective_s.mistake(
      if route.hops.any(hop => hop.fixed_share_s is none) {
        "must be at least {fixed}, which the fixed shares add up to"
      } else {
        "must be {fixed} while every hop has a fixed share, so blank one of those first"
      }
    )
  }

  Route {
    ..route,
    name: name_input.to_save(heading.route_name, route.name),
    objective_s: heading.objective_s,
    two_way: heading.two_way,
  }
}

fn delete(caller: SignedIn<Text>, request: Request, id: Str, seen: Seen) -> Response {
  database.write(request, caller, (state, tx) => {
    catalog.remove(edit state, tx, id, seen.revision)
    http.redirect("/")
  })
}
