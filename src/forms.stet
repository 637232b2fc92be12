// The forms with which an engineer creates, edits and deletes a route in a browser.
import error { Problem }
import markup
import server/http { Later, Request, Response, SignedIn }
import server/saved_state { Tx }
import server/verbs { Verbs }
import ./access
import ./catalog { Seen }
import ./entries { Entries, Field }
import ./hop_fields { HopFields }
import ./layout
import ./name_input
import ./route { can_share, fixed_total, Name, Outage, Route }
import ./stamps { FormId, Opened, Stamp }
import ./state { database, SavedRoute, State }

pub fn add_endpoints(edit router: http.Router<Text>) {
  router.read("GET /routes/new", new_route_page)
  router.write("POST /routes", create)
  router.read("GET /routes/:id/edit", edit_route_page)
  router.write("POST /routes/:id/edit", update)
  router.write("POST /routes/:id/delete", delete)
}

data RouteFields is http.Form { route_name: Name, objective_s: Outage, two_way: Bool }

const route_fields: [Field] = [:route_name, :objective_s, :two_way]

// The page for a form. It gets 400 if there are mistakes in its entries, and explains them.
pub fn form_page(title: Str, entries: Entries, mistakes: [Problem], form: Html) -> Response {
  if mistakes.is_empty() { return layout.signed_in(title, form) }

  var reasons = List<Html>()
  for mistake in mistakes { reasons.push("<li>{entries.explain(mistake)}</li>") }
  notice: Html = "<div class='mistakes' role='alert'>Nothing was saved.<ul>{reasons}</ul></div>"
  layout.signed_in(title, "{notice}{form}", status: 400)
}

fn new_route_page(_: SignedIn<Text>) -> Response {
  new_route_form(stamps.new_form_id(), Entries {})
}

fn new_route_form(form_id: FormId, entries: Entries, mistakes: [Problem] = []) -> Response {
  form_page("New route", entries, mistakes, """
    <form method="post" action="/routes?form={form_id}">
    {entries.inputs(route_fields)}
    <h2>First hop</h2>
    {hop_fields.inputs(entries)}
    <button>Create route</button>
    </form>
    """)
}

// The last three inputs are read from the one form.
fn create(
  caller: SignedIn<Text>,
  request: Request,
  opened: Opened,
  typed: Later<Entries>,
  heading: Later<RouteFields>,
  first_hop: Later<HopFields>,
) -> Response {
  form_id = opened.form_id()
  var mistakes = List<Problem>()
  fields = unless_mistaken(edit mistakes, () => heading.read())
  hop = unless_mistaken(edit mistakes, () => first_hop.read().hop())
  (some(RouteFields { route_name, objective_s, two_way }), some(first)) =
    (fields, hop) else return new_route_form(form_id, typed.read(), mistakes)

  hop_fields.check_share(first, objective_s, others: []) catch failure {
    return new_route_form(form_id, typed.read(), failure.problems())
  }

  route = Route { name: route_name, objective_s, two_way, hops: [first] }
  stamp = stamps.stamp_of(request, form_id, typed.read())
  database.write(request, caller, (state, tx) => {
    id = catalog.add_once(edit state, edit tx, route, stamp)
    http.redirect("/routes/{id}")
  }) catch failure {
    // The quota of routes gets 409.
    if failure.status != 409 { fail failure }
    listing = typed.read().listing(route_fields + hop_fields.all)
    conflict_page(failure.public_message(), listing, "<a href='/'>See your routes</a>")
  }
}

// Returns none if `read` finds mistakes in a form's fields, and adds them to the list.
fn unless_mistaken<T: Owned>(
  edit mistakes: List<Problem>,
  read: fn() -> T fails error.Error,
) -> T? {
  read() catch failure {
    if failure.problems().is_empty() { fail failure }
    mistakes.append(failure.problems())
    none
  }
}

fn edit_route_page(caller: SignedIn<Text>, request: Request, id: Str) -> Response {
  saved = catalog.find(request, caller, id)
  entries = Entries {
    route_name: name_input.shown(saved.route.name),
    objective_s: saved.route.objective_s.text(),
    two_way: saved.route.two_way,
  }

  edit_route_form(id, saved, stamps.new_form_id(), entries)
}

fn edit_route_form(
  id: Str,
  saved: SavedRoute,
  form_id: FormId,
  entries: Entries,
  mistakes: [Problem] = [],
) -> Response {
  form_page("Edit {saved.route.name}", entries, mistakes, """
    <form method="post" action="/routes/{id}/edit?revision={saved.revision}&form={form_id}">
    {entries.inputs(route_fields)}
    <button>Save</button> <a href="/routes/{id}">Cancel</a>
    </form>
    <details><summary>Delete this route</summary>
    <form method="post" action="/routes/{id}/delete?revision={saved.revision}">
    <p>This can't be undone. <button>Delete it and all of its hops</button></p>
    </form>
    </details>
    """)
}

fn update(
  caller: SignedIn<Text>,
  request: Request,
  id: Str,
  seen: Seen,
  opened: Opened,
  typed: Later<Entries>,
  form: Later<RouteFields>,
) -> Response {
  (form_id, entries) = (opened.form_id(), typed.read())
  database.write(
    request,
    caller,
    (state, tx) => revise(
      edit state,
      tx,
      id,
      seen,
      stamps.stamp_of(request, form_id, entries),
      entries.listing(route_fields),
      change: route => with_heading(route, form.read()),
      form_again: (saved, mistakes) => edit_route_form(id, saved, form_id, entries, mistakes),
    ),
  )
}

// Fails with 400 unless the new objective fits the hops' fixed shares.
fn with_heading(route: Route, heading: RouteFields) -> Route {
  if not can_share(heading.objective_s, route.hops) {
    fixed = fixed_total(route.hops)
    fail Field.objective_s.mistake(
      if route.hops.any(hop => hop.fixed_share_s is none) {
        "must be at least {fixed}, which the fixed shares add up to"
      } else {
        "must be {fixed} while every hop has a fixed share, so blank one of those first"
      }
    )
  }

  Route {
    ..route,
    name: name_input.to_save(heading.route_name, route.name),
    objective_s: heading.objective_s,
    two_way: heading.two_way,
  }
}

// Saves a form's change to a route, and sends the browser to the new ledger. If the route has
// changed since, it shows the `listing` of what was typed. `change` has to read the form itself, so
// that mistakes only come up after that. A form that has been saved just leads to the ledger.
pub fn revise(
  edit state: State,
  tx: Tx,
  id: Str,
  seen: Seen,
  stamp: Stamp,
  listing: Html,
  change: pure fn(Route) -> Route fails error.Error,
  form_again: pure fn(SavedRoute, [Problem]) -> Response fails error.Error,
) -> Response {
  claim if fails or result.status != 303 { identical(state, old state) }

  // Whatever a form saves has its stamp, and a form whose stamp is there saves nothing more.
  claim identical(state, old state)
    or access.route_in(state, access.writer_for(tx), id)?.stamp == stamp
  claim if access.route_in(old state, access.writer_for(tx), id)?.stamp == stamp {
    succeeds and result.status == 303 and identical(state, old state)
  }

  saved = access.saved_route(state, access.writer_for(tx), id)
  if saved.stamp == stamp { return http.redirect("/routes/{id}") }

  _ = catalog.revise(edit state, tx, id, seen.revision, change, stamp) catch failure {
    if saved.revision != seen.revision {
      return conflict_page(
        "Nothing was saved, because the route has changed since you loaded it.",
        listing,
        "<a href='/routes/{id}'>See the current ledger</a>",
      )
    }

    if failure.problems().is_empty() { fail failure }
    return form_again(saved, failure.problems())
  }

  http.redirect("/routes/{id}")
}

// It has no form, since saving these entries could undo a change that the engineer hasn't seen.
fn conflict_page(reason: Str, listing: Html, link: Html) -> Response {
  layout.public(
    409,
    "That didn't work",
    """
      <p role="alert">{reason} Here is what you typed, so that you can copy it.</p>
      {listing}
      <p>{link}</p>
      """,
  )
}

fn delete(caller: SignedIn<Text>, request: Request, id: Str, seen: Seen) -> Response {
  database.write(request, caller, (state, tx) => {
    catalog.remove(edit state, tx, id, seen.revision)
    http.redirect("/")
  })
}
