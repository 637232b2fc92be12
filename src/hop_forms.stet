// The forms with which an engineer adds, edits and removes a hop. A hop is known by its number in
// the route, from 1. A number means another hop once the route changes, so each link and form also
// sends the revision that it was drawn from.
import error
import markup
import server/http { Later, Request, Response, SignedIn }
import server/verbs { Verbs }
import ./catalog { Seen }
import ./entries { Entries }
import ./forms { Form }
import ./hop_fields { HopFields }
import ./name_input
import ./route { can_share, Hop, Hops, is_full, max_hops, Route }
import ./stamps { Opened }
import ./state { database, SavedRoute }

pub fn add_endpoints(edit router: http.Router<Text>) {
  router.read("GET /routes/:id/hops/:number/insert", insert_page)
  router.write("POST /routes/:id/hops/:number/insert", insert)
  router.read("GET /routes/:id/hops/:number/edit", edit_page)
  router.write("POST /routes/:id/hops/:number/edit", update)
  router.write("POST /routes/:id/hops/:number/remove", remove)
}

type HopNumber = Int where 1 <= it <= max_hops + 1

// Returns the index of hop `number`. Fails with 404 if it's beyond `last`.
fn index_of(number: HopNumber, last: Int) -> Int {
  if number > last { fail error.not_found("the route has no such hop") }
  number - 1
}

// Returns the index for a new hop `number`, which may be one past the last. Fails with 409 if
// there's no room for it.
fn index_for_new_hop(route: Route, number: HopNumber) -> Int {
  if is_full(route.hops.size) {
    fail error.conflict("a route can have at most {max_hops} hops")
  }

  index_of(number, route.hops.size + 1)
}

fn with_hop_inserted(route: Route, number: HopNumber, hop: Hop) -> Route {
  at = index_for_new_hop(route, number)
  hop_fields.check_share(hop, route.objective_s, others: route.hops)
  Route { ..route, hops: route.hops[..at] + [hop] + route.hops[at..] }
}

fn with_hop_replaced(route: Route, number: HopNumber, hop: Hop) -> Route {
  at = index_of(number, route.hops.size)
  hop_fields.check_share(hop, route.objective_s, others: route.hops[..at] + route.hops[at + 1..])
  edited = Hop { ..hop, name: name_input.to_save(hop.name, route.hops[at].name) }
  Route { ..route, hops: route.hops[..at] + [edited] + route.hops[at + 1..] }
}

fn with_hop_removed(route: Route, number: HopNumber) -> Route {
  at = index_of(number, route.hops.size)
  hops = Hops.of(route.hops[..at] + route.hops[at + 1..])
    else fail error.conflict("a route needs at least one hop, so delete the route instead")
  if not can_share(route.objective_s, hops) {
    fail error.conflict(
      "no hop would be left to take this one's share, so blank another hop's fixed share first"
    )
  }

  Route { ..route, hops }
}

// The revision that a link was drawn from. An address that's typed without one means the latest.
data Link is http.Query { revision: Int? }

// Fails with 409 if the route has changed since the link was drawn.
fn linked_route(request: Request, caller: SignedIn<Text>, id: Str, link: Link) -> SavedRoute {
  saved = catalog.find(request, caller, id)
  if link.revision is some(seen) and seen != saved.revision { fail catalog.stale_revision() }
  saved
}

fn insert_page(
  caller: SignedIn<Text>,
  request: Request,
  id: Str,
  number: HopNumber,
  link: Link,
) -> Response {
  insert_form(id, linked_route(request, caller, id, link), number, forms.open(hop_fields.all))
}

fn insert_form(id: Str, saved: SavedRoute, number: HopNumber, form: Form) -> Response {
  _ = index_for_new_hop(saved.route, number)
  form.page(
    "New hop {number} of {saved.route.name}",
    """
      <form method="post" action="/routes/{id}/hops/{number}/insert?revision={saved.revision}&form={form.id}">
      {hop_fields.inputs(form.entries)}
      <button>Add hop</button> <a href="/routes/{id}">Cancel</a>
      </form>
      """,
  )
}

fn insert(
  caller: SignedIn<Text>,
  request: Request,
  id: Str,
  number: HopNumber,
  seen: Seen,
  opened: Opened,
  typed: Later<Entries>,
  figures: Later<HopFields>,
) -> Response {
  form = forms.received(hop_fields.all, opened, typed.read())
  form.save_edit(
    request,
    caller,
    id,
    seen,
    change: route => with_hop_inserted(route, number, figures.read().hop()),
    redraw: (saved, refused) => insert_form(id, saved, number, refused),
  )
}

fn edit_page(
  caller: SignedIn<Text>,
  request: Request,
  id: Str,
  number: HopNumber,
  link: Link,
) -> Response {
  saved = linked_route(request, caller, id, link)
  hop = saved.route.hops[index_of(number, saved.route.hops.size)]
  edit_form(id, saved, number, forms.open(hop_fields.all, hop_fields.entries_for(hop)))
}

fn edit_form(id: Str, saved: SavedRoute, number: HopNumber, form: Form) -> Response {
  hop = saved.route.hops[index_of(number, saved.route.hops.size)]
  add_link: Html = if is_full(saved.route.hops.size) {
    ""
  } else {
    """
      <p><a href="/routes/{id}/hops/{number}/insert?revision={saved.revision}">Add a hop before this one</a></p>
      """
  }

  removal: Html = if saved.route.hops.size == 1 {
    ""
  } else {
    """
      <details><summary>Remove this hop</summary>
      <form method="post" action="/routes/{id}/hops/{number}/remove?revision={saved.revision}">
      <p>This can't be undone. <button>Remove “{hop.name}” and its figures</button></p>
      </form>
      </details>
      """
  }

  form.page(
    "Hop {number} of {saved.route.name}",
    """
      <form method="post" action="/routes/{id}/hops/{number}/edit?revision={saved.revision}&form={form.id}">
      {hop_fields.inputs(form.entries)}
      <button>Save</button> <a href="/routes/{id}">Cancel</a>
      </form>
      {add_link}
      {removal}
      """,
  )
}

fn update(
  caller: SignedIn<Text>,
  request: Request,
  id: Str,
  number: HopNumber,
  seen: Seen,
  opened: Opened,
  typed: Later<Entries>,
  figures: Later<HopFields>,
) -> Response {
  form = forms.received(hop_fields.all, opened, typed.read())
  form.save_edit(
    request,
    caller,
    id,
    seen,
    change: route => with_hop_replaced(route, number, figures.read().hop()),
    redraw: (saved, refused) => edit_form(id, saved, number, refused),
  )
}

fn remove(
  caller: SignedIn<Text>,
  request: Request,
  id: Str,
  number: HopNumber,
  seen: Seen,
) -> Response {
  database.write(request, caller, (state, tx) => {
    _ = catalog.revise(edit state, tx, id, seen.revision, route => with_hop_removed(route, number))
    http.redirect("/routes/{id}")
  })
}
