// The forms with which an engineer adds, edits and removes a hop. A hop is known by its number in
// the route, from 1. That's safe because each form also sends the revision that it was drawn from.
import error
import server/http { Request, Response, SignedIn }
import server/verbs { Verbs }
import ./catalog
import ./forms { Seen }
import ./hop_fields { HopFields }
import ./layout
import ./route { Hop, Hops, max_hops, Route }

pub fn add_endpoints(edit router: http.Router<Text>) {
  router.read("GET /routes/:id/hops/:number/insert", insert_page)
  router.write("POST /routes/:id/hops/:number/insert", insert)
  router.read("GET /routes/:id/hops/:number/edit", edit_page)
  router.write("POST /routes/:id/hops/:number/edit", update)
  router.write("POST /routes/:id/hops/:number/remove", remove)
}

type HopNumber = Int where 1 <= it <= max_hops + 1

// Returns the index of hop `number`. Fails with 404 if it's beyond `last`.
fn index_of(number: HopNumber, last: Int) -> Int {
  if number > last { fail error.not_found("the route has no such hop") }
  number - 1
}

// The new hop takes this number, which may be one past the last.
fn with_hop_inserted(route: Route, number: HopNumber, hop: Hop) -> Route {
  at = index_of(number, route.hops.size + 1)
  hops = Hops.of(route.hops[..at] + [hop] + route.hops[at..])
    else fail error.conflict("a route can have at most {max_hops} hops")
  Route { ..route, hops }
}

fn with_hop_replaced(route: Route, number: HopNumber, hop: Hop) -> Route {
  at = index_of(number, route.hops.size)
  Route { ..route, hops: route.hops[..at] + [hop] + route.hops[at + 1..] }
}

fn with_hop_removed(route: Route, number: HopNumber) -> Route {
  at = index_of(number, route.hops.size)
  hops = Hops.of(route.hops[..at] + route.hops[at + 1..])
    else fail error.conflict("a route needs at least one hop, so delete the route instead")
  Route { ..route, hops }
}

fn insert_page(caller: SignedIn<Text>, request: Request, id: Str, number: HopNumber) -> Response {
  saved = catalog.find(request, caller, id)
  _ = index_of(number, saved.route.hops.size + 1)
  layout.signed_in(
    "New hop {number} of {saved.route.name}",
    """
      <form method="post" action="/routes/{id}/hops/{number}/insert?revision={saved.revision}">
      {hop_fields.inputs(none)}
      <button>Add hop</button> <a href="/routes/{id}">Cancel</a>
      </form>
      """,
  )
}

fn insert(
  caller: SignedIn<Text>,
  request: Request,
  id: Str,
  number: HopNumber,
  seen: Seen,
  form: HopFields,
) -> Response {
  forms.revise(request, caller, id, seen, route => with_hop_inserted(route, number, form.hop()))
}

fn edit_page(caller: SignedIn<Text>, request: Request, id: Str, number: HopNumber) -> Response {
  saved = catalog.find(request, caller, id)
  hop = saved.route.hops[index_of(number, saved.route.hops.size)]
  layout.signed_in(
    "Hop {number} of {saved.route.name}",
    """
      <form method="post" action="/routes/{id}/hops/{number}/edit?revision={saved.revision}">
      {hop_fields.inputs(hop)}
      <button>Save</button> <a href="/routes/{id}">Cancel</a>
      </form>
      <p><a href="/routes/{id}/hops/{number}/insert">Add a hop before this one</a></p>
      <form method="post" action="/routes/{id}/hops/{number}/remove?revision={saved.revision}">
      <button>Remove this hop</button>
      </form>
      """,
  )
}

fn update(
  caller: SignedIn<Text>,
  request: Request,
  id: Str,
  number: HopNumber,
  seen: Seen,
  form: HopFields,
) -> Response {
  forms.revise(request, caller, id, seen, route => with_hop_replaced(route, number, form.hop()))
}

fn remove(
  caller: SignedIn<Text>,
  request: Request,
  id: Str,
  number: HopNumber,
  seen: Seen,
) -> Response {
  forms.revise(request, caller, id, seen, route => with_hop_removed(route, number))
}
