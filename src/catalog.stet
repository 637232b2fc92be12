// Finding and changing an engineer's saved routes.
import error
import json { Json }
import server/http { Request, SignedIn }
import server/private_rows { Private }
import server/saved_state { Tx }
import ./access
import ./route { Route }
import ./stamps { Stamp }
import ./state { database, SavedRoute, State }

pub data Summary is Json { id: Text, name: Text, hop_count: Int }

// Lists the caller's routes, oldest first. The quota keeps the list short enough for one response.
pub fn list(request: Request, caller: SignedIn<Text>) -> List<Summary> {
  database.read(request, state => summaries_for(state, access.viewer_for(caller)))
}

fn summaries_for(state: State, viewer: access.Viewer) -> List<Summary> {
  claim result.size == state.routes.count_in(:under(viewer.owner()))
  claim every summary in result {
    access.route_in(state, viewer, summary.id) is some(saved)
      and summary.name == saved.route.name
      and summary.hop_count == saved.route.hops.size
  }

  var summaries = List<Summary>()
  for row in state.routes.all().under(viewer.owner()) {
    saved = access.read_route(viewer, row.value()) else panic("a route's key names its owner")
    summaries.push(Summary {
      id: row.key().1,
      name: saved.route.name,
      hop_count: saved.route.hops.size,
    })
  }

  summaries
}

pub fn find(request: Request, caller: SignedIn<Text>, id: Str) -> SavedRoute {
  claim if succeeds {
    any access.saved_route(_, viewer, asked) returned saved {
      viewer.owner() == caller.id and asked == id and saved == result
    }
  }

  database.read(request, state => access.saved_route(state, access.viewer_for(caller), id))
}

// Saves a new route, and returns it with its id.
pub fn add(
  edit state: State,
  edit tx: Tx,
  route: Route,
  stamp: Stamp? = none,
) -> (Text, SavedRoute) {
  claim result.1.revision == 1 and result.1.route == route and result.1.stamp == stamp
  claim access.route_in(state, access.writer_for(tx), result.0) == result.1

  // It takes no other route's place.
  claim (old state).routes.row((tx.user_id, result.0)) is none
  claim state.routes.differs_only_at((old state).routes, (tx.user_id, result.0))

  id = tx.new_id()
  saved = SavedRoute { revision: 1, route, stamp }
  state.routes_to_edit().insert(access.writer_for(tx).key(id), Private(tx.user_id, saved))
  (id, saved)
}

// The revision that a request began from, such as the one that its form was drawn from.
pub data Seen is http.Query { revision: Int }

// The refusal of a request that began from an older revision of a route.
pub fn stale_revision() -> error.Error {
  error.conflict("the route has changed since you loaded it", code: "stale_revision")
}

// Replaces a route with what `change` makes of it. Fails with 409 unless it's still at `revision`,
// the one that the engineer was looking at.
pub fn revise(
  edit state: State,
  tx: Tx,
  id: Str,
  revision: Int,
  change: pure fn(Route) -> Route fails error.Error,
  stamp: Stamp? = none,
) -> SavedRoute {
  spec was = access.route_in(old state, access.writer_for(tx), id)

  // An edit of the latest revision is saved unless `change` refuses it, and no other edit is.
  claim succeeds
    == (was is some(seen) and seen.revision == revision and change(seen.route) succeeds)
  claim if succeeds and was is some(seen) {
    result.revision == revision + 1 and result.route == change(seen.route) and result.stamp == stamp
  }

  // What's returned is what's saved, and nothing else changes.
  claim if succeeds { access.route_in(state, access.writer_for(tx), id) == result }
  claim if succeeds {
    state.routes.differs_only_at((old state).routes, (tx.user_id, id))
  }

  claim if fails { identical(state, old state) }

  viewer = access.writer_for(tx)
  current = access.saved_route(state, viewer, id)
  if current.revision != revision { fail stale_revision() }

  saved = SavedRoute { revision: current.revision + 1, route: change(current.route), stamp }
  state.routes_to_edit().put(viewer.key(id), Private(tx.user_id, saved))
  saved
}

// Deletes a route. Fails with 409 unless it's still at `revision`.
pub fn remove(edit state: State, tx: Tx, id: Str, revision: Int) {
  spec was = access.route_in(old state, access.writer_for(tx), id)

  claim succeeds == (was is some(seen) and seen.revision == revision)
  claim if succeeds { state.routes.row((tx.user_id, id)) is none }
  claim if succeeds {
    state.routes.differs_only_at((old state).routes, (tx.user_id, id))
  }

  claim if fails { identical(state, old state) }

  viewer = access.writer_for(tx)
  if access.saved_route(state, viewer, id).revision != revision { fail stale_revision() }
  state.routes_to_edit().remove(viewer.key(id))
}
