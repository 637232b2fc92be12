// The JSON API for an engineer's routes.
import json { Json }
import server/http { Created, Request, Response, SignedIn }
import server/private_rows { Private }
import server/verbs { Verbs }
import ./access
import ./route { Route }
import ./state { database, SavedRoute }

pub fn add_endpoints(edit router: http.Router<Text>) {
  // The body is a whole route, which may have hundreds of hops.
  router.with(http.Options { max_body: 1 << 20 }, group => {
    group.write("POST /api/routes", create)
  })
}

data RouteResponse is Json { id: Text, revision: Int, route: Route }

fn create(caller: SignedIn<Text>, request: Request, route: Route) -> Response {
  database.write(request, caller, (state, tx) => {
    id = tx.new_id()
    saved = SavedRoute { revision: 1, route }
    state.routes.insert(access.writer_for(tx).key(id), Private(tx.user_id, saved))
    Created(RouteResponse { id, revision: saved.revision, route }).respond()
  })
}
