// Who may do what. Handlers look inside rows only through these functions, and don't test the
// caller themselves.
//
// An engineer may do anything with their own routes, and nothing with anyone else's.

import error
import server/http
import server/private_rows { Private, Reader }
import server/saved_state { Tx }
import ./state { SavedRoute, State }

// Who is asking. The field is private, so that handlers can't test a role or read a row themselves.
pub check Viewer { reader: Reader }

pub fn viewer_for(caller: http.SignedIn<Text>) -> Viewer {
  claim result.reader.owner == caller.id

  Viewer { reader: private_rows.read_as(caller.id) }
}

// Who a change is for, which a handler can't set. Use this inside a change, so that a proof of the
// rules knows it too.
pub fn writer_for(tx: Tx) -> Viewer {
  claim result.reader.owner == tx.user_id

  Viewer { reader: private_rows.read_as(tx.user_id) }
}

// The engineer whose rows the viewer works with.
pub fn Viewer.owner(self) -> Str { @reader.owner }

// The key of one of those rows.
pub fn Viewer.key(self, id: Str) -> (Text, Text) { (@owner(), id) }

// Returns none if the viewer may not see this route.
pub fn read_route(viewer: Viewer, stored: Private<SavedRoute>) -> SavedRoute? {
  claim (result is not none) == (stored.owner == viewer.reader.owner)

  stored.read(viewer.reader)
}

// The viewer's route that has this id, if they have one.
pub spec fn route_in(state: State, viewer: Viewer, id: Str) -> SavedRoute? {
  read_route(viewer, try state.routes.row(viewer.key(id)))
}

// Someone else's route gets 404, as if it didn't exist.
pub fn saved_route(state: State, viewer: Viewer, id: Str) -> SavedRoute {
  claim succeeds == (route_in(state, viewer, id) is not none)
  claim if succeeds { route_in(state, viewer, id) == result }

  stored = error.found(state.routes.get(viewer.key(id)))
  error.found(read_route(viewer, stored))
}
