// Proves that looking up, revising or removing a route tells an engineer nothing about anyone
// else's, even in a refusal. The lookup is `access.saved_route`, so a refusal that `catalog.find`
// or a handler added wouldn't be covered. Nothing calls this code.
import error
import server/saved_state { Tx }
import ./access
import ./catalog
import ./route { Route }
import ./state { SavedRoute, State }

// Every way to ask about one route. Add a case for each new one.
pub type Ask = find | revise(revision: Int, route: Route) | remove(revision: Int)

type Outcome = found(SavedRoute) | removed | refused(error.Error)

fn outcome_of(edit state: State, tx: Tx, id: Str, ask: Ask) -> Outcome {
  match ask {
    :find => Outcome.found(access.saved_route(state, access.writer_for(tx), id))
    :revise(revision, route) => :found(catalog.revise(edit state, tx, id, revision, _ => route))
    :remove(revision) => {
      catalog.remove(edit state, tx, id, revision)
      :removed
    }
  } catch refusal {
    :refused(refusal)
  }
}

// `one` and `other` may differ in any way, except in the rows of the engineer who asks.
pub fn hides_others_routes(
  edit one: State,
  edit other: State,
  tx: Tx,
  id: Str,
  ask: Ask,
) -> ProofOnly<Bool> fails nothing {
  proved require every own_id: Text {
    one.routes.row((tx.user_id, own_id)) == other.routes.row((tx.user_id, own_id))
  }

  claim result

  first = outcome_of(edit one, tx, id, ask)
  second = outcome_of(edit other, tx, id, ask)
  proof_only(identical(first, second))
}
