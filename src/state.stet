// The stored data, and the rules that it follows. Rows are kept in memory, and each change is
// synced to a log on disk before its response is sent.
import server/private_rows { Private }
import server/saved_state { Tx }
import server/store
import ./access
import ./route { Route }
import ./stamps { Stamp }

const max_routes = 1_000

// The revision starts at 1, and goes up by one with each edit. The stamp is that of the form whose
// entries made this revision, if one did.
pub data SavedRoute { revision: Int, route: Route, stamp: Stamp? = none }

pub data RouteIndexes { owner_and_stamp: store.Index<(Text, Stamp)> }

pub RouteIndexes is store.Indexes<(Text, Text), Private<SavedRoute>> {
  fn add_keys(edit self, key: (Text, Text), stored: Private<SavedRoute>) {
    stamp = stored.read_for_index(@owner_and_stamp).stamp else return
    @owner_and_stamp.add_unique((key.0, stamp))
  }
}

// A route's key is its owner and its id. Only access.stet can look inside a `Private` row.
pub type Routes = store.Table<(Text, Text), Private<SavedRoute>, store.InMemory, RouteIndexes>

pub type State { pub readonly routes: Routes = store.Table() }

pub State is store.Tables

// package.stet lets only catalog.stet call this.
pub inline fn State.routes_to_edit(self) -> edit Routes { @routes }

pub const database = saved_state.Database<State>.new()

// Deletes a removed member's routes. The library calls it as that member.
pub fn State.remove_member(edit self, edit tx: Tx, _member_id: Str) {
  State { routes: _ } = self  // A new table won't compile until it's listed here.
  _ = @routes.remove_range(:under(tx.user_id))
}

pub State is saved_state.Stored {
  keeps_members = true

  // This runs after every change. If a rule is broken, nothing is saved.
  fn rules(before: State, after: State, edit tx: Tx) {
    State { routes } = after  // A new table won't compile until it's listed here.

    only_own_routes = routes.all_changes(before.routes, ((owner, _), _, _) => owner == tx.user_id)
    kept_only_own_routes =
      tx.keeps_rule("an engineer can change only their own routes", only_own_routes)
    proved require kept_only_own_routes

    // A route's owner decides who can read it.
    true_owner = routes.all_new_values(before.routes, row => row.owner, id => id == tx.user_id)
    kept_true_owner = tx.keeps_rule("a route belongs to the engineer who entered it", true_owner)
    proved require kept_true_owner

    // The licensing file names a ledger by its revision, so no two versions of a route share one.
    writer = access.writer_for(tx)
    in_order = routes.all_changes(before.routes, (_, old_row, new_row) => {
      stored = new_row else return true
      saved = access.read_route(writer, stored) else return false
      earlier = old_row else return saved.revision == 1
      was = access.read_route(writer, earlier) else return false
      saved.revision - 1 == was.revision
    })

    kept_in_order = tx.keeps_rule("a revision starts at 1, and each edit adds one", in_order)
    proved require kept_in_order

    // A request may break this rule. It has a message, so that gets 409 and not 500.
    count = routes.count_under(tx.user_id)
    within_limit = count <= max_routes or count <= before.routes.count_under(tx.user_id)
    tx.guard_rule(
      "an engineer has at most 1,000 routes",
      within_limit,
      message: "You have too many routes.",
    )
  }
}
