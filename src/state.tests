// These tests break each rule in `State.rules` on purpose. The handlers never do, so nothing else
// would notice if a rule were weakened or removed.
import ./samples

// Returns whether the rules let `user_id` make this edit, starting from a State in which Ann has
// one route.
fn is_allowed(user_id: Str, make_edit: fn(edit State)) -> Bool {
  var before = State {}
  add_route(edit before, "ann", 0)
  var after = copy before, tx = saved_state.fake_tx(user_id, Moment.epoch())
  make_edit(edit after)
  saved_state.run_rules(before, after, edit tx)
  tx.broken_rule is none  // It's an Error, whose text() is the rule's message, or else its name.
}

fn add_route(edit state: State, owner: Str, number: Int) {
  state.routes.put((owner, "{number}"), Private(owner, SavedRoute {
    revision: 1,
    route: samples.one_hop_route(),
  }))
}

test "an engineer can change only their own routes" {
  expect is_allowed("ann", state => state.routes.remove(("ann", "0")))
  expect not is_allowed("bo", state => state.routes.remove(("ann", "0")))
  expect not is_allowed("bo", state => add_route(edit state, "ann", 1))
}

test "a route belongs to the engineer who entered it" {
  route = Private("ann", SavedRoute { revision: 1, route: samples.one_hop_route() })
  expect not is_allowed("bo", state => state.routes.insert(("bo", "1"), route))
}

test "an engineer has at most 1,000 routes" {
  expect is_allowed("ann", state => for i in 1..1_000 { add_route(edit state, "ann", i) })
  expect not is_allowed("ann", state => for i in 1..1_001 { add_route(edit state, "ann", i) })
}

test "a removed member's routes are deleted, and nobody else's are" {
  var state = State {}, tx = saved_state.fake_tx("ann", Moment.epoch())
  for owner in ["ann", "bo"] { add_route(edit state, owner, 0) }
  state.remove_member(edit tx, "ann")
  expect state.routes.size() == 1 and state.routes.has(("bo", "0"))
}
