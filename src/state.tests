// These tests break each rule in `State.rules` on purpose. The handlers never do, so nothing else
// would notice if a rule were weakened or removed.
import ./samples

// Returns why the rules don't let `user_id` make this edit, or none if they do. It starts from a
// State in which Ann has one route, at revision 5.
fn refusal(user_id: Str, make_edit: fn(edit State)) -> Text? {
  var before = State {}
  put_route(edit before, "ann", 0, revision: 5)
  var after = copy before, tx = saved_state.fake_tx(user_id, Moment.epoch())
  make_edit(edit after)
  saved_state.run_rules(before, after, edit tx)
  tx.broken_rule.map(rule => "{rule}")  // This is the rule's message, or else its name.
}

fn put_route(
  edit state: State,
  owner: Str,
  number: Int,
  revision: Int = 1,
  route: Route = samples.one_hop_route(),
) {
  state.routes.put((owner, "{number}"), Private(owner, SavedRoute { revision, route }))
}

test "an engineer can change only their own routes" {
  rule = "an engineer can change only their own routes"
  expect refusal("ann", state => state.routes.remove(("ann", "0"))) is none
  expect refusal("bo", state => state.routes.remove(("ann", "0"))) == rule
  expect refusal("bo", state => put_route(edit state, "ann", 1)) == rule
}

test "a route belongs to the engineer who entered it" {
  route = Private("ann", SavedRoute { revision: 1, route: samples.one_hop_route() })
  expect refusal("bo", state => state.routes.insert(("bo", "1"), route))
    == "a route belongs to the engineer who entered it"
}

const revision_rule = "a revision starts at 1, and each edit adds one"

test "a new route is at revision 1" {
  expect refusal("ann", state => put_route(edit state, "ann", 1, revision: 1)) is none
  wrong = each(-1, 0, 2, 6)
  expect refusal("ann", state => put_route(edit state, "ann", 1, wrong)) == revision_rule
}

test "a changed route's revision goes up by exactly one" {
  changed = samples.mixed_route()
  expect refusal("ann", state => put_route(edit state, "ann", 0, 6, changed)) is none
  wrong = each(1, 4, 5, 7)
  expect refusal("ann", state => put_route(edit state, "ann", 0, wrong, changed)) == revision_rule
}

test "a route that's saved as it was can't go back to an old revision" {
  expect refusal("ann", state => put_route(edit state, "ann", 0, revision: 6)) is none
  expect refusal("ann", state => put_route(edit state, "ann", 0, revision: 4)) == revision_rule
}

test "an engineer has at most 1,000 routes" {
  expect refusal("ann", state => for i in 1..1_000 { put_route(edit state, "ann", i) }) is none
  expect refusal("ann", state => for i in 1..1_001 { put_route(edit state, "ann", i) })
    == "You have too many routes."
}

test "a removed member's routes are deleted, and nobody else's are" {
  var state = State {}, tx = saved_state.fake_tx("ann", Moment.epoch())
  for owner in ["ann", "bo"] { put_route(edit state, owner, 0) }
  state.remove_member(edit tx, "ann")
  expect state.routes.size() == 1 and state.routes.has(("bo", "0"))
}
