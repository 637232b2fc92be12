import ./samples

fn initials(route: Route) -> Text { route.hops.map(hop => Text(hop.name[..1])).join("") }

fn new_hop() -> Hop { Hop { ..samples.plain_hop(10, 1), name: "X" } }

test "a hop can be added at the start, in the middle or at the end" {
  route = samples.mixed_route()
  expect initials(with_hop_inserted(route, 1, new_hop())) == "XABC"
  expect initials(with_hop_inserted(route, 3, new_hop())) == "ABXC"
  expect initials(with_hop_inserted(route, 4, new_hop())) == "ABCX"
  expect with_hop_inserted(route, 5, new_hop()) fails error.Error { status: 404, .. }
}

test "replacing or removing a hop leaves the others alone" {
  route = samples.mixed_route()
  expect initials(with_hop_replaced(route, 3, new_hop())) == "ABX"
  expect initials(with_hop_removed(route, 2)) == "AC"
  expect with_hop_replaced(route, 4, new_hop()) fails error.Error { status: 404, .. }
  expect with_hop_removed(route, 4) fails error.Error { status: 404, .. }
}

test "a route keeps from 1 to 500 hops" {
  expect with_hop_removed(samples.one_hop_route(), 1) fails error.Error { status: 409, .. }

  nearly_full = Route { ..samples.one_hop_route(), hops: List.filled(499, new_hop()) }
  full = with_hop_inserted(nearly_full, 500, new_hop())
  expect with_hop_inserted(full, 501, new_hop()) fails error.Error { status: 409, .. }
}
