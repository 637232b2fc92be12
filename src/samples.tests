// Hops and routes for the other tests.
import ./ledger { Ledger }
import ./prediction
import ./reports { Report }
import ./route { Diversity, FadeMargin, Height, Hop, Length, Outage, Route }

// A 6 GHz hop with one antenna, 60 m up.
pub fn plain_hop(length_km: Length, fade_outage_s: Outage) -> Hop {
  Hop { name: "A to B", length_km, frequency_ghz: 6, antenna_height_m: 60, fade_outage_s }
}

pub fn one_hop_route() -> Route {
  Route { name: "Coast", objective_s: 30, hops: [plain_hop(40, 20)] }
}

// A 40 km hop with a second antenna, which may be from 7.50 to 22.35 m from the main one.
pub fn spaced_hop(second_height_m: Height, fade_margin_db: FadeMargin = 40) -> Hop {
  Hop {
    ..plain_hop(40, 90),
    diversity: Diversity { antenna_height_m: second_height_m, fade_margin_db },
  }
}

// The first hop passes by its credit, the second fails for lack of any, and the third passes.
pub fn mixed_route() -> Route {
  hops: List<Hop> = [
    Hop { ..spaced_hop(50, 30), name: "Alder to Birch" },
    Hop { ..spaced_hop(55, 30), name: "Birch to Cedar" },
    Hop { ..plain_hop(20, 4), name: "Cedar to Dogwood" },
  ]

  Route { name: "Ridge", objective_s: 30.001, hops }
}

pub fn report_of(route: Route) -> Report {
  ledger = Ledger(route.objective_s, route.hops.map(hop => prediction.predict(hop)))
  Report { id: "r1", name: route.name, revision: 3, ledger }
}
