// Hops, routes and forms for the other tests.
import random { Rng }
import ./hop_prediction
import ./reports { Report }
import ./route {
  Decibels, Diversity, FadeMargin, Gigahertz, Height, Hop, Kilometers, Length, Meters, Outage,
  ReturnDirection, Route, Seconds,
}
import ./state { SavedRoute }

// A 6 GHz hop with one antenna, 60 m up.
pub fn plain_hop(length_km: Length, fade_outage_s: Outage) -> Hop {
  Hop { name: "A to B", length_km, frequency_ghz: 6, antenna_height_m: 60, fade_outage_s }
}

pub fn one_hop_route() -> Route {
  Route { name: "Coast", objective_s: 30, hops: [plain_hop(40, 20)] }
}

// A 40 km hop with a second antenna, which may be from 7.50 to 22.35 m from the main one.
pub fn spaced_hop(second_height_m: Height, fade_margin_db: FadeMargin = 40) -> Hop {
  Hop {
    ..plain_hop(40, 90),
    diversity: Diversity { antenna_height_m: second_height_m, fade_margin_db },
  }
}

// The first hop passes by its credit, the second fails for lack of any, and the third passes.
pub fn mixed_route() -> Route {
  hops: List<Hop> = [
    Hop { ..spaced_hop(50, 30), name: "Alder to Birch" },
    Hop { ..spaced_hop(55, 30), name: "Birch to Cedar" },
    Hop { ..plain_hop(20, 4), name: "Cedar to Dogwood" },
  ]

  Route { name: "Ridge", objective_s: 30.001, hops }
}

// An 11.2 GHz hop whose second antenna earns the most credit that there is.
pub fn wet_hop(fade_outage_s: Outage, rain_outage_s: Outage?) -> Hop {
  Hop {
    name: "Elm to Fir",
    length_km: 21,
    frequency_ghz: 11.2,
    antenna_height_m: 40,
    fade_outage_s,
    diversity: Diversity { antenna_height_m: 33, fade_margin_db: 40 },
    rain_outage_s,
  }
}

// The hops' shares are 20 and 10. A has rain and both directions, and B has only its go direction.
pub fn ridge(go_second_m: Height = 50, return_second_m: Height = 47) -> Route {
  return_direction = ReturnDirection {
    frequency_ghz: 6.25,
    antenna_height_m: 55,
    fade_outage_s: 100,
    diversity: Diversity { antenna_height_m: return_second_m, fade_margin_db: 30 },
  }

  hops: List<Hop> = [
    Hop { ..spaced_hop(go_second_m, 30), name: "A", rain_outage_s: 2, return_direction },
    Hop { ..plain_hop(20, 4), name: "B", antenna_height_m: 45 },
  ]

  Route { name: "Ridge", objective_s: 30, hops }
}

// By length alone its shares are 62.5, 31.25 and 6.25, and C fails by its rain. The arguments are
// the hops' fixed shares.
pub fn spur(a: Outage? = none, b: Outage? = none, c: Outage? = none) -> Route {
  hops: List<Hop> = [
    Hop { ..plain_hop(40, 20), name: "A", fixed_share_s: a },
    Hop { ..plain_hop(20, 10), name: "B", antenna_height_m: 45, fixed_share_s: b },
    Hop {
      name: "C",
      length_km: 4,
      frequency_ghz: 18,
      antenna_height_m: 25,
      fade_outage_s: 1,
      rain_outage_s: 30,
      fixed_share_s: c,
    },
  ]

  Route { name: "Spur", objective_s: 100, hops }
}

// Parts of a form's body, as it's sent.
pub const route_form = "route_name=Coast&objective_s=30"

pub const hop_form =
  "hop_name=A+to+B&length_km=40&frequency_ghz=6&antenna_height_m=60&fade_outage_s=90"

pub const diversity_form = "second_antenna_height_m=50&fade_margin_db=30"

pub const optional_form = "{diversity_form}&rain_outage_s=2&return_frequency_ghz=6.25"
  + "&return_antenna_height_m=55&return_fade_outage_s=100"
  + "&return_second_antenna_height_m=47&return_fade_margin_db=30"

fn likely_direction(edit rng: Rng) -> ReturnDirection {
  main_centimeters = rng.between(3_000, 9_000)
  second = Diversity {
    antenna_height_m: Meters.units(main_centimeters + rng.between(-2_500, 2_500)),
    fade_margin_db: Decibels.units(rng.between(50, 500)),
  }

  ReturnDirection {
    frequency_ghz: Gigahertz.units(rng.between(4_000, 13_000)),
    antenna_height_m: Meters.units(main_centimeters),
    fade_outage_s: Seconds.units(rng.below(100_000)),
    diversity: if rng.chance(0.8) { second } else { none },
  }
}

// A hop such as an engineer might really enter. Unlike a generated `Hop`, it often earns credit.
pub fn likely_hop(edit rng: Rng) -> Hop {
  go = likely_direction(edit rng)
  Hop {
    name: "Hop {rng.below(1_000)}",
    length_km: Kilometers.units(rng.between(5_000, 80_000)),
    frequency_ghz: go.frequency_ghz,
    antenna_height_m: go.antenna_height_m,
    fade_outage_s: go.fade_outage_s,
    diversity: go.diversity,
    rain_outage_s: if rng.chance(0.5) { Seconds.units(rng.below(30_000)) } else { none },
    return_direction: if rng.chance(0.5) { likely_direction(edit rng) } else { none },
    fixed_share_s: if rng.chance(0.5) { Seconds.units(rng.below(45_000)) } else { none },
  }
}

// A route of likely hops, whose objective leaves some of them passing and some not, or else all.
pub fn likely_route(seed: u64) -> Route {
  var rng = random.new(seed), hops = List<Hop>()
  for _ in 0..rng.between(1, 12) { hops.push(likely_hop(edit rng)) }

  // Half of the routes have no fixed share, and a few have nothing else.
  fixed_chance = if rng.chance(0.5) { 0.0 } else { 0.5 }
  var objective_s: Seconds = 0
  for edit hop in hops {
    seconds = Seconds.units(rng.below(200_000))
    hop.fixed_share_s = if rng.chance(fixed_chance) { seconds } else { none }
    objective_s += seconds
  }

  Route { name: "Likely", objective_s, two_way: rng.chance(0.5), hops }
}

pub fn report_of(route: Route) -> Report {
  Report(
    "r1",
    SavedRoute { revision: 3, route },
    route.hops.map(hop => hop_prediction.predict(hop)),
  )
}
