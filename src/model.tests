// How a hop's parts add up, written plainly from README.md, for other tests to compare with. Don't
// share code with hop_prediction.stet, which this checks.
import ./prediction { Prediction }
import ./route { Beam, Hop, Route, Seconds }

pub data Expected {
  go: Prediction,
  back: Prediction?,
  return_outage: Seconds?,
  rain_missing: Bool,
  outage: Seconds,
}

pub fn expected_for(hop: Hop, two_way: Bool) -> Expected {
  go = prediction.predict(Beam {
    length_km: hop.length_km,
    frequency_ghz: hop.frequency_ghz,
    antenna_height_m: hop.antenna_height_m,
    fade_outage_s: hop.fade_outage_s,
    diversity: hop.diversity,
  })

  var outage: Seconds = go.outage, rain_missing = go.beam.frequency_ghz > 9.999
  var back: Prediction? = none, return_outage: Seconds? = none
  if hop.return_direction is some(entered) {
    predicted = prediction.predict(Beam {
      length_km: hop.length_km,
      frequency_ghz: entered.frequency_ghz,
      antenna_height_m: entered.antenna_height_m,
      fade_outage_s: entered.fade_outage_s,
      diversity: entered.diversity,
    })

    back = predicted
    return_outage = predicted.outage
    if two_way {
      outage += predicted.outage
    } else if predicted.outage > outage {
      outage = predicted.outage
    }

    if entered.frequency_ghz > 9.999 { rain_missing = true }
  } else if two_way {
    return_outage = hop.fade_outage_s
    outage += hop.fade_outage_s
  }

  if hop.rain_outage_s is some(rain) {
    outage += rain
    rain_missing = false
  }

  Expected { go, back, return_outage, rain_missing, outage }
}

pub fn hops_missing_rain(route: Route) -> Int {
  route.hops.count(hop => expected_for(hop, route.two_way).rain_missing)
}

// Each hop's share, as README.md gives it. Don't share code with shares.stet either.
pub fn expected_shares(route: Route) -> List<Seconds> {
  var left = route.objective_s.units, meters = 0, waiting = List<Int>()
  for at, hop in route.hops {
    if hop.fixed_share_s is some(fixed) {
      left -= fixed.units
    } else {
      meters += hop.length_km.units
      waiting.push(at)
    }
  }

  var millis = List<Int>()
  for hop in route.hops {
    millis.push(hop.fixed_share_s?.units else (left * hop.length_km.units / meters))
  }

  while millis.sum() < route.objective_s.units {
    var longest = waiting[0]
    for at in waiting {
      if route.hops[at].length_km > route.hops[longest].length_km { longest = at }
    }

    millis[longest] += 1
    waiting.retain(at => at != longest)
  }

  millis.map(share => Seconds.units(share))
}
