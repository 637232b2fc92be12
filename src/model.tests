// How a hop's parts add up, written plainly from README.md, for other tests to compare with. Don't
// share code with hop_prediction.stet, which this checks.
import ./prediction { Prediction }
import ./route { Beam, Hop, Seconds }

pub data Expected {
  go: Prediction,
  back: Prediction?,
  return_outage: Seconds?,
  rain_missing: Bool,
  outage: Seconds,
}

pub fn expected_for(hop: Hop, two_way: Bool) -> Expected {
  go = prediction.predict(Beam {
    length_km: hop.length_km,
    frequency_ghz: hop.frequency_ghz,
    antenna_height_m: hop.antenna_height_m,
    fade_outage_s: hop.fade_outage_s,
    diversity: hop.diversity,
  })

  var outage: Seconds = go.outage, rain_missing = go.beam.frequency_ghz > 9.999
  var back: Prediction? = none, return_outage: Seconds? = none
  if hop.return_direction is some(entered) {
    predicted = prediction.predict(Beam {
      length_km: hop.length_km,
      frequency_ghz: entered.frequency_ghz,
      antenna_height_m: entered.antenna_height_m,
      fade_outage_s: entered.fade_outage_s,
      diversity: entered.diversity,
    })

    back = predicted
    return_outage = predicted.outage
    if two_way {
      outage += predicted.outage
    } else if predicted.outage > outage {
      outage = predicted.outage
    }

    if entered.frequency_ghz > 9.999 { rain_missing = true }
  } else if two_way {
    return_outage = hop.fade_outage_s
    outage += hop.fade_outage_s
  }

  if hop.rain_outage_s is some(rain) {
    outage += rain
    rain_missing = false
  }

  Expected { go, back, return_outage, rain_missing, outage }
}
