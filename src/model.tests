// How a hop's parts add up, written plainly from README.md, for other tests to compare with. Don't
// share code with hop_prediction.stet, which this checks.
import ./prediction { Prediction }
import ./route { Beam, Hop, Seconds }

pub data Expected { go: Prediction, rain_missing: Bool, outage: Seconds }

pub fn expected_for(hop: Hop) -> Expected {
  go = prediction.predict(Beam {
    length_km: hop.length_km,
    frequency_ghz: hop.frequency_ghz,
    antenna_height_m: hop.antenna_height_m,
    fade_outage_s: hop.fade_outage_s,
    diversity: hop.diversity,
  })

  var outage: Seconds = go.outage, rain_missing = go.beam.frequency_ghz > 9.999
  if hop.rain_outage_s is some(rain) {
    outage += rain
    rain_missing = false
  }

  Expected { go, rain_missing, outage }
}
