// Predicts a whole hop's outage from that of its parts.
import json { Json }
import ./prediction { Prediction }
import ./route { Frequency, Hop, Seconds }

// From this frequency up, a hop should have a figure for rain.
pub const rainy_ghz: Frequency = 10

// One that's read back from the cache is tested against the claims.
pub type HopPrediction { pub readonly hop: Hop, pub readonly go: Prediction }
  claim @go.beam == @hop.go_beam()

pub HopPrediction is Json

pub fn predict(hop: Hop) -> HopPrediction {
  claim never panics
  claim result.hop == hop

  HopPrediction { hop, go: prediction.predict(hop.go_beam()) }
}

// Rain earns no credit.
pub fn HopPrediction.outage(self) -> Seconds { Seconds(@hop.rain_outage_s else 0) + @go.outage }

// This is only a warning, and changes no verdict.
pub fn is_rain_missing(hop: Hop) -> Bool {
  hop.rain_outage_s is none and hop.frequency_ghz >= rainy_ghz
}

// Wherever a HopPrediction came from, it's the one that `predict` gives for its hop.
pub proof fn is_as_predicted(found: HopPrediction) {
  claim found == predict(found.hop)

  prediction.is_as_predicted(found.go)
}
