// Predicts a whole hop's outage from that of its parts.
import json { Json }
import ./prediction { Prediction }
import ./route { Hop, Seconds }

// One that's read back from the cache is tested against the claims.
pub type HopPrediction { pub readonly hop: Hop, pub readonly go: Prediction }
  claim @go.beam == @hop.go_beam()

pub HopPrediction is Json

pub fn predict(hop: Hop) -> HopPrediction {
  claim never panics
  claim result.hop == hop

  HopPrediction { hop, go: prediction.predict(hop.go_beam()) }
}

pub fn HopPrediction.outage(self) -> Seconds { @go.outage }

// Wherever a HopPrediction came from, it's the one that `predict` gives for its hop.
pub proof fn is_as_predicted(found: HopPrediction) {
  claim found == predict(found.hop)

  prediction.is_as_predicted(found.go)
}
