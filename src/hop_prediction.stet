// Predicts a whole hop's outage from that of its parts.
import json { Json }
import ./prediction { Prediction }
import ./route { Frequency, Hop, Outage, Seconds }

// From this frequency up, a hop should have a figure for rain.
pub const rainy_ghz: Frequency = 10

// It's cached by its hop alone, so it holds nothing that depends on the route's objective. One
// that's read back from the cache is tested against the claims.
pub type HopPrediction {
  pub readonly hop: Hop,
  pub readonly go: Prediction,
  pub readonly return_direction: Prediction?,
}
  claim @go.beam == @hop.go_beam()
  claim @return_direction?.beam == @hop.return_beam()

pub HopPrediction is Json

pub fn predict(hop: Hop) -> HopPrediction {
  claim never panics
  claim result.hop == hop

  HopPrediction {
    hop,
    go: prediction.predict(hop.go_beam()),
    return_direction: hop.return_beam().map(beam => prediction.predict(beam)),
  }
}

// The return direction's outage, after any credit. A two-way objective charges a hop that has none
// its go direction's fade outage again, with no credit.
pub fn HopPrediction.return_outage(self, two_way: Bool) -> Outage? {
  if @return_direction is some(back) { return back.outage }
  if two_way { @hop.fade_outage_s } else { none }
}

// Rain earns no credit. It counts once, since it stops both directions together.
pub fn HopPrediction.outage(self, two_way: Bool) -> Seconds {
  rain: Seconds = @hop.rain_outage_s else 0
  go: Seconds = @go.outage
  back: Seconds = @return_outage(two_way) else 0
  rain + if two_way { go + back } else { max(go, back) }
}

// This is only a warning, and changes no verdict.
pub fn is_rain_missing(hop: Hop) -> Bool {
  is_return_rainy = hop.return_direction is some(back) and back.frequency_ghz >= rainy_ghz
  hop.rain_outage_s is none and (hop.frequency_ghz >= rainy_ghz or is_return_rainy)
}

// Wherever a HopPrediction came from, it's the one that `predict` gives for its hop.
pub proof fn is_as_predicted(found: HopPrediction) {
  claim found == predict(found.hop)

  prediction.is_as_predicted(found.go)
  if found.return_direction is some(back) { prediction.is_as_predicted(back) }
}
