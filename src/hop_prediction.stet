// Predicts a whole hop's outage from that of its parts.
import json { Json }
import ./prediction { Prediction }
import ./route { Diversity, Frequency, Hop, Outage, ReturnDirection, Seconds }

// From this frequency up, a hop should have a figure for rain.
pub const rainy_ghz: Frequency = 10

// It's cached by its hop alone, so it holds nothing that depends on the route's objective. One
// that's read back from the cache is tested against the claims.
pub type HopPrediction {
  pub readonly hop: Hop,
  pub readonly go: Prediction,
  pub readonly return_direction: Prediction?,
}
  claim @go.beam == @hop.go_beam()
  claim @return_direction?.beam == @hop.return_beam()

pub HopPrediction is Json

pub fn predict(hop: Hop) -> HopPrediction {
  claim never panics
  claim result.hop == hop

  // Each direction is predicted from its own figures and the hop's length.
  claim result.go.beam.length_km == hop.length_km
    and result.go.beam.frequency_ghz == hop.frequency_ghz
    and result.go.beam.antenna_height_m == hop.antenna_height_m
    and result.go.beam.fade_outage_s == hop.fade_outage_s
    and result.go.beam.diversity == hop.diversity
  claim (result.return_direction is none) == (hop.return_direction is none)
  claim if result.return_direction is some(back) and hop.return_direction is some(entered) {
    back.beam.length_km == hop.length_km
      and back.beam.frequency_ghz == entered.frequency_ghz
      and back.beam.antenna_height_m == entered.antenna_height_m
      and back.beam.fade_outage_s == entered.fade_outage_s
      and back.beam.diversity == entered.diversity
  }

  HopPrediction {
    hop,
    go: prediction.predict(hop.go_beam()),
    return_direction: hop.return_beam().map(beam => prediction.predict(beam)),
  }
}

// The return direction's outage, after any credit. A two-way objective charges a hop that has none
// its go direction's fade outage again, with no credit.
pub fn HopPrediction.return_outage(self, two_way: Bool) -> Outage? {
  if @return_direction is some(back) { return back.outage }
  if two_way { @hop.fade_outage_s } else { none }
}

spec fn rain_ms(hop: Hop) -> Int { hop.rain_outage_s?.units else 0 }

// Rain earns no credit. It counts once, since it stops both directions together.
pub fn HopPrediction.outage(self, two_way: Bool) -> Seconds {
  claim result.units
    == rain_ms(@hop) + match (two_way, @return_direction) {
      (false, none) => @go.outage.units
      (false, some(entered)) => max(@go.outage.units, entered.outage.units)
      (true, none) => @go.outage.units + @hop.fade_outage_s.units
      (true, some(entered)) => @go.outage.units + entered.outage.units
    }

  rain: Seconds = @hop.rain_outage_s else 0
  go: Seconds = @go.outage
  back: Seconds = @return_outage(two_way) else 0
  rain + if two_way { go + back } else { max(go, back) }
}

// This is only a warning, and changes no verdict.
pub fn is_rain_missing(hop: Hop) -> Bool {
  is_return_rainy = hop.return_direction is some(back) and back.frequency_ghz >= rainy_ghz
  hop.rain_outage_s is none and (hop.frequency_ghz >= rainy_ghz or is_return_rainy)
}

// The go direction's second antenna takes no more off the hop than it takes off that direction. The
// rain and the return, even one that's assumed, are still charged in full.
pub proof fn go_antenna_helps_only_go(hop: Hop, second: Diversity, two_way: Bool) {
  spec alone = predict(Hop { ..hop, diversity: none })
  spec helped = predict(Hop { ..hop, diversity: second })

  claim helped.return_outage(two_way) == alone.return_outage(two_way)
  claim helped.outage(two_way).units >= rain_ms(hop) + (alone.return_outage(two_way)?.units else 0)
  claim 0
    <= alone.outage(two_way).units - helped.outage(two_way).units
    <= hop.fade_outage_s.units - helped.go.outage.units
}

// The same goes for the return direction's.
pub proof fn return_antenna_helps_only_return(
  hop: Hop,
  back: ReturnDirection,
  second: Diversity,
  two_way: Bool,
) {
  spec alone = predict(Hop { ..hop, return_direction: ReturnDirection { ..back, diversity: none } })
  spec helped =
    predict(Hop { ..hop, return_direction: ReturnDirection { ..back, diversity: second } })

  claim helped.go == alone.go
  claim helped.outage(two_way).units >= rain_ms(hop) + alone.go.outage.units
  claim helped.return_outage(two_way) is some(credited)
    and 0
      <= alone.outage(two_way).units - helped.outage(two_way).units
      <= back.fade_outage_s.units - credited.units
}

// Wherever a HopPrediction came from, it's the one that `predict` gives for its hop.
pub proof fn is_as_predicted(found: HopPrediction) {
  claim found == predict(found.hop)

  prediction.is_as_predicted(found.go)
  if found.return_direction is some(back) { prediction.is_as_predicted(back) }
}
