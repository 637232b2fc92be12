// A route's ledger: each hop's share of the objective beside its predicted outage, and the
// verdicts.
import ./prediction { Prediction }
import ./route { Kilometers, max_hops, Outage, Seconds }
import ./shares

pub type Line {
  pub readonly prediction: Prediction,
  pub readonly share: Outage,
  pub readonly passes: Bool,
}
  claim @passes == (@prediction.outage <= @share)

pub type Ledger {
  pub readonly objective: Outage,
  pub readonly lines: List<Line>,
  pub readonly passes: Bool,
}
  claim @lines.sum(line => line.share.units) == @objective.units
  claim @passes == every line in @lines { line.passes }

  // A route that passes meets its objective from end to end.
  claim if @passes {
    @lines.sum(line => line.prediction.outage.units) <= @objective.units
  }

// `predictions` are those of the route's hops, in order.
pub fn Ledger.new(objective: Outage, predictions: [Prediction]) -> Ledger {
  require 1 <= predictions.size <= max_hops
  claim result.objective == objective and result.lines.size == predictions.size
  claim every at, line in result.lines { line.prediction == predictions[at] }
  claim every at, line in result.lines {
    line.share.units == shares.apportion(objective.units, lengths_of(predictions))[at]
  }

  allotted = shares.apportion(objective.units, lengths_of(predictions))
  var lines = List<Line>()
  for at, prediction in predictions {
    share = Seconds.units(allotted[at])
    lines.push(Line { prediction, share, passes: prediction.outage <= share })
  }

  Ledger { objective, lines, passes: lines.all(line => line.passes) }
}

pub fn lengths_of(predictions: [Prediction]) -> List<shares.Weight> {
  claim result.size == predictions.size
  claim every at, meters in result { meters == predictions[at].hop.length_km.units }

  predictions.map(prediction => shares.Weight(prediction.hop.length_km.units))
}

// How much more outage the hop could have and still pass. It's negative if the hop fails.
pub fn Line.spare(self) -> Seconds { @share - @prediction.outage }

// The route's predicted outage, after any credit.
pub fn Ledger.outage(self) -> Seconds { @lines.sum(line => Seconds(line.prediction.outage)) }

pub fn Ledger.length(self) -> Kilometers {
  @lines.sum(line => Kilometers(line.prediction.hop.length_km))
}
