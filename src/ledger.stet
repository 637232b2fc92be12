// A route's ledger: each hop's share of the objective beside its predicted outage, and the
// verdicts.
import ./hop_prediction { HopPrediction, is_rain_missing }
import ./route { Hop, Kilometers, max_hops, Outage, Seconds, share_bases }
import ./shares

pub type Line {
  pub readonly prediction: HopPrediction,
  pub readonly return_outage: Outage?,  // entered or assumed
  pub readonly outage: Seconds,         // of the whole hop
  pub readonly share: Outage,
  pub readonly passes: Bool,
}
  claim @passes == (@outage <= @share)
  claim if @prediction.hop.fixed_share_s is some(fixed) { @share == fixed }

pub type Ledger {
  pub readonly objective: Outage,
  pub readonly two_way: Bool,
  pub readonly lines: List<Line>,
  pub readonly passes: Bool,
}
  claim @lines.sum(line => line.share.units) == @objective.units
  claim every line in @lines { line.outage == line.prediction.outage(@two_way) }
  claim every line in @lines {
    line.return_outage == line.prediction.return_outage(@two_way)
  }
  claim @passes == every line in @lines { line.passes }

  // A route that passes meets its objective from end to end.
  claim if @passes { @lines.sum(line => line.outage.units) <= @objective.units }

// Whether `predictions` are those of `hops`, in order.
spec fn are_for(predictions: [HopPrediction], hops: [Hop]) -> Bool {
  predictions.size == hops.size and every at, found in predictions { found.hop == hops[at] }
}

pub fn Ledger.new(
  objective: Outage,
  two_way: Bool,
  hops: [Hop],
  predictions: [HopPrediction],
) -> Ledger {
  proved require are_for(predictions, hops)
  require 1 <= predictions.size <= max_hops
  require shares.can_allot(objective.units, share_bases(hops))
  claim result.objective == objective and result.two_way == two_way
  claim result.lines.size == predictions.size
  claim every at, line in result.lines { line.prediction == predictions[at] }
  claim every at, line in result.lines {
    line.share.units == shares.allot(objective.units, share_bases(hops))[at]
  }

  allotted = shares.allot(objective.units, share_bases(hops))
  var lines = List<Line>()
  for at, prediction in predictions {
    (outage, share) = (prediction.outage(two_way), Seconds.units(allotted[at]))
    return_outage = prediction.return_outage(two_way)
    lines.push(Line { prediction, return_outage, outage, share, passes: outage <= share })
  }

  Ledger { objective, two_way, lines, passes: lines.all(line => line.passes) }
}

// A hop that passes with a two-way objective also passes when it's for each direction.
pub proof fn two_way_is_stricter(
  objective: Outage,
  hops: [Hop],
  predictions: [HopPrediction],
  at: Int,
) {
  require are_for(predictions, hops), 0 <= at < predictions.size <= max_hops
  require shares.can_allot(objective.units, share_bases(hops))
  claim if Ledger(objective, true, hops, predictions).lines[at].passes {
    Ledger(objective, false, hops, predictions).lines[at].passes
  }
}

// With no rain, no return direction and no two-way objective, only the go direction counts.
pub proof fn plain_hop_is_judged_by_go(
  objective: Outage,
  hops: [Hop],
  predictions: [HopPrediction],
  at: Int,
) {
  require are_for(predictions, hops), 0 <= at < predictions.size <= max_hops
  require shares.can_allot(objective.units, share_bases(hops))
  require predictions[at].hop.rain_outage_s is none and predictions[at].hop.return_direction is none

  spec line = Ledger(objective, false, hops, predictions).lines[at]

  claim line.outage == predictions[at].go.outage
  claim line.passes == (predictions[at].go.outage <= line.share)
}

// How much more outage the hop could have and still pass. It's negative if the hop fails.
pub fn Line.spare(self) -> Seconds { @share - @outage }

pub type Fault = over_share | largest

// Why one of the hop's parts, whose outage this is, makes the hop fail. A hop that fails with no
// part over its share fails by their sum, and then its largest part stands for that.
pub fn Line.fault_in(self, part: Outage) -> Fault? {
  if @passes { return none }
  if part > @share { return :over_share }
  others = [@prediction.hop.rain_outage_s else 0, @prediction.go.outage, @return_outage else 0]
  if others.all(other => other <= part) { :largest } else { none }
}

// The route's predicted outage, after any credit.
pub fn Ledger.outage(self) -> Seconds { @lines.sum(line => line.outage) }

// The route's verdict carries a warning unless this is 0.
pub fn Ledger.hops_missing_rain(self) -> Int {
  claim (result > 0) == any line in @lines { is_rain_missing(line.prediction.hop) }

  @lines.count(line => is_rain_missing(line.prediction.hop))
}

pub fn Ledger.length(self) -> Kilometers {
  @lines.sum(line => Kilometers(line.prediction.hop.length_km))
}
