// A route and its hops, as an engineer enters them. Each number's range is checked as it's read.
import json { Json }
import ./shares { Basis }

pub const max_hops = 500

pub type Name = Text where 1 <= it.size <= 120 and not it.is_blank(), "must have 1 to 120 bytes"

// Seconds of outage in a year, to the millisecond.
pub type Seconds = Decimal(3)
pub type Outage = Seconds where 0 <= it <= 31_536_000

pub type Kilometers = Decimal(3)
pub type Length = Kilometers where 0.001 <= it <= 1_000

pub type Gigahertz = Decimal(3)
pub type Frequency = Gigahertz where 0.3 <= it <= 300

pub type Meters = Decimal(2)
pub type Height = Meters where 0 <= it <= 10_000

pub type Decibels = Decimal(1)
pub type FadeMargin = Decibels where 0 <= it <= 100

// A second receive antenna, and the hop's fade margin, which its improvement depends on.
pub data Diversity is Json { antenna_height_m: Height, fade_margin_db: FadeMargin }

// A hop's second direction, whose antennas are at the other end.
pub data ReturnDirection is Json {
  frequency_ghz: Frequency,
  antenna_height_m: Height,
  fade_outage_s: Outage,
  diversity: Diversity? = none,
}

// The fields from `frequency_ghz` to `diversity` are the go direction's.
pub data Hop is Json {
  name: Name,
  length_km: Length,
  frequency_ghz: Frequency,
  antenna_height_m: Height,  // of the main receive antenna
  fade_outage_s: Outage,     // predicted for the main antenna alone, without rain
  diversity: Diversity? = none,
  rain_outage_s: Outage? = none,
  return_direction: ReturnDirection? = none,
  fixed_share_s: Outage? = none,  // A hop with none shares by length.
}

pub fn Hop.share_basis(self) -> Basis {
  claim match result {
    :fixed(share) => @fixed_share_s?.units == share
    :by_length(meters) => @fixed_share_s is none and meters == @length_km.units
  }

  if @fixed_share_s is some(share) { :fixed(share.units) } else { :by_length(@length_km.units) }
}

pub fn share_bases(hops: [Hop]) -> List<Basis> { hops.map(hop => hop.share_basis()) }

pub fn fixed_total(hops: [Hop]) -> Seconds { Seconds.units(shares.fixed_total(share_bases(hops))) }

// Whether the hops' shares can add up to the objective, with each fixed one as it's entered.
pub fn can_share(objective: Outage, hops: [Hop]) -> Bool {
  shares.can_allot(objective.units, share_bases(hops))
}

// One direction of a hop, with all that its fade outage and its credit depend on.
pub data Beam is Json {
  length_km: Length,
  frequency_ghz: Frequency,
  antenna_height_m: Height,
  fade_outage_s: Outage,
  diversity: Diversity?,
}

pub fn Hop.go_beam(self) -> Beam {
  Beam {
    length_km: @length_km,
    frequency_ghz: @frequency_ghz,
    antenna_height_m: @antenna_height_m,
    fade_outage_s: @fade_outage_s,
    diversity: @diversity,
  }
}

pub fn Hop.return_beam(self) -> Beam? {
  ReturnDirection { frequency_ghz, antenna_height_m, fade_outage_s, diversity } =
    try @return_direction
  Beam { length_km: @length_km, frequency_ghz, antenna_height_m, fade_outage_s, diversity }
}

pub type Hops = List<Hop> where 1 <= it.size <= max_hops, "must have 1 to 500 hops"

pub fn is_full(hop_count: Int) -> Bool { hop_count >= max_hops }

pub data Route is Json {
  name: Name,
  objective_s: Outage,
  two_way: Bool = false,  // whether the objective is for both directions together, or for each
  hops: Hops,
}
  where can_share(objective_s, hops),
    "fixed shares must add up to at most objective_s, and to exactly that if every hop has one"
