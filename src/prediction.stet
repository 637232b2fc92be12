// Predicts the fade outage in one direction of a hop, after any credit for a second antenna.
import json { Json }
import ./decibels
import ./route { Beam, Diversity, FadeMargin, Frequency, Height, Length, Meters, Outage, Seconds }

const speed_of_light = 299_792_458  // in meters a second
const min_wavelengths = 150

// The separations that earn credit, including both ends. On a short path `least` may be more than
// `most`, and then none does.
pub data Allowed is Json { least: Meters, most: Meters }

// Antennas closer than 150 wavelengths fade together. In meters and hertz, this is
// separation >= 150 * c / frequency.
pub spec fn is_wide_enough(centimeters: Int, megahertz: Int) -> Bool {
  centimeters * megahertz * 1_000_000 >= 150 * 299_792_458 * 100
}

// They may be no further apart than the radius of the first Fresnel zone at mid-path. In meters and
// hertz, this is (2 * separation)² <= c / frequency * length.
pub spec fn is_narrow_enough(centimeters: Int, megahertz: Int, path_meters: Int) -> Bool {
  4 * centimeters * centimeters * megahertz * 1_000_000 <= 299_792_458 * path_meters * 100 * 100
}

pub spec fn centimeters_apart(beam: Beam, second: Diversity) -> Int {
  (beam.antenna_height_m.units - second.antenna_height_m.units).abs()
}

// Whether the beam has a second antenna, at a separation that the rules allow.
pub spec fn is_well_spaced(beam: Beam) -> Bool {
  second = beam.diversity else return false
  apart = centimeters_apart(beam, second)
  is_wide_enough(apart, beam.frequency_ghz.units)
    and is_narrow_enough(apart, beam.frequency_ghz.units, beam.length_km.units)
}

// Whether each end of `allowed` is the last centimeter that its rule allows.
spec fn is_range_for(allowed: Allowed, beam: Beam) -> Bool {
  (least, most) = (allowed.least.units, allowed.most.units)
  (megahertz, path_meters) = (beam.frequency_ghz.units, beam.length_km.units)
  0 <= least <= 1_000_000
    and 0 <= most <= 1_000_000
    and is_wide_enough(least, megahertz)
    and not is_wide_enough(least - 1, megahertz)
    and is_narrow_enough(most, megahertz, path_meters)
    and not is_narrow_enough(most + 1, megahertz, path_meters)
}

fn allowed_separation(frequency: Frequency, length: Length) -> Allowed {
  claim every apart in 0..=1_000_000 {
    (apart >= result.least.units) == is_wide_enough(apart, frequency.units)
  }

  claim every apart in 0..=1_000_000 {
    (apart <= result.most.units) == is_narrow_enough(apart, frequency.units, length.units)
  }

  hertz = frequency.units * 1_000_000
  least = (min_wavelengths * speed_of_light * 100).ceil_div(hertz)
  most = (speed_of_light * length.units * 100 * 100 / (4 * hertz)).isqrt()
  Allowed { least: Meters.units(least), most: Meters.units(most) }
}

// How many times less outage a beam has with its second antenna.
pub type Factor = Decimal(2)
pub type Improvement = Factor where 1 <= it <= 200

// Whether Vigants' improvement factor, 0.0012 * GHz * separation² * 10^(margin / 10) / km, is at
// least this many hundredths. Both sides are multiplied out, so that nothing is divided. Each has
// to fit in an i128, or a Prediction couldn't be read back from the cache.
pub spec fn vigants_reaches(
  hundredths: Int,
  beam: Beam,
  centimeters: Int,
  margin: FadeMargin,
) -> Bool {
  ratio_numerator = decibels.mantissa(margin.units)
  ratio_denominator = 10.pow(17 - margin.units / 100)
  hundredths * beam.length_km.units * 1_000_000 * ratio_denominator
    <= 12 * beam.frequency_ghz.units * centimeters * centimeters * ratio_numerator
}

// Whether `factor` is Vigants', rounded down and kept between 1 and 200.
pub spec fn is_vigants(
  factor: Improvement,
  beam: Beam,
  centimeters: Int,
  margin: FadeMargin,
) -> Bool {
  (factor == 1 or vigants_reaches(factor.units, beam, centimeters, margin))
    and (factor == 200 or not vigants_reaches(factor.units + 1, beam, centimeters, margin))
}

// The formula overstates a large improvement, and a second antenna never makes a beam worse, so
// it's kept between 1 and 200.
fn improvement(beam: Beam, separation: Height, margin: FadeMargin) -> Improvement {
  claim is_vigants(result, beam, separation.units, margin)

  spacing = 12 * beam.frequency_ghz.units * separation.units * separation.units
  numerator = i128(spacing) * decibels.mantissa(margin.units)
  denominator = i128(beam.length_km.units * 1_000_000) * 10.pow(17 - margin.units / 100)
  Factor.units(Int((numerator / denominator).clamp(100, 20_000)))
}

pub table Spacing | description: Str {
  one_antenna     | "no second antenna"
  too_close       | "too close"
  too_far         | "too far apart"
  allowed         | "allowed"
}

spec fn spacing_of(beam: Beam) -> Spacing {
  second = beam.diversity else return :one_antenna
  if is_well_spaced(beam) { return :allowed }
  if is_wide_enough(centimeters_apart(beam, second), beam.frequency_ghz.units) {
    :too_far
  } else {
    :too_close
  }
}

// A beam with its predicted outage. The claims are the rule for credit. They leave only one value
// for each beam, and one that's read back from the cache is tested against them.
pub type Prediction {
  pub readonly beam: Beam,
  pub readonly separation: Meters?,
  pub readonly allowed: Allowed,
  pub readonly spacing: Spacing,
  pub readonly improvement: Improvement,
  pub readonly outage: Outage,  // after any credit
}
  claim is_well_spaced(@beam) or @outage == @beam.fade_outage_s
  claim is_range_for(@allowed, @beam)
  claim @spacing == spacing_of(@beam)
  claim match @beam.diversity {
    some(second) => @separation is some(meters) and meters.units == centimeters_apart(@beam, second)
    none => @separation is none
  }

  claim if is_well_spaced(@beam) and @beam.diversity is some(second) {
    is_vigants(@improvement, @beam, centimeters_apart(@beam, second), second.fade_margin_db)
  } else {
    @improvement == 1
  }

  // The fade outage is divided by the factor, and rounded up.
  claim 0
    <= @outage.units * @improvement.units - @beam.fade_outage_s.units * 100
    < @improvement.units

pub Prediction is Json

// The claims on `Prediction` say what the result has to be.
pub fn predict(beam: Beam) -> Prediction {
  claim never panics
  claim result.beam == beam

  // Whatever the rule for credit is, it never makes a beam worse.
  claim result.outage <= beam.fade_outage_s

  allowed = allowed_separation(beam.frequency_ghz, beam.length_km)
  uncredited = Prediction {
    beam,
    separation: none,
    allowed,
    spacing: :one_antenna,
    improvement: 1,
    outage: beam.fade_outage_s,
  }

  second = beam.diversity else return uncredited
  separation = Meters.abs(beam.antenna_height_m - second.antenna_height_m)
  if separation < allowed.least {
    return Prediction { ..uncredited, separation, spacing: :too_close }
  }

  if separation > allowed.most {
    return Prediction { ..uncredited, separation, spacing: :too_far }
  }

  factor = improvement(beam, separation, second.fade_margin_db)
  outage = Seconds.units((beam.fade_outage_s.units * 100).ceil_div(factor.units))
  Prediction { ..uncredited, separation, spacing: :allowed, improvement: factor, outage }
}

// Wherever a Prediction came from, it's the one that `predict` gives for its beam.
pub proof fn is_as_predicted(found: Prediction) {
  claim found == predict(found.beam)

  only_one_for_each_beam(found, predict(found.beam))
}

proof fn only_one_for_each_beam(a: Prediction, b: Prediction) {
  require a.beam == b.beam
  claim a == b

  no_range_is_wider(a.allowed, b.allowed, a.beam)
  no_range_is_wider(b.allowed, a.allowed, a.beam)
  if is_well_spaced(a.beam) and a.beam.diversity is some(second) {
    apart = centimeters_apart(a.beam, second)
    no_factor_is_larger(a.improvement, b.improvement, a.beam, apart, second.fade_margin_db)
    no_factor_is_larger(b.improvement, a.improvement, a.beam, apart, second.fade_margin_db)
  }

  prove a.outage.units == (a.beam.fade_outage_s.units * 100).ceil_div(a.improvement.units)
  prove b.outage.units == (b.beam.fade_outage_s.units * 100).ceil_div(b.improvement.units)
}

proof fn no_range_is_wider(a: Allowed, b: Allowed, beam: Beam) {
  require is_range_for(a, beam), is_range_for(b, beam)
  claim a.least >= b.least
  claim a.most <= b.most
}

proof fn no_factor_is_larger(
  a: Improvement,
  b: Improvement,
  beam: Beam,
  centimeters: Int,
  margin: FadeMargin,
) {
  require is_vigants(a, beam, centimeters, margin), is_vigants(b, beam, centimeters, margin)
  claim a <= b
}
