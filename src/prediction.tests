import random
import ./route { Diversity, Hop }
import ./samples { plain_hop, spaced_hop }

fn predict_go(hop: Hop) -> Prediction { predict(hop.go_beam()) }

test "the allowed range depends on the wavelength and the path" {
  expect allowed_separation(6, 40) == Allowed { least: 7.5, most: 22.35 }
  expect allowed_separation(11, 40) == Allowed { least: 4.09, most: 16.5 }
  expect allowed_separation(6, 10) == Allowed { least: 7.5, most: 11.17 }
}

test "a hop with one antenna keeps its fade outage" {
  predicted = predict_go(plain_hop(40, 90))
  expect predicted.spacing is :one_antenna and predicted.separation is none
  expect predicted.outage == 90
}

test "both ends of the range earn credit, and a centimeter beyond them earns none" {
  expect predict_go(spaced_hop(each(52.5, 37.65, 67.5, 82.35))).outage < 1

  close = predict_go(spaced_hop(each(52.51, 60, 67.49)))
  expect close.spacing is :too_close and close.outage == 90
  far = predict_go(spaced_hop(each(37.64, 82.36)))
  expect far.spacing is :too_far and far.outage == 90
}

test "a path too short for any separation earns no credit" {
  hop = Hop { ..spaced_hop(each(52.5, 55, 57)), length_km: 1 }
  expect predict_go(hop).outage == 90
}

test "the improvement is Vigants' factor, rounded against the hop" {
  exact = predict_go(spaced_hop(50, 30))  // 0.0012 * 6 * 10² * 1000 / 40
  expect exact.separation == 10 and exact.improvement == 18 and exact.outage == 5

  rounded = predict_go(spaced_hop(50, 35))  // 56.9209…, and 90 s / 56.92 = 1.58116… s
  expect rounded.improvement == 56.92 and rounded.outage == 1.582
}

test "the improvement stays between 1 and 200" {
  expect predict_go(spaced_hop(50, 10)).outage == 90    // The formula gives 0.18.
  expect predict_go(spaced_hop(50, 50)).outage == 0.45  // It gives 1,800.
}

test "a factor that's a hair from a whole hundredth is still rounded down" {
  hop = Hop { ..spaced_hop(50.65, 33.7), frequency_ghz: 7.3, length_km: 68.443 }
  expect predict_go(hop).improvement == 26.22  // It's just under 26.23, which floats gave.

  other = Hop { ..spaced_hop(44.94, 30.1), frequency_ghz: 7.289, length_km: 50.725 }
  expect predict_go(other).improvement == 40.02  // It's just over, and floats gave 40.01.
}

fn expect_textbook_answer(hop: Hop) {
  predicted = predict_go(hop)
  second = hop.diversity else panic("the hop has a second antenna")
  meters = F64(hop.antenna_height_m - second.antenna_height_m).abs()
  (ghz, km, margin) = (F64(hop.frequency_ghz), F64(hop.length_km), F64(second.fade_margin_db))
  wavelength = 0.299792458 / ghz
  in_range = 150.0 * wavelength <= meters <= (wavelength * km * 1000.0).sqrt() / 2.0
  expect (predicted.spacing is :allowed) == in_range

  vigants = 0.0012 * ghz * meters * meters * F64(10).pow(margin / 10.0) / km
  expected = if in_range { vigants.clamp(1.0, 200.0) } else { 1.0 }
  expect -1e-9 < expected - F64(predicted.improvement) < 0.01
}

// The separation is drawn by itself, since two random heights are seldom within the range.
type Separation = Meters where 0 <= it <= 60

test "it agrees with the textbook's formulas" (drawn: Hop, apart: Separation, margin: FadeMargin) {
  (main_m, second_m) = each((Meters(0), Meters(apart)), (Meters(apart), Meters(0)))
  second = Diversity { antenna_height_m: second_m, fade_margin_db: margin }
  expect_textbook_answer(Hop { ..drawn, antenna_height_m: main_m, diversity: second })
}

type Kind = too_close | too_far | at_least_factor | at_most_factor | credit_above | credit_below

fn kind_of(hop: Hop, second: Diversity) -> Kind {
  predicted = predict_go(hop)
  if predicted.spacing is :too_close { return :too_close }
  if predicted.spacing is :too_far { return :too_far }
  if predicted.improvement == 1 { return :at_least_factor }
  if predicted.improvement == 200 { return :at_most_factor }
  if second.antenna_height_m > hop.antenna_height_m { :credit_above } else { :credit_below }
}

test "it agrees with the textbook on likely hops, with many of each kind" (seed: u64) {
  var rng = random.new(seed), kinds = List<Kind>()
  for _ in 0..2_000 {
    hop = samples.likely_hop(edit rng)
    second = hop.diversity else continue
    expect_textbook_answer(hop)
    kinds.push(kind_of(hop, second))
  }

  for kind in Kind.all { expect kinds.count(found => found == kind) >= 100 }
}

test "a prediction is read back from the cache as it was" (drawn: Hop, seed: u64) {
  var rng = random.new(seed)
  predicted = predict_go(each(drawn, samples.likely_hop(edit rng)))
  expect json.try_decode<Prediction>(json.encode(predicted)) == predicted
}

test "the largest numbers can be read back too" {
  (frequency_ghz, second_m) = each((Frequency(0.3), Height(499.82)), (Frequency(300), Height(15.8)))
  hop = Hop { ..spaced_hop(second_m, 100), length_km: 1_000, frequency_ghz, antenna_height_m: 0 }
  predicted = predict_go(Hop { ..hop, fade_outage_s: 31_536_000 })
  expect predicted.improvement == 200
  expect json.try_decode<Prediction>(json.encode(predicted)) == predicted
}

test "a prediction that doesn't follow from its hop isn't read" {
  text = json.encode(predict_go(spaced_hop(50, 30)))
  for (right, wrong) in [
    (`"fade_margin_db":30.0`, `"fade_margin_db":29.9`),
    (`"separation":10.00`, `"separation":10.01`),
    (`"least":7.50`, `"least":7.49`),
    (`"most":22.35`, `"most":22.36`),
    (`"spacing":"allowed"`, `"spacing":"too_far"`),
    (`"improvement":18.00`, `"improvement":18.01`),
    (`"outage":5.000`, `"outage":4.999`),
    (`"outage":5.000`, `"outage":5.001`),
  ] {
    expect text.contains(right)
    expect json.try_decode<Prediction>(text.replace(right, wrong)) is none
  }
}
