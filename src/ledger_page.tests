import ./browser { texts_in }
import ./model { Expected }
import ./route { Kilometers, Route, Seconds }
import ./samples

// The page's words, with one space wherever it has tags or line breaks.
fn words_of(route: Route) -> Text {
  texts_in(content(samples.report_of(route)).into_text()).join(" ").words().list().join(" ")
}

test "each hop has a row with its credit, outage, share and verdict" {
  words = words_of(samples.mixed_route())
  expect words.starts_with("Route verdict: Fail Hops over their share: 1 of 3. Revision 3.")
  expect words.contains(
    [
      "# Hop Length (km) Rain (s) Go (s) Return (s) Predicted outage (s) Share (s) Spare (s)",
      "Verdict",
      "1 Alder to Birch 40.000 Not given",
      "5.000 Fade outage 90.000 at 6 GHz Credit: outage ÷ 18.00",
      "10.00 m apart. Allowed: 7.50 to 22.35 m",
      "Not given 5.000 12.001 7.001 Pass",
      "2 Birch to Cedar 40.000 Not given",
      "90.000 Fade outage 90.000 at 6 GHz No credit: too close",
      "5.00 m apart. Allowed: 7.50 to 22.35 m Over the share by itself",
      "Not given 90.000 12.000 -78.000 Fail",
      "3 Cedar to Dogwood 20.000 Not given",
      "4.000 Fade outage 4.000 at 6 GHz No credit: no second antenna Allowed: 7.50 to 15.80 m",
      "Not given 4.000 6.000 2.000 Pass",
      "Whole route 100.000 99.000 30.001 Fail",
      "Add a hop · Edit route · Download as CSV",
    ].join(" ")
  )
}

test "a route whose hops all pass says so" {
  words = words_of(samples.one_hop_route())
  expect words.starts_with("Route verdict: Pass Every hop is within its share.")
}

test "a hop shows each direction's outage and credit" {
  words = words_of(samples.ridge())
  expect words.contains(
    [
      "1 A 40.000 2.000",
      "5.000 Fade outage 90.000 at 6 GHz Credit: outage ÷ 18.00",
      "10.00 m apart. Allowed: 7.50 to 22.35 m",
      "8.334 Fade outage 100.000 at 6.25 GHz Credit: outage ÷ 12.00",
      "8.00 m apart. Allowed: 7.20 to 21.90 m",
      "10.334 20.000 9.666 Pass",
    ].join(" ")
  )

  expect words.contains("Not given 4.000 10.000 6.000 Pass Whole route 60.000 14.334 30.000 Pass")
}

test "a two-way ledger says so, and marks a return that's only charged as assumed" {
  words = words_of(Route { ..samples.ridge(), two_way: true })
  expect words.contains("The objective is two-way") and words.count("Assumed") == 1
  expect words.contains(
    "4.000 Assumed The go direction's fade outage again No credit: no return entered "
      + "8.000 10.000 2.000 Pass Whole route 60.000 23.334 30.000 Pass"
  )
}

test "a hop shows its rain, or a flag if it should have some" {
  hops: List<Hop> = [samples.wet_hop(55, none), samples.wet_hop(5, 0)]
  words = words_of(Route { name: "Wet", objective_s: 30, hops })
  expect words.contains("1 Elm to Fir 21.000 Missing Rain matters from 10 GHz 0.275 Fade outage")
  expect words.contains("2 Elm to Fir 21.000 0.000 0.025 Fade outage")
}

test "a fixed share is marked, even one of zero" {
  words = words_of(samples.spur(c: 0))
  expect words.contains("31.000 0.000 Fixed -31.000 Fail") and words.count("Fixed") == 1
}

test "the page says how the shares are made, whether no hop is fixed, or some, or all" {
  expect words_of(samples.spur())
    .contains("a year, and each hop has a share of the objective in proportion to its length. The")
  expect words_of(samples.spur(a: 50, c: 35)).contains(
    "a year, and fixed shares take 85.000 of the objective. "
      + "The hops that have none share the remaining 15.000 in proportion to their lengths. The"
  )

  expect words_of(samples.spur(50, 15, 35))
    .contains("a year, and every hop has a fixed share of the objective. The objective is")
}

// What the first hop's cells for rain, go and return say about its failing.
fn faults_of(route: Route) -> List<Text> {
  first_row = content(samples.report_of(route)).into_text().split_text("<tr>").list()[2]
  first_row.split_text("<td").list()[3..6].map(cell => {
    reason = cell.cut_text("class='reason'>").1 else ""
    expect cell.contains("at-fault") == (reason != "")
    Text(reason.cut('<').0)
  })
}

const over = "Over the share by itself"
const largest = "Largest part of the failing sum"

test "the part that makes a hop fail is marked" {
  wet = Route { name: "Wet", objective_s: 30, hops: [samples.wet_hop(5, 50)] }
  expect faults_of(wet) == [over, "", ""]
  expect faults_of(samples.ridge()) == ["", "", ""]
  expect faults_of(samples.ridge(52.7, 47.7)) == ["", over, ""]
  expect faults_of(samples.ridge(50, 54)) == ["", "", over]
  expect faults_of(samples.ridge(59, 54)) == ["", over, over]

  // Its share is 14, and its parts are 2, 5 and 8.334.
  expect faults_of(Route { ..samples.ridge(), objective_s: 21, two_way: true }) == ["", "", largest]

  // Its share is 30, and it's charged 20 twice.
  expect faults_of(Route { ..samples.one_hop_route(), two_way: true }) == ["", largest, largest]
}

test "a path with no allowed separation says so, and shows no backward range" {
  route = Route {
    ..samples.one_hop_route(),
    hops: [Hop { ..samples.spaced_hop(50), length_km: 1 }],
  }

  expect words_of(route).contains("10.00 m apart. The path is too short for any separation")
}

fn said(passes: Bool) -> Text {
  if passes { "Pass" } else { "Fail" }
}

fn expected_credit(predicted: Prediction) -> List<Text> {
  (least, most) = (predicted.allowed.least, predicted.allowed.most)
  range: Text = if least > most {
    "The path is too short for any separation"
  } else {
    "Allowed: {least} to {most} m"
  }

  meters = predicted.separation else return ["No credit: no second antenna", range]
  earned: Text = if meters < least {
    "No credit: too close"
  } else if meters > most {
    "No credit: too far apart"
  } else {
    "Credit: outage ÷ {predicted.improvement}"
  }

  [earned, "{meters} m apart. {range}"]
}

fn expected_direction(predicted: Prediction) -> List<Text> {
  beam = predicted.beam
  figures: List<Text> = [
    "{predicted.outage}",
    "Fade outage {beam.fade_outage_s} at {F64(beam.frequency_ghz)} GHz",
  ]
  figures + expected_credit(predicted)
}

fn expected_rain(hop: Hop, expected: Expected) -> List<Text> {
  if expected.rain_missing { return ["Missing", "Rain matters from 10 GHz"] }
  [hop.rain_outage_s?.text() else "Not given"]
}

fn expected_return(expected: Expected) -> List<Text> {
  if expected.back is some(back) { return expected_direction(back) }
  assumed = expected.return_outage else return ["Not given"]
  ["{assumed}", "Assumed", "The go direction's fade outage again", "No credit: no return entered"]
}

test "any route's page has its ledger's numbers, each in its place" (drawn: Route, seed: u64) {
  var route = each(drawn, samples.likely_route(seed))

  // A scene tests how names are escaped.
  for at, edit hop in route.hops { hop.name = "Hop at {at}" }

  report = samples.report_of(route)
  parts = content(report).into_text().split_text("<tr>").map(part => texts_in(part))
  (heading, rows, footer) = (parts[0], parts[2..parts.size - 1], parts[parts.size - 1])
  expect rows.size == route.hops.size

  shares = model.expected_shares(route)
  var total_outage: Seconds = 0, failing = 0
  for at, hop in route.hops {
    expected = model.expected_for(hop, route.two_way)
    (outage, share) = (expected.outage, shares[at])
    inputs: List<Text> = ["{at + 1}", hop.name, "{hop.length_km}"]
    figures: List<Seconds> = [
      hop.rain_outage_s else 0,
      expected.go.outage,
      expected.return_outage else 0,
    ]
    cells = [
      expected_rain(hop, expected),
      expected_direction(expected.go),
      expected_return(expected),
    ]
    var hop_parts = List<Text>()
    for place, figure in figures {
      hop_parts.extend(cells[place])
      if figure > share {
        hop_parts.push(over)
      } else if outage > share and figures.max() == figure {
        hop_parts.push(largest)
      }
    }

    expect (hop_parts.has(over) or hop_parts.has(largest)) == (outage > share)
    var results: List<Text> = ["{outage}", "{share}", "{share - outage}", said(outage <= share)]
    if hop.fixed_share_s is not none { results.insert(2, "Fixed") }
    expect rows[at] == inputs + hop_parts + results
    total_outage += outage
    if outage > share { failing += 1 }
  }

  length = route.hops.sum(hop => Kilometers(hop.length_km))
  expect footer[..5]
    == ["Whole route", "{length}", "{total_outage}", "{route.objective_s}", said(failing == 0)]
  expect heading.has("two-way") == route.two_way
  expect heading.has("for each direction") == not route.two_way
  expect heading[1] == said(failing == 0)
  if failing > 0 {
    expect heading[2] == "Hops over their share: {failing} of {route.hops.size}."
  }
}

test "any route's verdict says for how many hops rain is missing, if it is for any" (
  drawn: Route,
  seed: u64,
) {
  route = each(drawn, samples.likely_route(seed))
  page = content(samples.report_of(route)).into_text()
  warnings = texts_in(page.cut_text("</p>").0)[3..]
  expect warnings == match model.hops_missing_rain(route) {
    0 => List<Text>()
    1 => ["Rain is missing for 1 hop."]
    count => ["Rain is missing for {count} hops."]
  }
}
