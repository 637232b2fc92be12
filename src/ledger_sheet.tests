import random { Rng }
import ./model
import ./prediction { Factor, Spacing }
import ./replies { csv_column }
import ./route { Decibels, Gigahertz, Kilometers, Meters, Route, Seconds }
import ./samples

fn csv_of(route: Route) -> Text {
  var sheet = sheet_for(samples.report_of(route))
  sheet.take_text()
}

// The rows' cells, without the quotes that the writer puts around some.
fn rows_of(route: Route) -> List<Text> {
  csv.rows(csv_of(route), ',').map(cells => cells.join(","))
}

fn column_of(route: Route, heading: Str) -> List<Text> { csv_column(csv_of(route), heading) }

test "each hop has a row with its inputs, credit, share and verdict" {
  expect rows_of(samples.mixed_route()) == [
    "route,revision,objective_s,route_verdict,hop_number,hop,length_km,frequency_ghz,"
      + "antenna_height_m,second_antenna_height_m,fade_margin_db,separation_m,least_separation_m,"
      + "most_separation_m,spacing,fade_outage_s,improvement,outage_s,share_s,spare_s,hop_verdict,"
      + "rain_outage_s,rain_missing,go_outage_s,return_frequency_ghz,return_antenna_height_m,"
      + "return_second_antenna_height_m,return_fade_margin_db,return_separation_m,"
      + "return_least_separation_m,return_most_separation_m,return_spacing,return_fade_outage_s,"
      + "return_improvement,return_outage_s,two_way,fixed_share_s,route_rain_missing",
    "Ridge,3,30.001,fail,1,Alder to Birch,40.000,6.000,60.00,50.00,30.0,10.00,7.50,22.35,"
      + "allowed,90.000,18.00,5.000,12.001,7.001,pass,,false,5.000,,,,,,,,,,,,false,,false",
    "Ridge,3,30.001,fail,2,Birch to Cedar,40.000,6.000,60.00,55.00,30.0,5.00,7.50,22.35,"
      + "too_close,90.000,1.00,90.000,12.000,-78.000,fail,,false,90.000,,,,,,,,,,,,false,,false",
    "Ridge,3,30.001,fail,3,Cedar to Dogwood,20.000,6.000,60.00,,,,7.50,15.80,"
      + "one_antenna,4.000,1.00,4.000,6.000,2.000,pass,,false,4.000,,,,,,,,,,,,false,,false",
  ]
}

test "a row has its hop's rain and return direction" {
  expect rows_of(samples.ridge())[1..] == [
    "Ridge,3,30.000,pass,1,A,40.000,6.000,60.00,50.00,30.0,10.00,7.50,22.35,"
      + "allowed,90.000,18.00,10.334,20.000,9.666,pass,2.000,false,5.000,"
      + "6.250,55.00,47.00,30.0,8.00,7.20,21.90,allowed,100.000,12.00,8.334,false,,false",
    "Ridge,3,30.000,pass,2,B,20.000,6.000,45.00,,,,7.50,15.80,"
      + "one_antenna,4.000,1.00,4.000,10.000,6.000,pass,,false,4.000,,,,,,,,,,,,false,,false",
  ]
}

test "an assumed return has its outage, and none of a return's other cells" {
  expect rows_of(Route { ..samples.ridge(), two_way: true })[2]
    .ends_with(",8.000,10.000,2.000,pass,,false,4.000,,,,,,,,,,,4.000,true,,false")
}

test "a column has a hop's fixed share, even of zero, and is empty for the others" {
  expect column_of(samples.spur(a: 0, c: 40), "fixed_share_s") == ["0.000", "", "40.000"]
}

test "a name can't run as a formula, or turn into a date" {
  var route = Route { ..samples.one_hop_route(), name: "=1+1" }
  route.hops[0].name = "3-4"
  expect rows_of(route)[1].starts_with("'=1+1,3,30.000,pass,1,'3-4,")
}

test "a name gets one ' if it has a digit and its only letters are a month's" {
  (name, cell) = each(
    ("12 March 2027", "'12 March 2027"),
    ("3-4", "'3-4"),
    ("=MAR12", "'=MAR12"),
    ("'MAR12", "''MAR12"),
    ("1 May;=2", "'1 May;'=2"),
    ("May", "May"),
    ("Mayfield 2", "Mayfield 2"),
    ("Mast 51", "Mast 51"),
    ("MAR12 to SEP1", "MAR12 to SEP1"),
    ("12", "12"),
    ("Marc 12", "Marc 12"),
    ("Maré 12", "Maré 12"),
    ("Mast 51.5,-0.12 to 51.7,-0.30", "Mast 51.5,'-0.12 to 51.7,-0.30"),
  )

  var route = Route { ..samples.one_hop_route(), name }
  route.hops[0].name = name
  expect column_of(route, "route") == [cell] and column_of(route, "hop") == [cell]
}

const spellings = "Jan January Feb February Mar March Apr April May Jun June Jul July Aug August "
  + "Sep Sept September Oct October Nov November Dec December"

// A name that has this word, in any case, among signs and perhaps digits and other letters. It
// comes with whether it should be marked as a date.
fn name_around(edit rng: Rng, month: Str) -> (Text, Bool) {
  (has_digit, has_other_letter) = (rng.chance(0.8), rng.chance(0.3))
  var parts: List<Text> = [
    month.char_list()
      .map(c => {
        if rng.chance(0.5) { "{c}".upper_ascii() } else { "{c}".lower_ascii() }
      })
      .join(""),
  ]

  if has_digit { parts.push("{rng.below(3_000)}") }
  if has_other_letter { parts.push(["x", "é", "東", "May"][rng.below(4)]) }
  signs = " -/.,;'\"=+@\t\n–".char_list()
  for _ in 0..rng.below(4) { parts.push("{signs[rng.below(signs.size)]}") }
  rng.shuffle(edit parts)
  (parts.join(""), has_digit and not has_other_letter)
}

fn leading_marks(text: Str) -> Int { text.bytes.skip(0, "'") }

test "any name that reads as a date gets one ', and any other is written as words are" (seed: u64) {
  var rng = random.new(seed)
  for month in spellings.words() {
    names = [name_around(edit rng, month), name_around(edit rng, month)]
    var route = Route { ..samples.one_hop_route(), name: names[0].0 }
    route.hops[0].name = names[1].0
    cells = column_of(route, "route") + column_of(route, "hop")
    for at, (name, is_date) in names {
      expect csv.unescape_formula(cells[at]) == name
      if is_date {
        expect leading_marks(cells[at]) == leading_marks(name) + 1
      } else {
        var as_words = csv.Writer.for_people(',', [:words])
        as_words.write_row([name])
        expect cells[at] == csv.rows(as_words.take_text(), ',')[0][0]
      }
    }
  }
}

// A row as a program would read it back.
data FiledRow is csv.Csv {
  route: Text,
  revision: Int,
  objective_s: Seconds,
  route_verdict: Text,
  hop_number: Int,
  hop: Text,
  length_km: Kilometers,
  frequency_ghz: Gigahertz,
  antenna_height_m: Meters,
  second_antenna_height_m: Meters?,
  fade_margin_db: Decibels?,
  separation_m: Meters?,
  least_separation_m: Meters,
  most_separation_m: Meters,
  spacing: Spacing,
  fade_outage_s: Seconds,
  improvement: Factor,
  outage_s: Seconds,
  share_s: Seconds,
  spare_s: Seconds,
  hop_verdict: Text,
  rain_outage_s: Seconds?,
  rain_missing: Bool,
  go_outage_s: Seconds,
  return_frequency_ghz: Gigahertz?,
  return_antenna_height_m: Meters?,
  return_second_antenna_height_m: Meters?,
  return_fade_margin_db: Decibels?,
  return_separation_m: Meters?,
  return_least_separation_m: Meters?,
  return_most_separation_m: Meters?,
  return_spacing: Spacing?,
  return_fade_outage_s: Seconds?,
  return_improvement: Factor?,
  return_outage_s: Seconds?,
  two_way: Bool,
  fixed_share_s: Seconds?,
  route_rain_missing: Bool,
}

test "the file's own numbers add up to its objective and bear out its verdicts" (route: Route) {
  rows = csv.decode<FiledRow>(csv_of(route), ',', csv.RecordOptions { unescape_formulas: true })
  expect rows.map(row => row.hop) == route.hops.map(hop => Text(hop.name))
  expect rows.sum(row => row.share_s) == route.objective_s
  every_hop_passes = rows.all(row => row.outage_s <= row.share_s)
  for row in rows {
    expect row.go_outage_s.units == (row.fade_outage_s.units * 100).ceil_div(row.improvement.units)
    if row.return_fade_outage_s is some(fade) and row.return_improvement is some(factor) {
      expect row.return_outage_s?.units == (fade.units * 100).ceil_div(factor.units)
    } else {
      expect row.return_outage_s == if row.two_way { some(row.fade_outage_s) } else { none }
    }

    (go, back) = (row.go_outage_s, row.return_outage_s else 0)
    fades = if row.two_way { go + back } else { max(go, back) }
    expect row.outage_s == (row.rain_outage_s else 0) + fades
    expect (row.hop_verdict == "pass") == (row.outage_s <= row.share_s)
    expect (row.route_verdict == "pass") == every_hop_passes
  }
}

test "any route's file has its inputs and its ledger's numbers" (drawn: Route, seed: u64) {
  route = each(drawn, samples.likely_route(seed))
  shares = model.expected_shares(route)
  rows = csv.decode<FiledRow>(csv_of(route), ',', csv.RecordOptions { unescape_formulas: true })
  expect rows.size == route.hops.size
  for at, row in rows {
    hop = route.hops[at]
    expected = model.expected_for(hop, route.two_way)
    predicted = expected.go
    expect row.route == route.name and row.revision == 3 and row.objective_s == route.objective_s
    expect row.two_way == route.two_way
    expect row.hop_number == at + 1 and row.length_km == hop.length_km
    expect row.frequency_ghz == hop.frequency_ghz and row.fade_outage_s == hop.fade_outage_s
    expect row.antenna_height_m == hop.antenna_height_m
    expect row.second_antenna_height_m == hop.diversity?.antenna_height_m
    expect row.fade_margin_db == hop.diversity?.fade_margin_db
    expect row.separation_m == predicted.separation and row.spacing == predicted.spacing
    expect row.least_separation_m == predicted.allowed.least
    expect row.most_separation_m == predicted.allowed.most
    expect row.improvement == predicted.improvement and row.go_outage_s == predicted.outage
    expect row.rain_outage_s == hop.rain_outage_s and row.rain_missing == expected.rain_missing
    expect row.outage_s == expected.outage
    expect row.share_s == shares[at] and row.spare_s == row.share_s - row.outage_s
    expect row.fixed_share_s == hop.fixed_share_s

    (entered, back) = (hop.return_direction, expected.back)
    expect row.return_frequency_ghz == entered?.frequency_ghz
    expect row.return_antenna_height_m == entered?.antenna_height_m
    expect row.return_second_antenna_height_m == entered?.diversity?.antenna_height_m
    expect row.return_fade_margin_db == entered?.diversity?.fade_margin_db
    expect row.return_fade_outage_s == entered?.fade_outage_s
    expect row.return_separation_m == back?.separation and row.return_spacing == back?.spacing
    expect row.return_least_separation_m == back?.allowed.least
    expect row.return_most_separation_m == back?.allowed.most
    expect row.return_improvement == back?.improvement
    expect row.return_outage_s == expected.return_outage
  }
}

test "every row warns of the route's missing rain exactly when some row does of its hop's" (
  drawn: Route,
  seed: u64,
) {
  route = each(drawn, samples.likely_route(seed))
  is_missing = column_of(route, "rain_missing").has("true")
  expect column_of(route, "route_rain_missing") == route.hops.map(_ => Text("{is_missing}"))
}
