import ./route { Hop, Route }
import ./samples

// The page's words, with one space wherever it has tags or line breaks.
fn words_of(route: Route) -> Text {
  markup_text = content(samples.report_of(route)).into_text()
  markup_text.split('<').map(part => part.cut('>').1 else "").join(" ").words().list().join(" ")
}

test "each hop has a row with its credit, outage, share and verdict" {
  words = words_of(samples.mixed_route())
  expect words.starts_with("Route verdict: Fail Hops over their share: 1 of 3. Revision 3.")
  expect words.contains(
    [
      "# Hop Length (km) Fade outage (s) Diversity credit Predicted outage (s) Share (s) Spare (s)",
      "Verdict",
      "1 Alder to Birch 6 GHz 40.000 90.000 Outage ÷ 18.00 10.00 m apart. Allowed: 7.50 to 22.35 m",
      "5.000 12.001 7.001 Pass",
      "2 Birch to Cedar 6 GHz 40.000 90.000 None: too close 5.00 m apart. Allowed: 7.50 to 22.35 m",
      "90.000 12.000 -78.000 Fail",
      "3 Cedar to Dogwood 6 GHz 20.000 4.000 None: no second antenna Allowed: 7.50 to 15.80 m",
      "4.000 6.000 2.000 Pass",
      "Whole route 100.000 99.000 30.001 Fail",
      "Add a hop · Edit route · Download as CSV",
    ].join(" ")
  )
}

test "a route whose hops all pass says so" {
  words = words_of(samples.one_hop_route())
  expect words.starts_with("Route verdict: Pass Every hop is within its share.")
}

test "a path with no allowed separation says so, and shows no backward range" {
  route = Route {
    ..samples.one_hop_route(),
    hops: [Hop { ..samples.spaced_hop(50), length_km: 1 }],
  }

  expect words_of(route).contains("10.00 m apart. The path is too short for any separation")
}
