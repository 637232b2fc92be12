// Helpers that read a ledger's JSON and its CSV.
import csv
import json
import server/scenarios { Reply }
import ./model
import ./prediction { Prediction }
import ./route { Route, Seconds }

// The cells under one of a CSV's headings, with any ' that was put in them.
pub fn csv_column(file: Str, heading: Str) -> List<Text> {
  rows = csv.rows(file, ',')
  at = rows[0].find(heading) else panic("the file has that column")
  rows[1..].map(cells => cells[at])
}

// One field of each of a ledger's hops.
pub fn each_hops(ledger: Reply, name: Str) -> List<Text> {
  List.filled_by(ledger.int_at("hops.size"), at => ledger.json_at("hops.{at}.{name}"))
}

// Compares each field of a ledger's JSON with the ledger that's worked out without the server.
pub fn expect_ledger_of(reply: Reply, route: Route, revision: Int) {
  shares = model.expected_shares(route)
  expect reply.text_at("name") == route.name and reply.int_at("revision") == revision
  expect reply.json_at("objective_s") == "{route.objective_s}"
  expect reply.json_at("two_way") == "{route.two_way}"
  expect reply.int_at("hops.size") == route.hops.size
  var total_outage: Seconds = 0, every_hop_passes = true
  for at, hop in route.hops {
    (expected, share) = (model.expected_for(hop, route.two_way), shares[at])
    return_direction: Text = if expected.back is some(back) {
      `,"return_direction":{` + direction_members(back) + "}"
    } else {
      ""
    }

    expect reply.json_at("hops.{at}")
      == """
        \{"name":{json.encode(hop.name)},"length_km":{hop.length_km},"share_s":{share},
        {member("fixed_share_s", hop.fixed_share_s?.text())}
        {direction_members(expected.go)},
        "outage_s":{expected.outage},"spare_s":{share - expected.outage},
        "passes":{expected.outage <= share},"go_outage_s":{expected.go.outage},
        {member("return_outage_s", expected.return_outage?.text())}
        {member("rain_outage_s", hop.rain_outage_s?.text())}
        "rain_missing":{expected.rain_missing}{return_direction}}
        """.replace("\n", "")
    total_outage += expected.outage
    if expected.outage > share { every_hop_passes = false }
  }

  expect reply.json_at("outage_s") == "{total_outage}"
  expect reply.json_at("passes") == "{every_hop_passes}"
  expect reply.json_at("rain_missing") == "{model.hops_missing_rain(route) > 0}"
}

fn direction_members(predicted: Prediction) -> Text {
  """
    "fade_outage_s":{predicted.beam.fade_outage_s},
    {member("separation_m", predicted.separation?.text())}
    "allowed_separation_m":\{"least":{predicted.allowed.least},"most":{predicted.allowed.most}},
    "spacing":"{predicted.spacing.name}","improvement":{predicted.improvement}
    """
}

// A member of an object and its comma, or nothing if there's no value.
fn member(name: Str, value: Text?) -> Text {
  if value is some(text) { "\"{name}\":{text}," } else { "" }
}
