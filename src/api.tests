import server/scenarios { Reply }
import ./main { post_route, sign_up, with_server }
import ./samples

with scenarios

// Compares each field of a ledger's JSON with the ledger that's worked out without the server.
pub fn expect_ledger_of(reply: Reply, route: Route, revision: Int) {
  lines = samples.report_of(route).ledger.lines
  expect reply.text_at("name") == route.name and reply.int_at("revision") == revision
  expect reply.json_at("objective_s") == "{route.objective_s}"
  expect reply.json_at("outage_s") == "{lines.sum(line => line.outage)}"
  expect reply.json_at("passes") == "{lines.all(line => line.outage <= line.share)}"
  expect reply.int_at("hops.size") == route.hops.size
  for at, hop in route.hops {
    (predicted, share) = (lines[at].prediction.go, lines[at].share)
    separation: Text = if predicted.separation is some(meters) {
      `"separation_m":` + "{meters},"
    } else {
      ""
    }

    expect reply.json_at("hops.{at}")
      == """
        \{"name":{json.encode(hop.name)},"length_km":{hop.length_km},"share_s":{share},
        "fade_outage_s":{hop.fade_outage_s},{separation}
        "allowed_separation_m":\{"least":{predicted.allowed.least},"most":{predicted.allowed.most}},
        "spacing":"{predicted.spacing.name}","improvement":{predicted.improvement},
        "outage_s":{predicted.outage},"spare_s":{share - predicted.outage},
        "passes":{predicted.outage <= share}}
        """.replace("\n", "")
  }
}

test "any route's JSON has its ledger's numbers, fresh or from the cache" (
  drawn: Route,
  seed: u64,
) {
  with_server(() => {
    ann = sign_up("ann")
    for route in [drawn, samples.likely_route(seed)] {
      path = "/api/routes/{post_route(ann, route).text_at("id")}"
      expect ann.get(path).json_at("route") == json.encode(route)
      for _ in 0..2 {
        expect_ledger_of(ann.get("{path}/ledger"), route, revision: 1)
      }
    }
  })
}
