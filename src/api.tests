// These tests call the JSON API of the real server.
import tasks
import server/scenarios { Reply, TestClient, anonymous, checkpoint, kill, start, stored_rows }
import ./browser { plain_text }
import ./client { post_route, put_route, sign_up, with_server }
import ./replies { csv_column, each_hops, expect_ledger_of }
import ./route { Hop, Outage, ReturnDirection }
import ./samples

with scenarios

test "a signed-in engineer can enter a route" {
  with_server(() => {
    expect post_route(anonymous()).status() == 401
    created = post_route(sign_up("ann"))
    expect created.status() == 201 and created.int_at("revision") == 1
    expect created.json_at("route") == json.encode(samples.one_hop_route())
  })
}

test "a value that's out of range or too precise is refused, by its field's name" {
  with_server(() => {
    ann = sign_up("ann")
    body = json.encode(samples.one_hop_route())
    for (good, bad, field) in [
      (`"Coast"`, `" "`, "name"),
      ("30.000", "-1", "objective_s"),
      ("30.000", "30.0001", "objective_s"),
      ("40.000", "0", "hops[0].length_km"),
      ("6.000", "6000", "hops[0].frequency_ghz"),
      ("60.00", "-0.01", "hops[0].antenna_height_m"),
      ("20.000", "31536000.001", "hops[0].fade_outage_s"),
    ] {
      refused = ann.post("/api/routes", body.replace(good, bad))
      expect refused.status() == 400 and refused.text_at("field") == field
    }

    no_hops = ann.post("/api/routes", `{"name":"Coast","objective_s":30,"hops":[]}`)
    expect no_hops.status() == 400 and no_hops.text_at("field") == "hops"
  })
}

test "a route can be listed, edited and deleted, and each step survives a crash" {
  with_server(() => {
    ann = sign_up("ann")
    id = post_route(ann).text_at("id")
    renamed = Route { ..samples.one_hop_route(), name: "Inland" }
    expect put_route(ann, id, 1, renamed).int_at("revision") == 2

    kill()
    start([])
    expect ann.get("/api/routes/{id}").json_at("route") == json.encode(renamed)
    listed = ann.get("/api/routes")
    expect listed.int_at("routes.size") == 1 and listed.text_at("routes.0.id") == id
    expect listed.text_at("routes.0.name") == "Inland" and listed.int_at("routes.0.hop_count") == 1
    expect ann.delete("/api/routes/{id}?revision=2").status() == 204

    kill()
    start([])
    expect ann.get("/api/routes/{id}").status() == 404
    expect put_route(ann, id, 2, renamed).status() == 404
    expect ann.delete("/api/routes/{id}?revision=2").status() == 404
  })
}

test "of several edits of one revision, one is saved and the others are refused" {
  with_server(() => {
    ann = sign_up("ann")
    id = post_route(ann).text_at("id")
    replies = simulate(only: [], () => tasks.map_index(3, i => {
      put_route(ann, id, 1, Route { ..samples.one_hop_route(), name: "Edit {i}" })
    }))

    expect replies.map(reply => reply.status()).sorted() == [200, 409, 409]
    winner = replies.find_where(reply => reply.status() == 200) else panic("one was saved")
    expect ann.get("/api/routes/{id}").text_at("route.name") == "Edit {winner}"
  })
}

test "whatever fails, an acknowledged route is kept and a retry doesn't save it twice" {
  with_server(() => {
    ann = sign_up("ann")
    senders = List.filled_by(3, i => ann.with_header("idempotency-key", "key-{i}"))
    replies = simulate(() => tasks.map_index(3, i => post_route(senders[i])))

    // The server is running again now. A call that was cut off has no status.
    listed = ann.get("/api/routes")
    for reply in replies {
      if reply.end is :status(201) { expect listed.contains(reply.text_at("id")) }
    }

    retries = tasks.map_index(3, i => post_route(senders[i]))
    expect retries.all(reply => reply.status() == 201)
    expect ann.get("/api/routes").int_at("routes.size") == 3
  })
}

test "the API deletes a route only by its latest revision" {
  with_server(() => {
    ann = sign_up("ann")
    id = post_route(ann).text_at("id")
    path = "/api/routes/{id}"
    expect put_route(ann, id, 1, samples.mixed_route()).status() == 200
    for revision in [1, 3] {
      stale = ann.delete("{path}?revision={revision}")
      expect stale.status() == 409 and stale.text_at("error") == "stale_revision"
    }

    for query in ["", "?revision=", "?revision=x"] {
      expect ann.delete("{path}{query}").status() == 400
      expect ann.post("/routes/{id}/delete{query}", "", :form).status() == 400
    }

    expect ann.get(path).int_at("revision") == 2
    expect ann.delete("{path}?revision=2").status() == 204
    expect ann.delete("{path}?revision=2").status() == 404
  })
}

test "the ledger has each hop's share, credit and verdict" {
  with_server(() => {
    ann = sign_up("ann")
    ledger = ann.get("/api/routes/{post_route(ann, samples.mixed_route()).text_at("id")}/ledger")
    expect ledger.json_at("objective_s") == "30.001" and ledger.json_at("outage_s") == "99.000"
    expect ledger.json_at("passes") == "false" and ledger.int_at("hops.size") == 3
    expect ledger.json_at("hops.0")
      == `{"name":"Alder to Birch","length_km":40.000,`
        + `"share_s":12.001,"fade_outage_s":90.000,"separation_m":10.00,`
        + `"allowed_separation_m":{"least":7.50,"most":22.35},"spacing":"allowed",`
        + `"improvement":18.00,"outage_s":5.000,"spare_s":7.001,"passes":true,`
        + `"go_outage_s":5.000,"rain_missing":false}`
    expect ledger.text_at("hops.1.spacing") == "too_close"
    expect ledger.json_at("hops.1.spare_s") == "-78.000"
    expect ledger.json_at("hops.1.passes") == "false"
    expect ledger.json_at("hops.2.share_s") == "6.000"
  })
}

test "any route's JSON has its ledger's numbers, fresh or from the cache" (
  drawn: Route,
  seed: u64,
) {
  with_server(() => {
    ann = sign_up("ann")
    for route in [drawn, samples.likely_route(seed)] {
      path = "/api/routes/{post_route(ann, route).text_at("id")}"
      expect ann.get(path).json_at("route") == json.encode(route)
      for _ in 0..2 {
        expect_ledger_of(ann.get("{path}/ledger"), route, revision: 1)
      }
    }
  })
}

fn values_at(reply: Reply, place: Str, names: [Str]) -> List<Text> {
  names.map(name => reply.json_at("{place}{name}"))
}

test "a second antenna does nothing against rain" {
  with_server(() => {
    ann = sign_up("ann")
    var route = Route { name: "Wet", objective_s: 30, hops: [samples.wet_hop(55, none)] }
    id = post_route(ann, route).text_at("id")
    path = "/api/routes/{id}/ledger"
    names = ["go_outage_s", "outage_s", "spare_s", "passes", "rain_missing"]
    expect values_at(ann.get(path), "hops.0.", names)
      == ["0.275", "0.275", "29.725", "true", "true"]

    cases: List<(Outage, List<Text>)> = [
      (50, ["0.025", "50.025", "-20.025", "false", "false"]),
      (29.975, ["0.025", "30.000", "0.000", "true", "false"]),
      (29.976, ["0.025", "30.001", "-0.001", "false", "false"]),
    ]

    for at, (rain, expected) in cases {
      route.hops[0] = samples.wet_hop(5, rain)
      expect put_route(ann, id, at + 1, route).status() == 200
      expect values_at(ann.get(path), "hops.0.", names) == expected
    }
  })
}

test "rain that's out of range or too precise is refused, and nothing is saved" {
  with_server(() => {
    ann = sign_up("ann")
    body = json.encode(Route { name: "Wet", objective_s: 30, hops: [samples.wet_hop(5, 50)] })
    refused = ann.post("/api/routes", body.replace("50.000", each("-1", "0.0001", "31536000.001")))
    expect refused.status() == 400 and refused.text_at("field") == "hops[0].rain_outage_s"
    expect ann.get("/api/routes").int_at("routes.size") == 0
  })
}

// Saves a route, and returns its ledger.
fn ledger_for(client: TestClient, route: Route) -> Reply {
  client.get("/api/routes/{post_route(client, route).text_at("id")}/ledger")
}

test "a hop's outage is its rain plus its worse direction's" {
  with_server(() => {
    ann = sign_up("ann")
    body = json.encode(samples.ridge()).replace(`"two_way":false,`, "")
    expect not body.contains("two_way")
    ledger = ann.get("/api/routes/{ann.post("/api/routes", body).text_at("id")}/ledger")
    names = ["share_s", "improvement", "go_outage_s", "return_outage_s", "outage_s"]
    expect values_at(ledger, "hops.0.", names) == ["20.000", "18.00", "5.000", "8.334", "10.334"]
    expect ledger.json_at("hops.0.return_direction")
      == `{"fade_outage_s":100.000,"separation_m":8.00,`
        + `"allowed_separation_m":{"least":7.20,"most":21.90},`
        + `"spacing":"allowed","improvement":12.00}`
    expect values_at(ledger, "hops.1.", ["outage_s", "rain_missing"]) == ["4.000", "false"]
    expect not ledger.json_at("hops.1").contains("return")
    expect values_at(ledger, "", ["two_way", "outage_s", "passes"]) == ["false", "14.334", "true"]
  })
}

test "one separation can be too close for the go direction, and allowed for the return" {
  with_server(() => {
    ledger = ledger_for(sign_up("ann"), samples.ridge(52.7, 47.7))
    names = ["separation_m", "spacing", "improvement"]
    expect values_at(ledger, "hops.0.", names) == ["7.30", `"too_close"`, "1.00"]
    expect values_at(ledger, "hops.0.return_direction.", names) == ["7.30", `"allowed"`, "9.99"]
    expect values_at(ledger, "hops.0.", ["go_outage_s", "return_outage_s", "outage_s", "passes"])
      == ["90.000", "10.011", "92.000", "false"]
  })
}

test "a return direction with a field missing, or a length of its own, is refused" {
  with_server(() => {
    ann = sign_up("ann")
    body = json.encode(samples.ridge())
    for (good, bad, field) in [
      (`"fade_outage_s":100.000,`, "", "fade_outage_s"),
      (`"return_direction":{`, `"return_direction":{"length_km":40,`, "length_km"),
      (`47.00,"fade_margin_db":30.0`, "47.00", "diversity.fade_margin_db"),
    ] {
      refused = ann.post("/api/routes", body.replace(good, bad))
      expect refused.status() == 400
      expect refused.text_at("field") == "hops[0].return_direction.{field}"
    }

    expect ann.get("/api/routes").int_at("routes.size") == 0
  })
}

test "a two-way objective counts both directions, and assumes a return that isn't entered" {
  with_server(() => {
    ann = sign_up("ann")
    var route = samples.ridge()
    id = post_route(ann, route).text_at("id")
    path = "/api/routes/{id}/ledger"
    expect ann.get(path).json_at("outage_s") == "14.334"

    // The hops haven't changed, so their predictions are reused.
    since = checkpoint()
    route.two_way = true
    expect put_route(ann, id, 1, route).status() == 200
    names = ["hops.0.outage_s", "hops.0.return_outage_s", "outage_s", "passes"]
    expect values_at(ann.get(path), "", names) == ["15.334", "8.334", "23.334", "true"]
    expect values_at(ann.get(path), "hops.1.", ["outage_s", "return_outage_s"])
      == ["8.000", "4.000"]
    expect not since.log_lines().any(line => line.contains("predict route"))

    route.hops[0].return_direction = none
    expect put_route(ann, id, 2, route).status() == 200
    expect values_at(ann.get(path), "", names) == ["97.000", "90.000", "105.000", "false"]

    route.two_way = false
    expect put_route(ann, id, 3, route).status() == 200
    expect values_at(ann.get(path), "", ["hops.0.outage_s", "outage_s", "passes"])
      == ["7.000", "11.000", "true"]
  })
}

test "a hop's outage isn't capped at a year" {
  year: Outage = 31_536_000
  back = ReturnDirection { frequency_ghz: 6, antenna_height_m: 60, fade_outage_s: year }
  hop = Hop { ..samples.plain_hop(40, year), rain_outage_s: year, return_direction: back }
  route = Route { name: "Dark", objective_s: year, two_way: true, hops: [hop] }
  with_server(() => {
    ledger = ledger_for(sign_up("ann"), route)
    expect values_at(ledger, "hops.0.", ["outage_s", "spare_s", "passes"])
      == ["94608000.000", "-63072000.000", "false"]
  })
}

test "fixing a short hop's share lets its route pass, in each form of the ledger" {
  with_server(() => {
    ann = sign_up("ann")
    id = post_route(ann, samples.spur()).text_at("id")
    paths: List<Text> = ["/api/routes/{id}/ledger", "/routes/{id}/ledger.csv", "/routes/{id}"]
    by_length = ann.get(paths[0])
    expect each_hops(by_length, "share_s") == ["62.500", "31.250", "6.250"]
    expect not by_length.body.contains("fixed_share_s")
    expect values_at(by_length, "", ["hops.2.spare_s", "hops.2.passes", "passes", "outage_s"])
      == ["-24.750", "false", "false", "61.000"]

    saved = put_route(ann, id, 1, samples.spur(c: 40))
    expect saved.json_at("route.hops.2.fixed_share_s") == "40.000"
    replies = paths.map(path => ann.get(path))
    (ledger, file, page) = (replies[0], replies[1].body, replies[2].body)
    expect each_hops(ledger, "share_s") == ["40.000", "20.000", "40.000"]
    expect values_at(ledger, "", ["hops.2.fixed_share_s", "passes", "outage_s"])
      == ["40.000", "true", "61.000"]
    expect ledger.body.count("fixed_share_s") == 1
    expect csv_column(file, "fixed_share_s") == ["", "", "40.000"]
    expect page.split_text("<tr>").list()[2..5].map(row => row.contains("Fixed"))
      == [false, false, true]

    kill()
    start([])
    expect paths.map(path => ann.get(path).body) == replies.map(reply => reply.body)
  })
}

test "a fixed share is its hop's share, to the millisecond, and zero is a figure" {
  cases: List<(Outage, List<Text>, List<Text>)> = [
    (31, ["46.000", "23.000", "31.000"], ["31.000", "0.000", "true"]),
    (30.999, ["46.001", "23.000", "30.999"], ["30.999", "-0.001", "false"]),
    (0, ["66.667", "33.333", "0.000"], ["0.000", "-31.000", "false"]),
  ]

  with_server(() => {
    ann = sign_up("ann")
    for (fixed, shares, figures) in cases {
      ledger = ledger_for(ann, samples.spur(c: fixed))
      expect each_hops(ledger, "share_s") == shares
      expect values_at(ledger, "hops.2.", ["fixed_share_s", "spare_s", "passes"]) == figures
    }
  })
}

test "the other hops share what one or two fixed shares leave" {
  with_server(() => {
    ann = sign_up("ann")
    one = ledger_for(ann, samples.spur(a: 50))
    expect each_hops(one, "share_s") == ["50.000", "41.667", "8.333"]
    expect each_hops(one, "passes") == ["true", "true", "false"]

    two = ledger_for(ann, samples.spur(a: 50, c: 35))
    expect each_hops(two, "share_s") == ["50.000", "15.000", "35.000"]
    expect two.json_at("passes") == "true"
  })
}

test "fixed shares may take the whole objective" {
  with_server(() => {
    ann = sign_up("ann")
    expect each_hops(ledger_for(ann, samples.spur(a: 60, c: 40)), "share_s")
      == ["60.000", "0.000", "40.000"]
    expect each_hops(ledger_for(ann, samples.spur(20, 40, 40)), "share_s")
      == ["20.000", "40.000", "40.000"]
  })
}

// Sends a route's JSON as a new route and as an edit, and returns the two refusals.
fn refusals_of(body: Str) -> List<Reply> {
  ann = sign_up("ann")
  id = post_route(ann, samples.spur()).text_at("id")
  before = stored_rows("routes")
  replies: List<Reply> = [
    ann.post("/api/routes", body),
    ann.put("/api/routes/{id}", "\{\"revision\":1,\"route\":{body}}"),
  ]

  expect replies.all(reply => reply.status() == 400) and stored_rows("routes") == before
  replies
}

test "a fixed share that's out of range or too precise is refused, and nothing is saved" {
  body = json.encode(samples.spur(c: 41)).replace("41.000", each("-1", "0.0001", "31536000.001"))
  with_server(() => {
    expect refusals_of(body).map(reply => reply.text_at("field"))
      == ["hops[2].fixed_share_s", "route.hops[2].fixed_share_s"]
  })
}

test "a route whose shares can't add up to its objective is refused, and nothing is saved" {
  (route, wrong) = each(
    (samples.spur(c: 41), "100.001"),
    (samples.spur(a: 59, c: 41), "41.001"),
    (samples.spur(29, 30, 41), "41.001"),
    (samples.spur(29, 30, 41), "40.999"),
  )

  with_server(() => {
    for reply in refusals_of(json.encode(route).replace("41.000", wrong)) {
      expect reply.contains("fixed shares must add up to at most objective_s")
    }
  })
}

// What a route's JSON, its CSV and the top of its page say of missing rain.
fn rain_warnings(client: TestClient, id: Str) -> (Text, List<Text>, Text) {
  summary = client.get("/routes/{id}").body.cut_text("Route verdict: ").1 else panic("it has one")
  (
    client.get("/api/routes/{id}/ledger").json_at("rain_missing"),
    csv_column(client.get("/routes/{id}/ledger.csv").body, "route_rain_missing"),
    plain_text(summary.cut_text("</p>").0),
  )
}

test "a route's verdict warns of a hop's missing rain, whether it passes or fails" {
  warned: List<Text> = ["true", "true", "true"]
  unwarned: List<Text> = ["false", "false", "false"]
  with_server(() => {
    ann = sign_up("ann")
    var route = samples.spur()
    id = post_route(ann, route).text_at("id")
    path = "/api/routes/{id}/ledger"
    expect rain_warnings(ann, id) == ("false", unwarned, "Fail Hops over their share: 1 of 3.")

    route.hops[2].rain_outage_s = 0
    expect put_route(ann, id, 1, route).status() == 200
    expect rain_warnings(ann, id) == ("false", unwarned, "Pass Every hop is within its share.")

    route.hops[2].rain_outage_s = none
    expect put_route(ann, id, 2, route).status() == 200
    expect rain_warnings(ann, id)
      == ("true", warned, "Pass Every hop is within its share. Rain is missing for 1 hop.")
    expect values_at(ann.get(path), "", ["passes", "outage_s"]) == ["true", "31.000"]
    expect each_hops(ann.get(path), "rain_missing") == ["false", "false", "true"]

    route.hops[0].frequency_ghz = 11
    route.objective_s = 30
    expect put_route(ann, id, 3, route).status() == 200
    expect rain_warnings(ann, id)
      == ("true", warned, "Fail Hops over their share: 2 of 3. Rain is missing for 2 hops.")
    expect each_hops(ann.get(path), "share_s") == ["18.750", "9.375", "1.875"]
  })
}
