// These tests run the real server on a simulated network, disk and clock.
import json
import server/access_test { Customer }
import server/request_search
import server/scenarios { Reply, TestClient, anonymous, checkpoint }
import server/two_worlds
import ./browser { first_form, forms_on, link_to }
import ./client { credentials, log_in, post_route, put_route, sign_up, with_server }
import ./route { Hop, Route }
import ./samples

with scenarios

pub const hop_form =
  "hop_name=A+to+B&length_km=40&frequency_ghz=6&antenna_height_m=60&fade_outage_s=90"

const diversity_form = "second_antenna_height_m=50&fade_margin_db=30"

const optional_form = "{diversity_form}&rain_outage_s=2&return_frequency_ghz=6.25"
  + "&return_antenna_height_m=55&return_fade_outage_s=100"
  + "&return_second_antenna_height_m=47&return_fade_margin_db=30"

const route_form = "route_name=Coast&objective_s=30"

test "a route can be created, edited and deleted by forms" {
  with_server(() => {
    ann = sign_up("ann")
    (create, blank) = first_form(ann.get("/routes/new"))
    expect blank
      == "route_name=&objective_s=&hop_name=&length_km=&frequency_ghz=&antenna_height_m="
        + "&fade_outage_s=&second_antenna_height_m=&fade_margin_db=&rain_outage_s="
        + "&return_frequency_ghz=&return_antenna_height_m=&return_fade_outage_s="
        + "&return_second_antenna_height_m=&return_fade_margin_db=&fixed_share_s="
    body = "{route_form}&{hop_form}&{diversity_form}"
    path = ann.post(create, body, :form).header("location")
    expected = Route { ..samples.one_hop_route(), hops: [samples.spaced_hop(50, 30)] }
    expect ann.get("/api{path}").json_at("route") == json.encode(expected)

    (update, current) = first_form(ann.get("{path}/edit"))
    expect ann.post(update, current.replace("30.000", "4.999"), :form).header("location") == path
    expect ann.post(update, current, :form).contains("the route has changed since you loaded it")
    expect ann.get("/api{path}").json_at("route")
      == json.encode(Route { ..expected, objective_s: 4.999 })

    expect ann.post("{path}/delete?revision=2", "", :form).header("location") == "/"
    expect ann.get(path).status() == 404
  })
}

test "changing a number by a form leaves a name of two lines as it was" {
  with_server(() => {
    ann = sign_up("ann")
    var route = Route { ..samples.one_hop_route(), name: "Site 1\n2 GHz spur" }
    route.hops[0].name = "Site 1\r\n2 GHz spur"
    id = post_route(ann, route).text_at("id")
    (update, current) = first_form(ann.get("/routes/{id}/{each("edit", "hops/1/edit")}"))
    expect ann.post(update, current.replace("0.000", "1"), :form).status() == 303

    saved = ann.get("/api/routes/{id}")
    expect saved.text_at("route.name") == route.name
    expect saved.text_at("route.hops.0.name") == route.hops[0].name
  })
}

test "hops can be added, edited and removed by forms, and the ledger follows" {
  with_server(() => {
    ann = sign_up("ann")
    path = "/routes/{post_route(ann).text_at("id")}"
    expect ann.get(path).body.contains("{path}/hops/2/insert")
    (insert, _) = first_form(ann.get("{path}/hops/2/insert"))
    expect ann.post(insert, "{hop_form}&{diversity_form}", :form).header("location") == path
    expect ann.post(insert, hop_form, :form).status() == 409  // A second click adds no second hop.
    expect ann.get("/api{path}").json_at("route.hops.1") == json.encode(samples.spaced_hop(50, 30))
    expect ann.get("/api{path}/ledger").json_at("hops.1.share_s") == "15.000"

    // The form comes filled in, so changing one field keeps the rest.
    expect ann.get(path).body.contains("{path}/hops/2/edit")
    (update, current) = first_form(ann.get("{path}/hops/2/edit"))
    expect ann.post(update, current.replace("50.00", "55"), :form).status() == 303
    expect ann.get("/api{path}").json_at("route.hops.1") == json.encode(samples.spaced_hop(55, 30))
    expect ann.get(path).contains("No credit: too close")

    remove = "{path}/hops/1/remove?revision=3"
    expect ann.get("{path}/hops/1/edit").body.contains(remove)
    expect ann.post(remove, "", :form).status() == 303
    expect ann.post(remove, "", :form).status() == 409
    expect ann.get("/api{path}").json_at("route.hops")
      == "[{json.encode(samples.spaced_hop(55, 30))}]"
    expect ann.get("{path}/hops/2/edit").status() == 404
    expect ann.get("{path}/hops/3/insert").status() == 404
  })
}

test "an old ledger's links don't lead to another hop, or add one in the middle" {
  with_server(() => {
    ann = sign_up("ann")
    path = "/routes/{post_route(ann, samples.mixed_route()).text_at("id")}"
    old_ledger = ann.get(path)

    // In another tab, she adds a first hop, which moves the others down.
    expect ann.post("{path}/hops/1/insert?revision=1", hop_form, :form).status() == 303
    opened = ann.get(link_to(old_ledger, each("Birch to Cedar", "Add a hop")))
    expect opened.status() == 409 and opened.contains("the route has changed since you loaded it")
  })
}

test "an old page's Delete is refused, and a fresh page's works" {
  with_server(() => {
    (ann, bo) = (sign_up("ann"), sign_up("bo"))
    path = "/routes/{post_route(ann).text_at("id")}"
    (old_delete, _) = forms_on(ann.get("{path}/edit"))[1]

    // In another tab, she adds a hop.
    expect ann.post("{path}/hops/2/insert?revision=1", hop_form, :form).status() == 303
    refused = ann.post(old_delete, "", :form)
    expect refused.status() == 409 and refused.contains("the route has changed since you loaded it")
    expect ann.get("/api{path}").int_at("route.hops.size") == 2

    for revision in [1, 2] {
      for (method, real, missing) in [
        ("POST", "{path}/delete", "/routes/missing/delete"),
        ("DELETE", "/api{path}", "/api/routes/missing"),
      ] {
        reply = bo.call(method, "{real}?revision={revision}", "")
        expect reply.status() == 404
        expect reply.body == bo.call(method, "{missing}?revision={revision}", "").body
      }
    }

    (fresh_delete, _) = forms_on(ann.get("{path}/edit"))[1]
    expect ann.post(fresh_delete, "", :form).header("location") == "/"
    expect ann.get(path).status() == 404
  })
}

test "a form's mistakes are named, and nothing is saved" {
  with_server(() => {
    ann = sign_up("ann")
    too_long = ann.post("/routes", "{route_form}&{hop_form.replace("=40", "=40000")}", :form)
    expect too_long.status() == 400 and too_long.contains("<li>Length (km) must be")
    half = ann.post(
      "/routes",
      "{route_form}&{hop_form}&second_antenna_height_m=50&fade_margin_db=",
      :form,
    )
    expect half.status() == 400 and half.contains("Fade margin (dB) is needed too")
    expect ann.get("/api/routes").int_at("routes.size") == 0
  })
}

test "another site can't submit a form for an engineer" {
  with_server(() => {
    var browser = anonymous().with_cookies()
    expect browser.post("/join", credentials("ann")).status() == 200
    expect browser.post_cross_site("/routes", "{route_form}&{hop_form}").status() == 403
    expect browser.post("/routes", "{route_form}&{hop_form}").contains("Route verdict")
  })
}

// Creates one engineer with some routes. The tests that use this find each endpoint by themselves,
// but an edit needs the latest revision, so this shows them one of each kind.
fn set_up_customer(name: Str) -> Customer {
  (owner, spare) = (sign_up(name), log_in(name))

  // These are for other accounts, or replaying them would sign the owner out of every later edit.
  for at, address in ["/api/password", "/password"] {
    body = "password={name}{at}+password&new_password=a+fresh+secret"
    expect sign_up("{name}{at}").post(address, body, :form).status() == [200, 303][at]
  }

  hops = samples.mixed_route().hops + [Hop { ..samples.ridge().hops[0], fixed_share_s: 4 }]
  route = Route { ..samples.mixed_route(), name, two_way: true, hops }
  expect put_route(owner, post_route(owner, route).text_at("id"), 1, route).status() == 200
  form = "route_name={name}&objective_s=30&two_way=true&{hop_form}&{optional_form}"
  path = owner.post("/routes", form, :form).header("location")
  for (edit_path, body) in [
    ("edit?revision=1", "route_name={name}&objective_s=9&two_way=true"),
    ("hops/1/insert?revision=2", "{hop_form}&{optional_form}&fixed_share_s=2"),
    ("hops/1/edit?revision=3", "{hop_form}&{optional_form}&fixed_share_s=4"),
    ("hops/1/remove?revision=4", ""),
  ] {
    expect owner.post("{path}/{edit_path}", body, :form).status() == 303
  }

  Customer { people: [owner], leavers: [(spare, spare.new_request("POST", "/api/logout", ""))] }
}

fn hop_links(id: Str, revision: Int) -> List<Text> {
  ["insert", "edit"].map(page => Text("/routes/{id}/hops/1/{page}?revision={revision}"))
}

// `two_worlds` can't share this set-up, since it would try every three words in a link's inputs.
fn set_up_with_links(name: Str) -> Customer {
  customer = set_up_customer(name)
  owner = customer.people[0]
  id = post_route(owner, Route { ..samples.mixed_route(), name }).text_at("id")
  for link in hop_links(id, 1) { expect owner.get(link).status() == 200 }
  customer
}

test "each endpoint keeps engineers apart" {
  set_time_limit(5m)
  access_test.run(with_server, set_up_with_links, [
    :shared_reply("GET /routes/new"),  // These two are blank forms.
    :shared_reply("GET /password"),
    :shared_input("PUT /api/routes/:id", "name"),  // Two engineers' routes may share a name.
  ])
}

// Sends each kind of edit and delete for revision 1 of a route.
fn try_every_edit(client: TestClient, id: Str) -> List<Reply> {
  [
    put_route(client, id, 1, samples.one_hop_route()),
    client.post("/routes/{id}/edit?revision=1", route_form, :form),
    client.post("/routes/{id}/hops/1/insert?revision=1", hop_form, :form),
    client.post("/routes/{id}/hops/1/edit?revision=1", hop_form, :form),
    client.post("/routes/{id}/hops/1/remove?revision=1", "", :form),
    client.post("/routes/{id}/delete?revision=1", "", :form),
    client.delete("/api/routes/{id}?revision=1"),
  ]
}

test "nobody else can edit Ann's route, even with its id and revision" {
  with_server(() => {
    ann = sign_up("ann")
    id = post_route(ann, samples.mixed_route()).text_at("id")
    before = ann.get("/api/routes/{id}").body
    for (outsider, refusal) in [(sign_up("bo"), 404), (anonymous(), 401)] {
      for reply in try_every_edit(outsider, id) {
        expect reply.status() == refusal and not reply.contains("Ridge")
      }
    }

    expect ann.get("/api/routes/{id}").body == before
  })
}

// Ann enters her route in only one of two worlds, and the others must be sent the same in both.
test "nobody else can tell that Ann has a route" {
  set_time_limit(120s)
  two_worlds.run(with_server, worlds => {
    (ann, bo) = (set_up_customer("ann").people[0], set_up_customer("bo").people[0])
    created = worlds.secretly(owner: ann, outsiders: [bo, anonymous()], () => post_route(ann))

    // The test can't match an id with its revision by itself.
    id = created.text_at("id")
    _ = try_every_edit(bo, id)
    worlds.also_get(hop_links(id, 1) + hop_links(id, 2))
  })
}

const edit_endpoints: [Str] = [
  "PUT /api/routes/:id",
  "POST /routes/:id/edit",
  "POST /routes/:id/hops/:number/insert",
  "POST /routes/:id/hops/:number/edit",
  "POST /routes/:id/hops/:number/remove",
]

// The log has "attempt ID ENDPOINT" for each write, and then "not done ID" if it's refused.
fn accepted_count(log: [Text], endpoint: Str) -> Int {
  log.count(line => {
    attempt = line.strip_prefix("audit: attempt ") else return false
    id = attempt.cut(' ').0
    attempt.starts_with("{id} {endpoint} ")
      and not log.any(other => other.starts_with("audit: not done {id} "))
  })
}

// This fails if a generated request breaks a rule in state.stet, causes a panic or gets a 500. It
// also fails unless the search gets each kind of edit accepted, since a refusal breaks no rule.
test "no sequence of requests breaks a rule" (seed: request_search.Seed) {
  set_time_limit(120s)
  var accepted = Set<Text>()
  request_search.run(
    scene => with_server(() => {
      since = checkpoint()
      scene()
      log = since.log_lines()

      // Each customer's set-up makes one edit of each kind, and those don't count.
      for endpoint in edit_endpoints {
        if accepted_count(log, endpoint) > access_test.names.size { accepted.add(endpoint) }
      }
    }),
    seed,
    set_up_customer,
  )

  expect edit_endpoints.filter(endpoint => not accepted.has(endpoint)).is_empty()
}
