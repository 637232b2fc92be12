// These tests cover the whole server: who may send each request, and that none breaks a rule. The
// scenes about one part of it are beside that part's code.
import server/access_test { Customer }
import server/request_search
import server/scenarios { Reply, TestClient, anonymous, checkpoint }
import server/two_worlds
import ./client { credentials, log_in, post_route, put_route, sign_up, with_server }
import ./route { Hop, Route }
import ./samples { hop_form, optional_form, route_form }

with scenarios

test "another site can't submit a form for an engineer" {
  with_server(() => {
    var browser = anonymous().with_cookies()
    expect browser.post("/join", credentials("ann")).status() == 200
    expect browser.post_cross_site("/routes", "{route_form}&{hop_form}").status() == 403
    expect browser.post("/routes", "{route_form}&{hop_form}").contains("Route verdict")
  })
}

// Creates one engineer with some routes. The tests that use this find each endpoint by themselves,
// but an edit needs the latest revision, so this shows them one of each kind.
fn set_up_customer(name: Str) -> Customer {
  (owner, spare) = (sign_up(name), log_in(name))

  // These are for other accounts, or replaying them would sign the owner out of every later edit.
  for at, address in ["/api/password", "/password"] {
    body = "password={name}{at}+password&new_password=a+fresh+secret"
    expect sign_up("{name}{at}").post(address, body, :form).status() == [200, 303][at]
  }

  hops = samples.mixed_route().hops + [Hop { ..samples.ridge().hops[0], fixed_share_s: 4 }]
  route = Route { ..samples.mixed_route(), name, two_way: true, hops }
  expect put_route(owner, post_route(owner, route).text_at("id"), 1, route).status() == 200
  form = "route_name={name}&objective_s=30&two_way=true&{hop_form}&{optional_form}"
  path = owner.post("/routes", form, :form).header("location")
  for (edit_path, body) in [
    ("edit?revision=1", "route_name={name}&objective_s=9&two_way=true"),
    ("hops/1/insert?revision=2", "{hop_form}&{optional_form}&fixed_share_s=2"),
    ("hops/1/edit?revision=3", "{hop_form}&{optional_form}&fixed_share_s=4"),
    ("hops/1/remove?revision=4", ""),
  ] {
    expect owner.post("{path}/{edit_path}", body, :form).status() == 303
  }

  Customer { people: [owner], leavers: [(spare, spare.new_request("POST", "/api/logout", ""))] }
}

fn hop_links(id: Str, revision: Int) -> List<Text> {
  ["insert", "edit"].map(page => Text("/routes/{id}/hops/1/{page}?revision={revision}"))
}

// `two_worlds` can't share this set-up, since it would try every three words in a link's inputs.
fn set_up_with_links(name: Str) -> Customer {
  customer = set_up_customer(name)
  owner = customer.people[0]
  id = post_route(owner, Route { ..samples.mixed_route(), name }).text_at("id")
  for link in hop_links(id, 1) { expect owner.get(link).status() == 200 }
  customer
}

test "each endpoint keeps engineers apart" {
  set_time_limit(5m)
  access_test.run(with_server, set_up_with_links, [
    :shared_reply("GET /routes/new"),  // These two are blank forms.
    :shared_reply("GET /password"),
    :shared_input("PUT /api/routes/:id", "name"),  // Two engineers' routes may share a name.
  ])
}

// Sends each kind of edit and delete for revision 1 of a route.
fn try_every_edit(client: TestClient, id: Str) -> List<Reply> {
  [
    put_route(client, id, 1, samples.one_hop_route()),
    client.post("/routes/{id}/edit?revision=1", route_form, :form),
    client.post("/routes/{id}/hops/1/insert?revision=1", hop_form, :form),
    client.post("/routes/{id}/hops/1/edit?revision=1", hop_form, :form),
    client.post("/routes/{id}/hops/1/remove?revision=1", "", :form),
    client.post("/routes/{id}/delete?revision=1", "", :form),
    client.delete("/api/routes/{id}?revision=1"),
  ]
}

test "nobody else can edit Ann's route, even with its id and revision" {
  with_server(() => {
    ann = sign_up("ann")
    id = post_route(ann, samples.mixed_route()).text_at("id")
    before = ann.get("/api/routes/{id}").body
    for (outsider, refusal) in [(sign_up("bo"), 404), (anonymous(), 401)] {
      for reply in try_every_edit(outsider, id) {
        expect reply.status() == refusal and not reply.contains("Ridge")
      }
    }

    expect ann.get("/api/routes/{id}").body == before
  })
}

// Ann enters her route in only one of two worlds, and the others must be sent the same in both.
test "nobody else can tell that Ann has a route" {
  set_time_limit(120s)
  two_worlds.run(with_server, worlds => {
    (ann, bo) = (set_up_customer("ann").people[0], set_up_customer("bo").people[0])
    created = worlds.secretly(owner: ann, outsiders: [bo, anonymous()], () => post_route(ann))

    // The test can't match an id with its revision by itself.
    id = created.text_at("id")
    _ = try_every_edit(bo, id)
    worlds.also_get(hop_links(id, 1) + hop_links(id, 2))
  })
}

const edit_endpoints: [Str] = [
  "PUT /api/routes/:id",
  "POST /routes/:id/edit",
  "POST /routes/:id/hops/:number/insert",
  "POST /routes/:id/hops/:number/edit",
  "POST /routes/:id/hops/:number/remove",
]

// The log has "attempt ID ENDPOINT" for each write, and then "not done ID" if it's refused.
fn accepted_count(log: [Text], endpoint: Str) -> Int {
  log.count(line => {
    attempt = line.strip_prefix("audit: attempt ") else return false
    id = attempt.cut(' ').0
    attempt.starts_with("{id} {endpoint} ")
      and not log.any(other => other.starts_with("audit: not done {id} "))
  })
}

// This fails if a generated request breaks a rule in state.stet, causes a panic or gets a 500. It
// also fails unless the search gets each kind of edit accepted, since a refusal breaks no rule.
test "no sequence of requests breaks a rule" (seed: request_search.Seed) {
  set_time_limit(120s)
  var accepted = Set<Text>()
  request_search.run(
    scene => with_server(() => {
      since = checkpoint()
      scene()
      log = since.log_lines()

      // Each customer's set-up makes one edit of each kind, and those don't count.
      for endpoint in edit_endpoints {
        if accepted_count(log, endpoint) > access_test.names.size { accepted.add(endpoint) }
      }
    }),
    seed,
    set_up_customer,
  )

  expect edit_endpoints.filter(endpoint => not accepted.has(endpoint)).is_empty()
}
