// These tests edit a route on the real server, and compare it with a plain copy.
import json
import random
import tasks
import server/scenarios { Reply, TestClient, kill, power_loss, served_routes, start }
import ./browser {
  body_of, first_form, forms_on, links_on, open_form, second_steps_on, submit, typed_for,
}
import ./client { post_route, put_route, sign_up, with_server }
import ./replies { expect_ledger_of }
import ./route { Hop, Name, Outage, Seconds }
import ./samples

with scenarios

type HopNumber = Int where 1 <= it <= 4

type Edit =
  | replace_route(seed: u8)
  | set_objective(seconds: Outage, two_way: Bool)
  | insert_hop(number: HopNumber, seed: u8)
  | replace_hop(number: HopNumber, seed: u8)
  | remove_hop(number: HopNumber)

fn hop_from(seed: u8) -> Hop {
  var rng = random.new(seed)
  samples.likely_hop(edit rng)
}

fn send(client: TestClient, id: Str, revision: Int, change: Edit) -> Reply {
  (path, form): (Text, Text) = match change {
    :replace_route(seed) => return put_route(client, id, revision, samples.likely_route(seed))
    :set_objective(seconds, two_way) => {
      checkbox = if two_way { "&two_way=true" } else { "" }
      ("edit", "route_name=Renamed&objective_s={seconds}{checkbox}")
    }
    :insert_hop(number, seed) => ("hops/{number}/insert", body_of(typed_for(hop_from(seed))))
    :replace_hop(number, seed) => ("hops/{number}/edit", body_of(typed_for(hop_from(seed))))
    :remove_hop(number) => ("hops/{number}/remove", "")
  }

  client.post("/routes/{id}/{path}?revision={revision}", form, :form)
}

// Written plainly from README.md. Don't share code with route.stet, which this checks.
fn shares_add_up(objective: Outage, hops: [Hop]) -> Bool {
  fixed = hops.filter_map(hop => hop.fixed_share_s)
  total = fixed.sum(share => Seconds(share))
  if fixed.size == hops.size { total == objective } else { total <= objective }
}

// Makes the edit to the plain copy, unless it has to be refused. Returns the status that it's due.
fn apply(edit route: Route, change: Edit) -> Int {
  var hops: List<Hop> = copy route.hops
  match change {
    :replace_route(seed) => {
      route = samples.likely_route(seed)
      return 200
    }
    :set_objective(seconds, _) if not shares_add_up(seconds, hops) => return 400
    :set_objective(seconds, two_way) =>
      (route.name, route.objective_s, route.two_way) = ("Renamed", seconds, two_way)
    :insert_hop(number, _) if number > hops.size + 1 => return 404
    :insert_hop(number, seed) => hops.insert(number - 1, hop_from(seed))
    :replace_hop(number, _) | :remove_hop(number) if number > hops.size => return 404
    :replace_hop(number, seed) => hops[number - 1] = hop_from(seed)
    :remove_hop(_) if hops.size == 1 => return 409
    :remove_hop(number) => _ = hops.remove(number - 1)
  }

  if not shares_add_up(route.objective_s, hops) {
    return if change is :remove_hop(_) { 409 } else { 400 }
  }

  route.hops = hops
  303
}

fn expect_saved(owner: TestClient, id: Str, route: Route, revision: Int) {
  saved = owner.get("/api/routes/{id}")
  expect saved.json_at("route") == json.encode(route) and saved.int_at("revision") == revision
  expect_ledger_of(owner.get("/api/routes/{id}/ledger"), route, revision)
}

data Step { change: Edit, then_crash: Bool }
type Steps = List<Step> where it.size <= 10

test "a route and its ledger follow each edit of the latest revision, and no other" (steps: Steps) {
  with_server(() => {
    (ann, bo) = (sign_up("ann"), sign_up("bo"))
    var route = samples.mixed_route(), revision = 1
    (id, other_id) = (post_route(ann, route).text_at("id"), post_route(ann, route).text_at("id"))
    for step in steps {
      expect send(bo, id, revision, step.change).status() == 404
      for wrong in [revision - 1, revision + 1] {
        expect send(ann, id, wrong, step.change).status() == 409
      }

      status = apply(edit route, step.change)
      expect send(ann, id, revision, step.change).status() == status
      if status < 400 { revision += 1 }
      if step.then_crash {
        power_loss()
        start([])
      }

      expect_saved(ann, id, route, revision)
    }

    expect_saved(ann, other_id, samples.mixed_route(), revision: 1)
  })
}

test "an edit of a route with fixed shares is saved exactly when they can still add up" (
  change: Edit,
) {
  var route = each(samples.spur(a: 50, c: 35), samples.spur(a: 65, c: 35), samples.spur(65, 0, 35))
  with_server(() => {
    ann = sign_up("ann")
    id = post_route(ann, route).text_at("id")
    status = apply(edit route, change)
    expect send(ann, id, 1, change).status() == status
    expect_saved(ann, id, route, if status < 400 { 2 } else { 1 })
  })
}

test "of two fixed shares that race, and fit only one at a time, one is saved" {
  with_server(() => {
    ann = sign_up("ann")
    id = post_route(ann, samples.spur()).text_at("id")
    fixed = [samples.spur(a: 60), samples.spur(b: 60)]
    forms = List.filled_by(2, at => body_of(typed_for(fixed[at].hops[at])))
    replies = simulate(only: [], () => tasks.map_index(2, at => {
      ann.post("/routes/{id}/hops/{at + 1}/edit?revision=1", forms[at], :form)
    }))

    expect replies.map(reply => reply.status()).sorted() == [303, 409]
    (winner, loser) = if replies[0].status() == 303 { (0, 1) } else { (1, 0) }
    retried = ann.post("/routes/{id}/hops/{loser + 1}/edit?revision=2", forms[loser], :form)
    expect retried.status() == 400
    expect_saved(ann, id, fixed[winner], revision: 2)
  })
}

test "the list has each of an engineer's routes once, oldest first, even after an edit" {
  with_server(() => {
    (ann, bo) = (sign_up("ann"), sign_up("bo"))
    ids = ["C", "A", "B"].map(name => {
      route = Route { ..samples.one_hop_route(), name }
      expect post_route(bo, route).status() == 201
      post_route(ann, route).text_at("id")
    })

    expect send(ann, ids[0], 1, :set_objective(7, false)).status() == 303
    listed = ann.get("/api/routes")
    expect List.filled_by(listed.int_at("routes.size"), at => listed.text_at("routes.{at}.id"))
      == ids
    expect links_on(ann.get("/")).map(link => link.1)
      == ["Route Availability Ledger", "Renamed", "A", "B", "New route", "Change password"]
  })
}

// Each page that links lead to from a route's ledger, by its address, which has to contain
// `within`.
fn linked_pages(client: TestClient, id: Str, within: Str) -> Map<Text, Reply> {
  var pages = Map<Text, Reply>(), waiting = links_on(client.get("/routes/{id}"))
  while waiting.pop() is some((address, _)) {
    if not address.contains(within) or pages.has(address) { continue }
    page = client.get(address)
    expect page.status() == 200
    pages[address] = page
    waiting.append(links_on(page))
  }

  pages
}

// A page's form has a new id each time that it's opened.
fn without_form_id(page: Reply) -> Text {
  page.body.replace(first_form(page).0.cut_text("&form=").1 else panic("it has an id"), "")
}

test "a link to a hop opens the same form until the route changes, and then none" (
  first: Edit,
  second: Edit,
) {
  with_server(() => {
    ann = sign_up("ann")
    var route = samples.mixed_route(), revision = 1
    id = post_route(ann, route).text_at("id")
    for change in [first, second] {
      // There's a form for each hop, and one for each place where a hop can be added.
      pages = linked_pages(ann, id, within: "/hops/")
      expect pages.size == 2 * route.hops.size + 1

      status = apply(edit route, change)
      expect send(ann, id, revision, change).status() == status
      if status < 400 { revision += 1 }
      for address, page in pages {
        opened = ann.get(address)
        if status < 400 {
          expect opened.status() == 409
        } else {
          expect without_form_id(opened) == without_form_id(page)
        }
      }
    }
  })
}

test "once a route changes, no form that was drawn for it before does anything" (change: Edit) {
  with_server(() => {
    ann = sign_up("ann")
    var route = samples.mixed_route()
    id = post_route(ann, route).text_at("id")
    pages = linked_pages(ann, id, within: "/edit").values()
      + linked_pages(ann, id, within: "/hops/").values()
    if apply(edit route, change) >= 400 { return }
    expect send(ann, id, 1, change).status() < 400

    for page in pages {
      is_blank = first_form(page).1.starts_with("hop_name=&")
      for (address, form) in forms_on(page, if is_blank { typed_for(hop_from(0)) } else { [] }) {
        expect ann.post(address, form, :form).status() == 409
      }
    }

    expect_saved(ann, id, route, revision: 2)
  })
}

// This presses every button that a ledger's links lead to, so it covers any that are added later.
test "a button that loses a hop or a route is a second step that warns of it" (seed: u64) {
  hops =
    samples.likely_route(seed).hops.first_items(3).map(hop => Hop { ..hop, fixed_share_s: none })
  route = Route { ..samples.one_hop_route(), hops }
  with_server(() => {
    ann = sign_up("ann")
    id = post_route(ann, route).text_at("id")
    for _, page in linked_pages(ann, id, within: id) {
      if not page.body.contains("<main>") { continue }  // It's the CSV.
      for (address, form) in forms_on(page) {
        twin = post_route(ann, route).text_at("id")
        status = ann.post(address.replace(id, twin), form, :form).status()
        expect status == 303 or status == 400  // Only a form that's still blank is refused.

        left = ann.get("/api/routes/{twin}")
        is_deleted = left.status() == 404
        lost = hops.filter(hop => not left.body.contains(json.encode(hop)))
        warning = second_steps_on(page).first_where(step => step.1 == address)?.0 else ""
        expect warning.contains("can't be undone") == not lost.is_empty()
        expect is_deleted or lost.all(hop => warning.contains(hop.name))
      }
    }
  })
}

// This finds the endpoints by itself, so it covers any that are added later.
test "every write to a route refuses any revision but the latest" (drawn: Int) {
  revision = each(drawn, 1, 3)
  if revision == 2 { return }
  with_server(() => {
    ann = sign_up("ann")
    route = samples.mixed_route()
    id = post_route(ann, route).text_at("id")
    expect put_route(ann, id, 1, route).status() == 200

    writes = served_routes().filter(((method, path)) => method != "GET" and path.contains(":id"))
    expect writes.size >= 7
    form = "route_name=A&objective_s=1&{body_of(typed_for(hop_from(0)))}"
    for (method, pattern) in writes {
      address = "{pattern.replace(":id", id).replace(":number", "1")}?revision={revision}"
      reply = if method == "PUT" {
        put_route(ann, id, revision, route)
      } else {
        ann.call(method, address, form, :form)
      }

      expect reply.status() == 409
    }

    expect_saved(ann, id, route, revision: 2)
  })
}

fn one_of_each_edit() -> List<Edit> {
  [
    :replace_route(1),
    :set_objective(7, true),
    :insert_hop(2, 2),
    :replace_hop(2, 3),
    :remove_hop(2),
  ]
}

test "whatever fails, at most one of several rival edits is saved, and an acknowledged one is" {
  with_server(() => {
    ann = sign_up("ann")
    id = post_route(ann, samples.mixed_route()).text_at("id")
    changes = one_of_each_edit()
    replies = simulate(() => tasks.map_index(changes.size, at => send(ann, id, 1, changes[at])))

    // The server is running again now. An edit that was cut off may or may not have been saved.
    saved = ann.get("/api/routes/{id}")
    var winner: Route? = none
    for at, change in changes {
      var route = samples.mixed_route()
      status = apply(edit route, change)
      is_saved = saved.json_at("route") == json.encode(route)
      if replies[at].end == :status(status) { expect is_saved }
      if replies[at].end is :status(409) { expect not is_saved }
      if is_saved { winner = route }
    }

    expect_saved(ann, id, winner else samples.mixed_route(), if winner is none { 1 } else { 2 })
  })
}

test "of an edit and a delete that race, one is done and the other is refused" {
  with_server(() => {
    ann = sign_up("ann")
    id = post_route(ann, samples.mixed_route()).text_at("id")
    change = each(one_of_each_edit())
    replies = simulate(only: [], () => tasks.map_index(2, at => {
      if at == 0 { ann.delete("/api/routes/{id}?revision=1") } else { send(ann, id, 1, change) }
    }))

    var route = samples.mixed_route()
    if replies[0].status() == 204 {
      expect replies[1].status() == 404
      expect ann.get("/api/routes").int_at("routes.size") == 0
    } else {
      expect replies[0].status() == 409 and replies[1].status() == apply(edit route, change)
      expect_saved(ann, id, route, revision: 2)
    }
  })
}

// A name of any size, made of characters that a page, a browser or a form's encoding might change.
fn awkward_name(seed: u64) -> Name {
  parts = "a|é| |\t|\r|\n|\0|\u{7F}|\u{85}|\u{2028}|\"|'|<|&amp;|+|%20".split('|').list()
  var rng = random.new(seed), text = ""
  for _ in 0..rng.between(1, 120) { text.add(parts[rng.below(parts.size)]) }
  Name.of(text.first_bytes(120)) else "\0"
}

test "saving a form as it was drawn changes nothing but the revision" (
  drawn: Hop,
  objective_s: Outage,
  two_way: Bool,
  seed: u64,
) {
  name = each(drawn.name, awkward_name(seed))
  with_server(() => {
    ann = sign_up("ann")

    // A route's only hop can be fixed at nothing but the whole objective.
    hops: List<Hop> = [Hop { ..drawn, name }]
    route = Route { name, objective_s: drawn.fixed_share_s else objective_s, two_way, hops }
    id = post_route(ann, route).text_at("id")
    for page in ["edit", "hops/1/edit"] {
      expect submit(ann, open_form(ann, id, page)).status() == 303
    }

    expect_saved(ann, id, route, revision: 3)
  })
}
