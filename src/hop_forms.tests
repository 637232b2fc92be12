import json
import server/scenarios
import ./browser { first_form, link_to, open_form, second_steps_on }
import ./client { post_route, put_route, sign_up, with_server }
import ./replies { each_hops }
import ./samples { diversity_form, hop_form }

with scenarios

fn initials(route: Route) -> Text { route.hops.map(hop => Text(hop.name[..1])).join("") }

fn new_hop() -> Hop { Hop { ..samples.plain_hop(10, 1), name: "X" } }

test "a hop can be added at the start, in the middle or at the end" {
  route = samples.mixed_route()
  expect initials(with_hop_inserted(route, 1, new_hop())) == "XABC"
  expect initials(with_hop_inserted(route, 3, new_hop())) == "ABXC"
  expect initials(with_hop_inserted(route, 4, new_hop())) == "ABCX"
  expect with_hop_inserted(route, 5, new_hop()) fails error.Error { status: 404, .. }
}

test "replacing or removing a hop leaves the others alone" {
  route = samples.mixed_route()
  expect initials(with_hop_replaced(route, 3, new_hop())) == "ABX"
  expect initials(with_hop_removed(route, 2)) == "AC"
  expect with_hop_replaced(route, 4, new_hop()) fails error.Error { status: 404, .. }
  expect with_hop_removed(route, 4) fails error.Error { status: 404, .. }
}

test "a route keeps from 1 to 500 hops" {
  expect with_hop_removed(samples.one_hop_route(), 1) fails error.Error { status: 409, .. }

  nearly_full = Route { ..samples.one_hop_route(), hops: List.filled(499, new_hop()) }
  full = with_hop_inserted(nearly_full, 500, new_hop())
  expect with_hop_inserted(full, 501, new_hop()) fails error.Error { status: 409, .. }
}

test "a hop can't be removed if no other could take its share" {
  expect with_hop_removed(samples.spur(a: 50, c: 35), 2) fails error.Error { status: 409, .. }
  expect with_hop_removed(samples.spur(50, 15, 35), 3) fails error.Error { status: 409, .. }
  expect initials(with_hop_removed(samples.spur(a: 50, c: 35), 3)) == "AB"
  expect initials(with_hop_removed(samples.spur(a: 65, c: 35), 2)) == "AC"
  expect initials(with_hop_removed(samples.spur(65, 0, 35), 2)) == "AC"
}

test "hops can be added, edited and removed by forms, and the ledger follows" {
  with_server(() => {
    ann = sign_up("ann")
    path = "/routes/{post_route(ann).text_at("id")}"
    expect ann.get(path).body.contains("{path}/hops/2/insert")
    (insert, _) = first_form(ann.get("{path}/hops/2/insert"))

    // A second click adds no second hop, and other entries from the same form are refused.
    for _ in 0..2 {
      expect ann.post(insert, "{hop_form}&{diversity_form}", :form).header("location") == path
    }

    expect ann.post(insert, hop_form, :form).status() == 409
    expect ann.get("/api{path}").int_at("route.hops.size") == 2
    expect ann.get("/api{path}").json_at("route.hops.1") == json.encode(samples.spaced_hop(50, 30))
    expect ann.get("/api{path}/ledger").json_at("hops.1.share_s") == "15.000"

    // The form comes filled in, so changing one field keeps the rest.
    expect ann.get(path).body.contains("{path}/hops/2/edit")
    (update, current) = first_form(ann.get("{path}/hops/2/edit"))
    expect ann.post(update, current.replace("50.00", "55"), :form).status() == 303
    expect ann.get("/api{path}").json_at("route.hops.1") == json.encode(samples.spaced_hop(55, 30))
    expect ann.get(path).contains("No credit: too close")

    remove = "{path}/hops/1/remove?revision=3"
    expect ann.get("{path}/hops/1/edit").body.contains(remove)
    expect ann.post(remove, "", :form).status() == 303
    expect ann.post(remove, "", :form).status() == 409
    expect ann.get("/api{path}").json_at("route.hops")
      == "[{json.encode(samples.spaced_hop(55, 30))}]"
    expect ann.get("{path}/hops/2/edit").status() == 404
    expect ann.get("{path}/hops/3/insert").status() == 404
  })
}

test "an old ledger's links don't lead to another hop, or add one in the middle" {
  with_server(() => {
    ann = sign_up("ann")
    path = "/routes/{post_route(ann, samples.mixed_route()).text_at("id")}"
    old_ledger = ann.get(path)

    // In another tab, she adds a first hop, which moves the others down.
    expect ann.post("{path}/hops/1/insert?revision=1", hop_form, :form).status() == 303
    opened = ann.get(link_to(old_ledger, each("Birch to Cedar", "Add a hop")))
    expect opened.status() == 409 and opened.contains("the route has changed since you loaded it")
  })
}

fn route_of_size(size: Int) -> Route {
  Route { ..samples.one_hop_route(), hops: List.filled(size, new_hop()) }
}

test "a full route says so and offers no new hop, until one is removed" {
  with_server(() => {
    ann = sign_up("ann")
    path = "/routes/{post_route(ann, route_of_size(500)).text_at("id")}"
    ledger = ann.get(path)
    expect not ledger.contains("Add a hop") and ledger.contains("This route is full")
    hop_page = ann.get("{path}/hops/7/edit")
    expect hop_page.status() == 200 and not hop_page.contains("Add a hop before this one")
    expect ann.get("{path}/hops/{each(1, 501)}/insert").status() == 409

    expect ann.post("{path}/hops/7/remove?revision=1", "", :form).status() == 303
    expect ann.get(path).contains("Add a hop") and not ann.get(path).contains("is full")
    expect ann.get("{path}/hops/7/edit").contains("Add a hop before this one")
  })
}

type HopCount = Int where 1 <= it <= max_hops

test "a new hop is offered, and its form opens, exactly when it can be saved" (
  drawn: HopCount,
  place: u16,
) {
  size = each(drawn, max_hops - 1, max_hops)
  number = Int(place) % size + 1
  with_server(() => {
    ann = sign_up("ann")
    path = "/routes/{post_route(ann, route_of_size(size)).text_at("id")}"
    edit_path = "{path}/hops/{number}/edit"
    pages = [ann.get(path), ann.get(edit_path), ann.post("{edit_path}?revision=1", "", :form)]
    insert_path = "{path}/hops/{each(number, size + 1)}/insert?revision=1"
    (opened, mistaken) = (ann.get(insert_path), ann.post(insert_path, "", :form))

    saved = ann.post(insert_path, hop_form, :form)
    has_room = saved.status() == 303
    expect has_room or saved.status() == 409
    for page in pages { expect page.body.contains("/insert") == has_room }
    expect pages[0].contains("is full") == not has_room
    expect (opened.status(), mistaken.status()) == if has_room { (200, 400) } else { (409, 409) }
  })
}

test "removing a hop takes a second step, which is refused if the route has changed" {
  with_server(() => {
    ann = sign_up("ann")
    id = post_route(ann, samples.spur()).text_at("id")
    page = ann.get("/routes/{id}/hops/3/edit")
    expect second_steps_on(page).size == 1 and page.body.count("/remove") == 1
    (warning, remove) = second_steps_on(page)[0]
    expect warning.contains("“C”") and warning.contains("can't be undone")

    is_edited_between = each(false, true)
    if is_edited_between { expect put_route(ann, id, 1, samples.spur()).status() == 200 }
    status = ann.post(remove, "", :form).status()
    ledger = ann.get("/api/routes/{id}/ledger")
    expect ledger.int_at("revision") == 2
    if is_edited_between {
      expect status == 409 and ledger.text_at("hops.2.name") == "C"
    } else {
      expect status == 303 and each_hops(ledger, "share_s") == ["66.667", "33.333"]
    }
  })
}

test "a route's only hop isn't offered for removal" {
  with_server(() => {
    ann = sign_up("ann")
    path = "/routes/{post_route(ann).text_at("id")}/hops/1/edit"
    for page in [ann.get(path), ann.post("{path}?revision=1", "", :form)] {
      expect page.contains("Hop 1 of Coast") and not page.body.lower_ascii().contains("remove")
    }
  })
}

test "a second step that's sent twice removes one hop, or deletes the route and then finds none" {
  with_server(() => {
    ann = sign_up("ann")
    id = post_route(ann, samples.spur()).text_at("id")
    (_, remove) = second_steps_on(open_form(ann, id, "hops/1/edit"))[0]
    for status in [303, 409] { expect ann.post(remove, "", :form).status() == status }
    ledger = ann.get("/api/routes/{id}/ledger")
    expect each_hops(ledger, "name") == [`"B"`, `"C"`]
    expect each_hops(ledger, "share_s") == ["83.334", "16.666"]

    (_, delete) = second_steps_on(open_form(ann, id, "edit"))[0]
    for status in [303, 404] { expect ann.post(delete, "", :form).status() == status }
  })
}
