// These tests fill in forms on the real server, and read the pages that refuse them.
import json
import random
import tasks
import server/scenarios { Reply, TestClient, kill, power_loss, start, stored_rows, wait }
import ./browser {
  body_of, first_form, forms_on, link_to, links_on, open_form, submit, texts_of, Typed,
}
import ./client { post_route, put_route, sign_up, with_server }
import ./replies { each_hops }
import ./route { Hop, Route }
import ./samples

with scenarios

// Checks that `refused` is the page for a route that has changed, and lists these entries.
fn expect_listed(refused: Reply, ledger: Str, entries: List<Text>) {
  expect refused.status() == 409 and refused.contains("the route has changed since you loaded it")
  expect texts_of(refused, "td") == entries
  expect links_on(refused).any(link => link.0 == ledger)
  expect ["form", "input", "button"].all(element => texts_of(refused, element).is_empty())
}

test "a second antenna with no fade margin gets the form back, which can then be saved" {
  with_server(() => {
    ann = sign_up("ann")
    path = "/routes/{post_route(ann).text_at("id")}"
    page = ann.get("{path}/hops/1/edit")
    name = `Elm "B" <2>`
    typed: Typed = [("hop_name", name), ("length_km", "21.5"), ("second_antenna_height_m", "50")]
    refused = submit(ann, page, typed)
    expect refused.status() == 400 and first_form(refused) == first_form(page, typed)
    expect texts_of(refused, "li") == ["Fade margin (dB) is needed too, for a second antenna."]
    expect ann.get("/api{path}").int_at("revision") == 1

    expect submit(ann, refused, [("fade_margin_db", "30")]).header("location") == path
    saved = ann.get("/api{path}")
    expect saved.int_at("revision") == 2
    expect saved.json_at("route.hops.0")
      == json.encode(Hop { ..samples.spaced_hop(50, 30), name, length_km: 21.5, fade_outage_s: 20 })
  })
}

test "a fade margin with no second antenna, and a blank number, are each said to be needed" {
  with_server(() => {
    ann = sign_up("ann")
    page = ann.get("/routes/{post_route(ann).text_at("id")}/hops/1/edit")
    expect texts_of(submit(ann, page, [("fade_margin_db", "30")]), "li")
      == ["Second receive antenna's height (m) is needed too, for a second antenna."]
    expect texts_of(submit(ann, page, [("length_km", "")]), "li") == ["Length (km) is needed."]
  })
}

test "a mistake gets no form for someone else's route, or for a hop that isn't there" {
  with_server(() => {
    (ann, bo) = (sign_up("ann"), sign_up("bo"))
    id = post_route(ann).text_at("id")
    form = each("edit", "hops/1/edit", "hops/1/insert")
    missing = bo.post("/routes/missing/{form}?revision=1", "", :form)
    refused = bo.post("/routes/{id}/{form}?revision={each(1, 2)}", "", :form)
    expect refused.status() == 404 and refused.body == missing.body
    for beyond in ["hops/2/edit", "hops/3/insert"] {
      expect ann.post("/routes/{id}/{beyond}?revision=1", "", :form).status() == 404
    }
  })
}

fn valid_entries() -> Typed {
  [
    ("route_name", "Ridge"),
    ("objective_s", "30"),
    ("two_way", "Yes"),
    ("hop_name", "A to B"),
    ("length_km", "40"),
    ("frequency_ghz", "6"),
    ("antenna_height_m", "60"),
    ("fade_outage_s", "90"),
    ("second_antenna_height_m", "50"),
    ("fade_margin_db", "30"),
    ("rain_outage_s", "2"),
    ("return_frequency_ghz", "6.25"),
    ("return_antenna_height_m", "55"),
    ("return_fade_outage_s", "100"),
    ("return_second_antenna_height_m", "47"),
    ("return_fade_margin_db", "30"),
    ("fixed_share_s", "30"),
  ]
}

test "a new route is saved with every entry" {
  with_server(() => {
    ann = sign_up("ann")
    path = submit(ann, ann.get("/routes/new"), valid_entries()).header("location")
    hop = Hop { ..samples.ridge().hops[0], name: "A to B", fixed_share_s: 30 }
    expect ann.get("/api{path}").json_at("route")
      == json.encode(Route { ..samples.ridge(), two_way: true, hops: [hop] })
  })
}

test "rain, a return direction and a two-way objective can be entered and removed by forms" {
  with_server(() => {
    ann = sign_up("ann")
    var route = samples.ridge()
    path = "/routes/{post_route(ann, route).text_at("id")}"
    page = ann.get("{path}/hops/2/edit")
    typed: Typed = [("rain_outage_s", "1.5"), ("return_frequency_ghz", "6.25")]
    refused = submit(ann, page, typed)
    expect refused.status() == 400 and first_form(refused) == first_form(page, typed)
    expect texts_of(refused, "li") == [
      "Return main receive antenna's height (m) is needed too, for a return direction.",
      "Return fade outage, without diversity (seconds a year) is needed too, for a return direction.",
    ]
    expect ann.get("/api{path}").json_at("route") == json.encode(route)

    rest: Typed = [("return_antenna_height_m", "45"), ("return_fade_outage_s", "6")]
    expect submit(ann, refused, rest).status() == 303
    expect ann.get("/api{path}/ledger").json_at("hops.1.outage_s") == "7.500"

    hops = ann.get("/api{path}").json_at("route.hops")
    expect submit(ann, ann.get("{path}/edit"), [("two_way", "Yes")]).status() == 303
    ledger = ann.get("/api{path}/ledger")
    expect ledger.json_at("hops.1.outage_s") == "11.500"
      and ledger.json_at("hops.1.passes") == "false"
    expect ann.get("/api{path}").json_at("route.hops") == hops

    blanks = (typed + rest).map(entry => (entry.0, Text("")))
    expect submit(ann, ann.get("{path}/hops/2/edit"), blanks).status() == 303
    route.two_way = true
    expect ann.get("/api{path}").json_at("route") == json.encode(route)
    expect ann.get("/api{path}/ledger").json_at("hops.1.outage_s") == "8.000"

    expect submit(ann, ann.get("{path}/edit"), [("two_way", "No")]).status() == 303
    expect ann.get("/api{path}").json_at("route") == json.encode(samples.ridge())
  })
}

test "a new route's mistakes are named by their labels, in the filled form" {
  with_server(() => {
    ann = sign_up("ann")
    page = ann.get("/routes/new")
    typed = [(Text("route_name"), Text(each("   ", "")))] + valid_entries()
    unnamed = submit(ann, page, typed)
    expect unnamed.status() == 400 and first_form(unnamed) == first_form(page, typed)
    expect texts_of(unnamed, "li")
      == ["Route name is needed: the route needs a name that's more than spaces."]

    too_long = submit(ann, unnamed, [("route_name", "Ridge"), ("length_km", "1001")])
    expect too_long.status() == 400
    expect texts_of(too_long, "li") == ["Length (km) must be 0.001 to 1000."]
    expect ann.get("/api/routes").int_at("routes.size") == 0
  })
}

test "a new route's fixed share is only checked once its other fields are right" {
  with_server(() => {
    ann = sign_up("ann")
    typed: Typed = [("objective_s", "30"), ("length_km", "20.0000"), ("fixed_share_s", "10")]
    returned = submit(ann, ann.get("/routes/new"), typed + hop_d())
    expect returned.status() == 400
    expect texts_of(returned, "li") == [
      "Route name is needed: the route needs a name that's more than spaces.",
      "Length (km) has to be a number with at most 3 decimal places.",
    ]

    reason = "Fixed share (seconds a year) must be blank or exactly 30.000, "
      + "since no other hop shares the objective by length."
    expect_refused(ann, returned, [("route_name", "Link"), ("length_km", "20")], reason)
    expect ann.get("/api/routes").int_at("routes.size") == 0
  })
}

test "a returned form keeps its revision, so once the route changes it gets a list of its entries" {
  with_server(() => {
    ann = sign_up("ann")
    id = post_route(ann).text_at("id")
    typed: Typed = [("route_name", "<b>Inland</b>"), ("objective_s", "-1")]
    returned = submit(ann, ann.get("/routes/{id}/edit"), typed)
    expect returned.status() == 400

    expect put_route(ann, id, 1, samples.mixed_route()).status() == 200
    before = ann.get("/api/routes/{id}").body
    objective: Text = each("45", "-1")
    refused = submit(ann, returned, [("objective_s", objective)])
    expect_listed(refused, "/routes/{id}", ["<b>Inland</b>", objective, "No"])
    expect texts_of(refused, "th") == [
      "Route name",
      "Outage objective (seconds a year)",
      "Two-way objective (for both directions together)",
    ]
    expect ann.get("/api/routes/{id}").body == before
  })
}

fn hop_d() -> Typed {
  [
    ("hop_name", "D"),
    ("length_km", "20"),
    ("frequency_ghz", "6"),
    ("antenna_height_m", "45"),
    ("fade_outage_s", "5"),
  ]
}

test "a fixed share is entered, kept through other edits, and blanked by forms" {
  with_server(() => {
    ann = sign_up("ann")
    path = "/routes/{post_route(ann, samples.spur()).text_at("id")}"
    expect submit(ann, ann.get("{path}/hops/3/edit"), [("fixed_share_s", "40")]).status() == 303
    expect submit(ann, ann.get("{path}/hops/4/insert"), hop_d()).status() == 303
    expect each_hops(ann.get("/api{path}/ledger"), "share_s")
      == ["30.000", "15.000", "40.000", "15.000"]

    heading: Typed = [("objective_s", "120"), ("two_way", "Yes")]
    expect submit(ann, ann.get("{path}/edit"), heading).status() == 303
    raised = ann.get("/api{path}/ledger")
    expect each_hops(raised, "share_s") == ["40.000", "20.000", "40.000", "20.000"]
    expect each_hops(raised, "outage_s") == ["40.000", "20.000", "32.000", "10.000"]
    expect raised.json_at("passes") == "true"

    page = ann.get("{path}/hops/3/edit")
    expect first_form(page).1.ends_with("&fixed_share_s=40.000")
    expect submit(ann, page, [("fixed_share_s", "")]).status() == 303
    blanked = ann.get("/api{path}/ledger")
    expect each_hops(blanked, "share_s") == ["57.143", "28.572", "5.714", "28.571"]
    expect blanked.json_at("hops.2.passes") == "false"
  })
}

// Checks that the page's form comes back filled in, for this one reason, and that nothing is saved.
fn expect_refused(client: TestClient, page: Reply, typed: Typed, reason: Str) {
  before = stored_rows("routes")
  refused = submit(client, page, typed)
  expect refused.status() == 400 and first_form(refused) == first_form(page, typed)
  expect texts_of(refused, "li") == [reason] and stored_rows("routes") == before
}

test "a negative fixed share gets the filled form back" {
  with_server(() => {
    ann = sign_up("ann")
    page = ann.get("/routes/{post_route(ann, samples.spur()).text_at("id")}/hops/3/edit")
    reason = "Fixed share (seconds a year) must be 0 to 31536000."
    expect_refused(ann, page, [("fixed_share_s", "-1")], reason)
  })
}

test "a form whose shares couldn't add up is refused, with a figure that's then accepted" {
  (partly, wholly) = (samples.spur(a: 50, c: 35), samples.spur(50, 15, 35))
  (share, objective) = ("Fixed share (seconds a year)", "Outage objective (seconds a year)")
  too_much = "or the fixed shares would add up to more than the objective"
  no_other = "since no other hop shares the objective by length"
  all_fixed = "while every hop has a fixed share, so blank one of those first"
  cases: List<(Route, Text, List<Text>, Text, Text)> = [
    (partly, "hops/3/edit", ["50.001"], "50", "{share} must be at most 50.000, {too_much}."),
    (partly, "hops/1/insert", ["15.001"], "15", "{share} must be at most 15.000, {too_much}."),
    (
      partly,
      "hops/2/edit",
      ["14.999", "15.001"],
      "15",
      "{share} must be blank or exactly 15.000, {no_other}.",
    ),
    (
      wholly,
      "hops/4/insert",
      ["0.001"],
      "0",
      "{share} must be blank or exactly 0.000, {no_other}.",
    ),
    (
      partly,
      "",
      ["29.999", "30.001"],
      "30",
      "{share} must be blank or exactly 30.000, {no_other}.",
    ),
    (
      partly,
      "edit",
      ["84.999"],
      "85",
      "{objective} must be at least 85.000, which the fixed shares add up to.",
    ),
    (wholly, "edit", ["99.999", "100.001"], "100", "{objective} must be 100.000 {all_fixed}."),
  ]

  with_server(() => {
    ann = sign_up("ann")
    for (route, form, wrong, right, reason) in cases {
      id = post_route(ann, route).text_at("id")
      page = open_form(ann, id, form)
      input: Text = if form == "edit" { "objective_s" } else { "fixed_share_s" }
      for figure in wrong {
        expect_refused(ann, page, [(input, figure)] + valid_entries(), reason)
      }

      expect submit(ann, page, [(input, right)] + valid_entries()).status() == 303
    }
  })
}

type Slip = blank | spaces | negative | too_precise | too_long(Text)

fn Slip.text(self) -> Text {
  match self {
    :blank => ""
    :spaces => "  "
    :negative => "-1"
    :too_precise => "1.0001"
    // An input can't hold these three characters.
    :too_long(text) => text.replace("\r", "").replace("\n", "").replace("\0", "").first_bytes(1_000)
      + ` "<&amp;'>`.repeat(13)
  }
}

const second_antenna: [Str] = ["second_antenna_height_m", "fade_margin_db"]
const return_antenna: [Str] = ["return_second_antenna_height_m", "return_fade_margin_db"]

fn is_optional(input: Str) -> Bool {
  ["rain_outage_s", "fixed_share_s"].has(input)
    or second_antenna.has(input)
    or input.starts_with("return_")
}

// The blank inputs that others make necessary.
fn needed_too(typed: Typed) -> List<Text> {
  given = typed.filter(entry => entry.1 != "").map(entry => entry.0)
  var needed = List<Str>()
  if given.any(input => second_antenna.has(input)) { needed.extend(second_antenna) }
  if given.any(input => return_antenna.has(input)) { needed.extend(return_antenna) }
  if given.any(input => input.starts_with("return_")) {
    needed.extend(["return_frequency_ghz", "return_antenna_height_m", "return_fade_outage_s"])
  }

  needed.map(input => Text(input)).filter(input => not given.has(input))
}

fn Slip.is_wrong_in(self, input: Str) -> Bool {
  match self {
    :blank => not is_optional(input)
    :negative | :too_precise => not input.ends_with("_name")
    :spaces | :too_long(_) => true
  }
}

test "however the optional inputs are left blank, all that's missing is named at once" {
  with_server(() => {
    ann = sign_up("ann")
    page = ann.get("/routes/new")
    labels = texts_of(page, "label").map(label => Text(label.trim()))
    inputs = valid_entries().map(entry => entry.0)
    optional = inputs.filter(input => is_optional(input))
    for blanks in 0..1 << optional.size {
      typed = valid_entries().map(((input, text)) => {
        is_blank = optional.find(input) is some(bit) and ((blanks >> bit) & 1) == 1
        (input, if is_blank { Text("") } else { text })
      })

      (reply, needed) = (submit(ann, page, typed), needed_too(typed))
      expect reply.status() == if needed.is_empty() { 303 } else { 400 }
      if needed.is_empty() { continue }
      expect texts_of(reply, "li").map(reason => Text(reason.cut_text(" is needed too").0))
        == List
          .filled_by(inputs.size, at => at)
          .filter(at => needed.has(inputs[at]))
          .map(at => labels[at])
    }
  })
}

test "any form that's refused shows every entry, names each mistake and changes nothing" (
  slips: List<(u8, Slip)>,
  is_stale: Bool,
) {
  form = each("", "edit", "hops/1/edit", "hops/4/insert")
  with_server(() => {
    ann = sign_up("ann")
    id = post_route(ann, samples.mixed_route()).text_at("id")
    page = open_form(ann, id, form)
    labels = texts_of(page, "label").map(label => Text(label.trim()))
    var typed = valid_entries().filter(entry => page.body.contains("name=\"{entry.0}\""))
    expect typed.size == labels.size

    var is_wrong = List.filled(typed.size, false)
    for (place, slip) in slips {
      at = Int(place) % typed.size
      if typed[at].0 == "two_way" {
        typed[at].1 = "No"  // A checkbox can't hold a mistake.
        continue
      }

      typed[at].1 = slip.text()
      is_wrong[at] = slip.is_wrong_in(typed[at].0)
    }

    // What's partly filled in is noticed once the hop's other inputs, which come last, are right.
    if typed.find_where(entry => entry.0 == "hop_name") is some(first)
        and not is_wrong[first..].has(true) {
      needed = needed_too(typed)
      for at in first..typed.size { is_wrong[at] = needed.has(typed[at].0) }
    }

    has_changed = is_stale and form != ""
    if has_changed {
      expect put_route(ann, id, 1, samples.one_hop_route()).status() == 200
    }

    before = stored_rows("routes")
    reply = submit(ann, page, typed)
    if has_changed {
      expect_listed(reply, "/routes/{id}", typed.map(entry => entry.1))
      expect texts_of(reply, "th") == labels
    } else if is_wrong.has(true) {
      expect reply.status() == 400
      expect forms_on(reply) == [first_form(page, typed)] + forms_on(page)[1..]
      reasons = texts_of(reply, "li")
      expect reasons.size == is_wrong.count(wrong => wrong)
      expect labels.map(label => reasons.any(reason => reason.starts_with(label))) == is_wrong
    } else {
      expect reply.status() == 303
    }

    expect (stored_rows("routes") == before) == (reply.status() != 303)
  })
}

test "a new route that's refused for the quota gets a list of its entries" {
  set_time_limit(120s)
  with_server(() => {
    ann = sign_up("ann")
    for _ in 0..999 { expect post_route(ann).status() == 201 }

    // A double click on the last one that fits isn't refused.
    page = ann.get("/routes/new")
    for _ in 0..2 { expect submit(ann, page, valid_entries()).status() == 303 }

    refused = submit(ann, ann.get("/routes/new"), valid_entries())
    expect refused.status() == 409 and refused.contains("You have too many routes.")
    expect texts_of(refused, "td") == valid_entries().map(entry => entry.1)
    expect ann.get("/api/routes").int_at("routes.size") == 1_000
  })
}

fn expect_leads_to(reply: Reply, ledger: Str) {
  expect reply.status() == 303 and reply.header("location") == ledger
}

test "a form that's sent twice is saved once, and both replies lead to the ledger" {
  with_server(() => {
    ann = sign_up("ann")
    path = "/routes/{post_route(ann, samples.spur()).text_at("id")}"
    page = ann.get("{path}/hops/4/insert")
    for _ in 0..2 { expect_leads_to(submit(ann, page, hop_d()), path) }
    expect ann.get("/api{path}").int_at("revision") == 2
    expect each_hops(ann.get("/api{path}/ledger"), "share_s")
      == ["47.620", "23.810", "4.761", "23.809"]

    longer: Typed = [("length_km", "21")]
    entries: List<Text> = ["D", "21", "6", "45", "5"]
    expect_listed(submit(ann, page, longer + hop_d()), path, entries + List.filled(9, Text("")))

    edits: List<(Text, Typed)> = [("hops/4/edit", longer), ("edit", [("objective_s", "120")])]
    for (form, typed) in edits {
      opened = ann.get("{path}/{form}")
      for _ in 0..2 { expect_leads_to(submit(ann, opened, typed), path) }
    }

    saved = ann.get("/api{path}")
    expect saved.int_at("revision") == 4 and saved.json_at("route.objective_s") == "120.000"
    expect saved.json_at("route.hops.3.length_km") == "21.000"
  })
}

test "a refused form that's corrected is saved once, even if it's sent again after a restart" {
  with_server(() => {
    ann = sign_up("ann")
    path = "/routes/{post_route(ann, samples.spur()).text_at("id")}"
    too_long: Typed = [("length_km", "1001")]
    returned = submit(ann, ann.get(link_to(ann.get(path), "Add a hop")), too_long + hop_d())
    expect returned.status() == 400

    for _ in 0..2 {
      expect_leads_to(submit(ann, returned, [("length_km", "20")]), path)
    }

    kill()
    start([])
    expect_leads_to(submit(ann, returned, [("length_km", "20")]), path)
    expect submit(ann, returned, [("length_km", "20.0")]).status() == 409
    expect ann.get("/api{path}").int_at("revision") == 2
  })
}

test "a form with no id is never a repeat, and one with a bad id is refused" {
  with_server(() => {
    ann = sign_up("ann")
    insert = "/routes/{post_route(ann, samples.spur()).text_at("id")}/hops/4/insert?revision=1"
    for status in [303, 409] {
      expect ann.post(insert, body_of(hop_d()), :form).status() == status
    }

    new_route = body_of(valid_entries())
    for _ in 0..2 { expect ann.post("/routes", new_route, :form).status() == 303 }
    expect ann.get("/api/routes").int_at("routes.size") == 3
    expect ann.post("/routes?form=x", new_route, :form).status() == 400
    expect ann.get("/api/routes").int_at("routes.size") == 3
  })
}

test "a new route that's sent eight times at once is made once, and a new form makes another" {
  with_server(() => {
    ann = sign_up("ann")
    expect post_route(ann, samples.spur()).status() == 201
    page = ann.get("/routes/new")
    replies = simulate(only: [], () => tasks.map_index(8, _ => submit(ann, page, valid_entries())))
    path = replies[0].header("location")
    for reply in replies { expect_leads_to(reply, path) }
    expect ann.get("/api{path}").int_at("revision") == 1
    expect ann.get("/api/routes").int_at("routes.size") == 2

    expect submit(ann, ann.get("/routes/new"), valid_entries()).header("location") != path
    expect ann.get("/api/routes").int_at("routes.size") == 3
  })
}

// Each form that saves entries, as `open_form` names it.
const saving_forms: [Str] = ["", "edit", "hops/1/edit", "hops/2/edit", "hops/1/insert"]

// Entries that any form for Spur accepts.
fn entries_named(name: Text) -> Typed {
  [(Text("route_name"), name), (Text("hop_name"), name), (Text("fixed_share_s"), Text(""))]
    + valid_entries()
}

test "whatever fails, a form that's clicked again and again is saved once" {
  form = each("", "edit", "hops/1/edit", "hops/1/insert")
  with_server(() => {
    ann = sign_up("ann")
    id = post_route(ann, samples.spur()).text_at("id")
    page = open_form(ann, id, form)
    replies = simulate(() => tasks.map_index(3, _ => submit(ann, page, entries_named("X"))))

    // The server is running again now. A click that was cut off may or may not have been saved.
    path = submit(ann, page, entries_named("X")).header("location")
    for reply in replies {
      // The simulation also stops a request as if it had run out of memory, and that gets 413.
      :status(status) = reply.end else continue
      if status < 500 and status != 413 { expect_leads_to(reply, path) }
    }

    (routes, revision) = if form == "" { (2, 1) } else { (1, 2) }
    expect ann.get("/api/routes").int_at("routes.size") == routes
    expect ann.get("/api{path}").int_at("revision") == revision
  })
}

type Act = open | send | edit_by_api | pause | restart

data Tab { form: Text, page: Reply, revision: Int }

test "only the same entries, from the same opened form, count as a repeat" (seed: u64) {
  with_server(() => {
    ann = sign_up("ann")
    id = post_route(ann, samples.spur()).text_at("id")
    spur = "/routes/{id}"

    // `last_sent` has the tab and the name that saved each ledger's latest revision.
    var tabs = List<Tab>(), last_sent = Map<Text, (Int, Text)>(), revision = 1
    last_sent[spur] = (-1, "")

    var rng = random.new(seed)
    for _ in 0..80 {
      drawn = if rng.chance(0.5) { Act.send } else { Act.all[rng.below(Act.all.size)] }
      match if tabs.is_empty() { Act.open } else { drawn } {
        :open => {
          // It's opened twice, so that there are tabs which differ in nothing else.
          form = saving_forms[rng.below(saving_forms.size)]
          for _ in 0..2 {
            tabs.push(Tab { form, page: open_form(ann, id, form), revision })
          }
        }
        :send => {
          at = tabs.size - 1 - rng.below(min(tabs.size, 4))
          name: Text = if rng.chance(0.7) { "X" } else { "Y" }
          (tab, before) = (tabs[at], stored_rows("routes"))
          reply = submit(ann, tab.page, entries_named(name))
          if last_sent.keys().first_where(path => last_sent[path] == (at, name)) is some(path) {
            expect_leads_to(reply, path)
            expect stored_rows("routes") == before
          } else if tab.form == "" {
            expect not last_sent.has(reply.header("location"))
            last_sent[reply.header("location")] = (at, name)
          } else if tab.revision == revision {
            expect_leads_to(reply, spur)
            last_sent[spur] = (at, name)
            revision += 1
          } else {
            expect reply.status() == 409 and stored_rows("routes") == before
          }
        }
        :edit_by_api => {
          expect put_route(ann, id, revision, samples.spur()).status() == 200
          last_sent[spur] = (-1, "")
          revision += 1
        }
        :pause => wait(61s)
        :restart => {
          power_loss()
          start([])
        }
      }

      expect ann.get("/api{spur}").int_at("revision") == revision
      expect ann.get("/api/routes").int_at("routes.size") == last_sent.size
    }
  })
}

test "a double click leads to the ledger even if its first half took the last room for a hop" {
  with_server(() => {
    ann = sign_up("ann")
    route = Route { ..samples.one_hop_route(), hops: List.filled(499, samples.plain_hop(10, 1)) }
    path = "/routes/{post_route(ann, route).text_at("id")}"
    page = ann.get("{path}/hops/500/insert")
    for _ in 0..2 { expect_leads_to(submit(ann, page, hop_d()), path) }
  })
}

test "a new route's form doesn't lead to another engineer's route, or to one that's deleted" {
  with_server(() => {
    (ann, bo) = (sign_up("ann"), sign_up("bo"))
    page = ann.get("/routes/new")
    first = submit(ann, page, valid_entries()).header("location")
    expect bo.get(submit(bo, page, valid_entries()).header("location")).status() == 200
    expect ann.delete("/api{first}?revision=1").status() == 204
    expect ann.get(submit(ann, page, valid_entries()).header("location")).status() == 200
  })
}

test "changing a number by a form leaves a name of two lines as it was" {
  with_server(() => {
    ann = sign_up("ann")
    var route = Route { ..samples.one_hop_route(), name: "Site 1\n2 GHz spur" }
    route.hops[0].name = "Site 1\r\n2 GHz spur"
    id = post_route(ann, route).text_at("id")
    (update, current) = first_form(ann.get("/routes/{id}/{each("edit", "hops/1/edit")}"))
    expect ann.post(update, current.replace("0.000", "1"), :form).status() == 303

    saved = ann.get("/api/routes/{id}")
    expect saved.text_at("route.name") == route.name
    expect saved.text_at("route.hops.0.name") == route.hops[0].name
  })
}
