// These tests create, edit and delete a route by its forms, on the real server.
import json
import server/scenarios
import ./browser { first_form, forms_on }
import ./client { post_route, sign_up, with_server }
import ./samples { diversity_form, hop_form, route_form }

with scenarios

test "a route can be created, edited and deleted by forms" {
  with_server(() => {
    ann = sign_up("ann")
    (create, blank) = first_form(ann.get("/routes/new"))
    expect blank
      == "route_name=&objective_s=&hop_name=&length_km=&frequency_ghz=&antenna_height_m="
        + "&fade_outage_s=&second_antenna_height_m=&fade_margin_db=&rain_outage_s="
        + "&return_frequency_ghz=&return_antenna_height_m=&return_fade_outage_s="
        + "&return_second_antenna_height_m=&return_fade_margin_db=&fixed_share_s="
    body = "{route_form}&{hop_form}&{diversity_form}"
    path = ann.post(create, body, :form).header("location")
    expected = Route { ..samples.one_hop_route(), hops: [samples.spaced_hop(50, 30)] }
    expect ann.get("/api{path}").json_at("route") == json.encode(expected)

    (update, current) = first_form(ann.get("{path}/edit"))
    expect ann.post(update, current.replace("30.000", "4.999"), :form).header("location") == path
    expect ann.post(update, current, :form).contains("the route has changed since you loaded it")
    expect ann.get("/api{path}").json_at("route")
      == json.encode(Route { ..expected, objective_s: 4.999 })

    expect ann.post("{path}/delete?revision=2", "", :form).header("location") == "/"
    expect ann.get(path).status() == 404
  })
}

test "a form's mistakes are named, and nothing is saved" {
  with_server(() => {
    ann = sign_up("ann")
    too_long = ann.post("/routes", "{route_form}&{hop_form.replace("=40", "=40000")}", :form)
    expect too_long.status() == 400 and too_long.contains("<li>Length (km) must be")
    half = ann.post(
      "/routes",
      "{route_form}&{hop_form}&second_antenna_height_m=50&fade_margin_db=",
      :form,
    )
    expect half.status() == 400 and half.contains("Fade margin (dB) is needed too")
    expect ann.get("/api/routes").int_at("routes.size") == 0
  })
}

test "an old page's Delete is refused, and a fresh page's works" {
  with_server(() => {
    (ann, bo) = (sign_up("ann"), sign_up("bo"))
    path = "/routes/{post_route(ann).text_at("id")}"
    (old_delete, _) = forms_on(ann.get("{path}/edit"))[1]

    // In another tab, she adds a hop.
    expect ann.post("{path}/hops/2/insert?revision=1", hop_form, :form).status() == 303
    refused = ann.post(old_delete, "", :form)
    expect refused.status() == 409 and refused.contains("the route has changed since you loaded it")
    expect ann.get("/api{path}").int_at("route.hops.size") == 2

    for revision in [1, 2] {
      for (method, real, missing) in [
        ("POST", "{path}/delete", "/routes/missing/delete"),
        ("DELETE", "/api{path}", "/api/routes/missing"),
      ] {
        reply = bo.call(method, "{real}?revision={revision}", "")
        expect reply.status() == 404
        expect reply.body == bo.call(method, "{missing}?revision={revision}", "").body
      }
    }

    (fresh_delete, _) = forms_on(ann.get("{path}/edit"))[1]
    expect ann.post(fresh_delete, "", :form).header("location") == "/"
    expect ann.get(path).status() == 404
  })
}
