// These tests run the real server on a simulated network, disk and clock.
import json
import server/access_test { Customer }
import server/request_search
import server/scenarios { Reply, TestClient, anonymous, as_user, day, wait }
import ./samples

with scenarios

fn with_server(scenario: fn()) { scenarios.run(main, scenario) }

fn credentials(name: Str) -> Text { "name={name}&password={name}+password" }

fn sign_up(name: Str) -> TestClient {
  as_user(name).with_login(anonymous().post("/api/join", credentials(name), :form))
}

fn log_in(name: Str) -> TestClient {
  as_user(name).with_login(anonymous().post("/api/login", credentials(name), :form))
}

fn post_route(client: TestClient) -> Reply {
  client.post("/api/routes", json.encode(samples.one_hop_route()))
}

test "a signed-in engineer can enter a route" {
  with_server(() => {
    expect post_route(anonymous()).status() == 401
    created = post_route(sign_up("ann"))
    expect created.status() == 201 and created.int_at("revision") == 1
    expect created.json_at("route") == json.encode(samples.one_hop_route())
  })
}

test "a value that's out of range or too precise is refused, by its field's name" {
  with_server(() => {
    ann = sign_up("ann")
    body = json.encode(samples.one_hop_route())
    for (good, bad, field) in [
      (`"Coast"`, `" "`, "name"),
      ("30.000", "-1", "objective_s"),
      ("30.000", "30.0001", "objective_s"),
      ("40.000", "0", "hops[0].length_km"),
      ("6.000", "6000", "hops[0].frequency_ghz"),
      ("60.00", "-0.01", "hops[0].antenna_height_m"),
      ("20.000", "31536000.001", "hops[0].fade_outage_s"),
    ] {
      refused = ann.post("/api/routes", body.replace(good, bad))
      expect refused.status() == 400 and refused.text_at("field") == field
    }

    no_hops = ann.post("/api/routes", `{"name":"Coast","objective_s":30,"hops":[]}`)
    expect no_hops.status() == 400 and no_hops.text_at("field") == "hops"
  })
}

// Creates one engineer with a route. The tests that use this find each endpoint by themselves.
fn set_up_customer(name: Str) -> Customer {
  owner = sign_up(name)
  body = json.encode(samples.one_hop_route()).replace("Coast", name)
  expect owner.post("/api/routes", body).status() == 201
  Customer { people: [owner, log_in(name)] }
}

// This fails if a generated request breaks a rule in state.stet, causes a panic or gets a 500.
test "no sequence of requests breaks a rule" (seed: request_search.Seed) {
  request_search.run(with_server, seed, set_up_customer)
}

test "an old session needs the password to delete the account" {
  with_server(() => {
    ann = sign_up("ann")
    wait(day)
    expect ann.delete("/api/me").status() == 403
    expect ann.call("DELETE", "/api/me", `{"password":"ann password"}`).status() == 204
  })
}
