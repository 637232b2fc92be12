// Helpers that run the real server on a simulated network, disk and clock, and call its API.
import json
import server/scenarios { BodyType, Reply, TestClient, anonymous, as_user }
import ./main
import ./route { Route }
import ./samples

pub fn with_server(scene: fn()) { scenarios.run(main.main, scene) }

// The password that an engineer signs up with.
pub fn password_of(name: Str) -> Text { "{name} password" }

// The sign-in form, as it's sent.
pub fn credentials(name: Str, password: Text? = none) -> Text {
  "name={name.percent_encode()}&password={(password else password_of(name)).percent_encode()}"
}

fn send_credentials(path: Str, name: Str, password: Text?, body_type: BodyType) -> Reply {
  body = if body_type is :form {
    credentials(name, password)
  } else {
    json.object().put("name", name).put("password", password else password_of(name)).finish()
  }

  anonymous().post(path, body, body_type)
}

pub fn try_sign_up(name: Str, password: Text? = none, body_type: BodyType = :form) -> Reply {
  send_credentials("/api/join", name, password, body_type)
}

pub fn try_log_in(name: Str, password: Text? = none, body_type: BodyType = :form) -> Reply {
  send_credentials("/api/login", name, password, body_type)
}

pub fn sign_up(name: Str) -> TestClient { as_user(name).with_login(try_sign_up(name)) }

pub fn log_in(name: Str) -> TestClient { as_user(name).with_login(try_log_in(name)) }

pub fn post_route(client: TestClient, route: Route = samples.one_hop_route()) -> Reply {
  client.post("/api/routes", json.encode(route))
}

pub fn put_route(client: TestClient, id: Str, revision: Int, route: Route) -> Reply {
  client.put(
    "/api/routes/{id}",
    json.object().put("revision", revision).put("route", route).finish(),
  )
}
