import json
import tasks
import server/scenarios {
  Reply, anonymous, checkpoint, count_writes_containing, hour, kill, minute, run_command, start,
  wait,
}
import ./client { credentials, log_in, password_of, post_route, sign_up, try_log_in, with_server }

with scenarios

const code = "ridge-2027"

// Runs a scene on a server that Ann joined before it had a code.
fn with_code_set(scene: fn()) {
  with_server(() => {
    expect post_route(sign_up("ann")).status() == 201
    start(["JOIN_CODE={code}"])
    scene()
  })
}

type Way = api_json | api_form | page

fn join(way: Way, name: Str, sent: Text?) -> Reply {
  var body = json.object().put("name", name).put("password", password_of(name))
  var form = credentials(name)
  if sent is some(text) {
    body = body.put("join_code", text)
    form.add("&join_code={text.percent_encode()}")
  }

  match way {
    :api_json => anonymous().post("/api/join", body.finish())
    :api_form => anonymous().post("/api/join", form, :form)
    :page => anonymous().post("/join", form, :form)
  }
}

test "a join code is needed to make an account, but not to sign in" {
  with_code_set(() => {
    expect log_in("ann").get("/api/routes").int_at("routes.size") == 1
    var browser = anonymous().with_cookies()
    expect browser.post("/login", "name=ann&password=ann+password&join_code=").contains("Coast")

    way = each(Way.all)
    refused = join(way, "bo", none)
    expect refused.status() == 403 and refused.contains("the join code is missing or wrong")
    for wrong in ["Ridge-2027", "", "ridge-202", "ridge-20277", " {code}", "{code}\n", "{code}\0"] {
      // It's the same for a name that's free, taken or not allowed.
      for name in ["bo", "ann", ""] {
        reply = join(way, name, wrong)
        expect reply.status() == 403 and reply.body == refused.body
      }
    }

    expect try_log_in("bo").status() == 401
    expect join(way, "ann", code).status() == 409
    expect join(way, "bo", code).status() == if way is :page { 303 } else { 200 }

    start(["JOIN_CODE=another"])
    expect try_log_in("bo").status() == 200 and join(way, "cy", code).status() == 403
  })
}

test "no other text is taken for the code" (sent: Text, way: Way) {
  with_code_set(() => {
    expect sent == code
      or (join(way, "bo", sent).status() == 403 and try_log_in("bo").status() == 401)
  })
}

test "a request that has no readable code gets 403" {
  with_code_set(() => {
    body = each("", "[", `{"name":"bo"}`, `{"name":"bo","password":"bo password","join_code":true}`)
    expect anonymous().post(each("/api/join", "/join"), body).status() == 403
  })
}

test "the form has a field for the code only while one is set" {
  field = `name="join_code"`
  with_server(() => {
    expect not anonymous().get("/").body.contains(field)
    expect join(each(Way.all), "bo", "ignored").status() < 400

    start(["JOIN_CODE={code}"])
    expect anonymous().get("/").body.contains(field)
  })
}

test "the code is in no page, reply, log or file" {
  with_server(() => {
    since = checkpoint()
    start(["JOIN_CODE={code}"])
    way = each(Way.all)
    for reply in [
      anonymous().get("/"),
      anonymous().post("/login", "name=bo&password=bo+password&join_code={code}", :form),
      join(way, "bo", "{code}8"),
      join(way, "", code),
      join(way, "bo", code),
      join(way, "bo", code),
    ] {
      expect not reply.contains(code)
    }

    expect since.places_reached(code).is_empty() and count_writes_containing(code) == 0
  })
}

test "guesses are limited, even together, and then the right code is refused like the rest" {
  set_time_limit(120s)
  with_code_set(() => {
    guesses = tasks
      .map_index(5, _ => {
        List.filled_by(121, at => join(Way.all[at % 3], "bo", "guess {at}").status())
      })
      .flat_map(statuses => statuses)
    expect guesses.count(status => status == 403) == 600
    expect guesses.count(status => status == 429) == 5

    for way in Way.all { expect join(way, "bo", code).status() == 429 }
    expect try_log_in("ann").status() == 200 and try_log_in("bo").status() == 401
    wait(minute)
    expect join(:api_json, "bo", code).status() == 200
  })
}

test "the server doesn't start with an empty code" {
  with_server(() => {
    kill()
    ended = run_command("JOIN_CODE=")
    expect ended.exit_code == 2 and ended.stderr.contains("JOIN_CODE: is empty")
  })
}
