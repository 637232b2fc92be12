// These tests sign up, sign in, change a password and leave, on the real server.
import json
import tasks
import server/scenarios {
  Reply, TestClient, anonymous, checkpoint, count_writes_containing, day, power_loss, start, wait,
}
import ./browser { body_of, first_form, links_on, texts_of, Typed }
import ./client {
  credentials, password_of, post_route, sign_up, try_log_in, try_sign_up, with_server,
}
import ./samples

with scenarios

test "a browser can create an account, see its routes, and sign out and in again" {
  with_server(() => {
    var browser = anonymous().with_cookies()
    expect browser.get("/").status() == 401 and browser.get("/").contains("Create an account")
    expect browser.post("/join", credentials("ann")).contains("You have no routes yet.")
    expect post_route(client.log_in("ann")).status() == 201
    expect browser.get("/").contains("1 hop")

    signed_out = browser.post("/logout", "")
    expect signed_out.status() == 401 and not signed_out.contains("is wrong")
    wrong = browser.post("/login", "name=ann&password=not+her+password")
    expect wrong.status() == 401 and wrong.contains("The name or password is wrong.")
    expect browser.post("/login", credentials("ann")).contains("Coast")
  })
}

test "a page says why an account couldn't be created" {
  with_server(() => {
    _ = sign_up("ann")
    taken = anonymous().post("/join", credentials("ann"), :form)
    expect taken.status() == 409 and taken.contains("that's already taken")
  })
}

test "an old session needs the password to delete the account" {
  with_server(() => {
    ann = sign_up("ann")
    wait(day)
    expect ann.delete("/api/me").status() == 403
    expect ann.call("DELETE", "/api/me", `{"password":"ann password"}`).status() == 204
  })
}

const old_password = "ann password"
const new_password = "a fresh secret"

type Way = api | page

fn change(client: TestClient, way: Way, current: Str, wanted: Text?) -> Reply {
  var fields: Typed = [("password", current)]
  if wanted is some(text) { fields.push(("new_password", text)) }
  match way {
    :api => client.post("/api/password", json.encode(Map.of_pairs(fields)))
    :page => client.post("/password", body_of(fields), :form)
  }
}

fn Way.success(self) -> Int {
  if self is :api { 200 } else { 303 }
}

test "the list of routes links to a form that changes the password" {
  with_server(() => {
    expect post_route(sign_up("ann"), samples.spur()).status() == 201
    var browser = anonymous().with_cookies()
    list = browser.post("/login", credentials("ann"))
    expect links_on(list).has(("/password", "Change password"))
    expect first_form(browser.get("/password")) == ("/password", "password=&new_password=")

    refused = browser.post("/password", "password=not+her+own&new_password=a+fresh+secret")
    expect refused.contains("current password is wrong")
    expect first_form(refused) == ("/password", "password=&new_password=")
    expect browser.post("/password", "password=ann+password&new_password=a+fresh+secret")
      .contains("Spur")
  })
}

test "a new password ends the old one and every other session, and a refusal changes nothing" {
  way = each(Way.all)
  with_server(() => {
    (first, second, bo) = (sign_up("ann"), client.log_in("ann"), sign_up("bo"))
    path = "/api/routes/{post_route(first, samples.spur()).text_at("id")}"
    since = checkpoint()
    expect change(anonymous(), way, old_password, new_password).status() == 401

    refusals: List<Reply> = [
      change(first, way, "not her own", new_password),
      change(first, way, "", new_password),
      change(first, way, old_password, "short"),
    ]
    expect refusals.map(reply => reply.status()) == [403, 403, 400]
    expect first.get(path).status() == 200 and second.get(path).status() == 200
    expect try_log_in("ann", old_password).status() == 200
      and try_log_in("ann", new_password).status() == 401

    changed = change(first, way, old_password, new_password)
    expect changed.status() == way.success()
    for _ in 0..2 {
      expect first.with_login(changed).get(path).int_at("revision") == 1

      // The browser was given a new cookie, so a stolen copy of its old one ends too.
      expect second.get(path).status() == 401 and first.get(path).status() == 401
      expect try_log_in("ann", old_password).status() == 401
      expect anonymous().with_login(try_log_in("ann", new_password)).get(path).status() == 200
      expect bo.get("/").status() == 200 and client.log_in("bo").get("/").status() == 200
      power_loss()
      start([])
    }

    for password in [old_password, new_password, "not her own"] {
      expect (refusals + [changed]).all(reply => not reply.contains(password))
      expect since.places_reached(password).is_empty() and count_writes_containing(password) == 0
    }
  })
}

test "a refused change of password says why on a blank form, and the API gives the same status" {
  name = "longname99"
  cases: List<(Text, Text?, Int, Text)> = [
    ("not their own", new_password, 403, "the current password is wrong"),
    ("not their own", "short", 400, "the password is too short. It needs at least 8 characters"),
    (password_of(name), "LongName99", 400, "the password can't be the name that you sign in with"),
    (password_of(name), none, 400, "the password is missing"),
  ]

  with_server(() => {
    engineer = sign_up(name)
    for (current, wanted, status, reason) in cases {
      refused = change(engineer, :page, current, wanted)
      expect refused.status() == status
      expect texts_of(refused, "p")[0] == "Nothing was changed: {reason}."
      expect first_form(refused) == ("/password", "password=&new_password=")
      expect change(engineer, :api, current, wanted).status() == status
    }
  })
}

test "the current password can be the new one too, and the other sessions still end" {
  name = "longname99"
  with_server(() => {
    (first, second) = (sign_up(name), client.log_in(name))
    changed = change(first, :api, password_of(name), password_of(name))
    expect changed.status() == 200
    expect first.with_login(changed).get("/api/routes").status() == 200
    expect second.get("/api/routes").status() == 401
  })
}

// Sign-up is the judge. It's tried under the same name, which is freed again if it's accepted.
test "a new password gets 400 exactly when sign-up would refuse it" (drawn: Text) {
  name = "Zébedee77"
  wanted: Text = each(
    drawn,
    "",
    "7 chars",
    "iloveyou",
    "ab1".repeat(2_000),
    name,
    " ZÉBEDEE77 ",
    "Ze\u{301}bedee77",
    "{name}!",
    "{name}\0",
  )
  way = each(Way.all)
  with_server(() => {
    joined = try_sign_up(name, wanted, :json)
    is_allowed = joined.status() == 200
    if is_allowed {
      expect anonymous().with_login(joined).delete("/api/me").status() == 204
    }

    client = anonymous().with_login(try_sign_up(name, old_password, :json))
    expect change(client, way, old_password, wanted).status()
      == if is_allowed { way.success() } else { 400 }
    current: Text = if is_allowed { wanted } else { old_password }
    expect try_log_in(name, current, :json).status() == 200
  })
}

test "of rival changes one is saved, and a login that races them doesn't outlast it" {
  with_server(() => {
    rivals = [sign_up("ann"), client.log_in("ann")]
    wanted = [new_password, "a rival secret"]
    replies = simulate(only: [], () => tasks.map_index(3, at => {
      if at == 2 {
        try_log_in("ann", old_password)
      } else {
        change(rivals[at], :api, old_password, wanted[at])
      }
    }))

    expect replies[..2].count(reply => reply.status() == 200) == 1
    for at in 0..2 {
      has_won = replies[at].status() == 200
      expect try_log_in("ann", wanted[at]).status() == if has_won { 200 } else { 401 }
      expect rivals[at].get("/").status() == 401
      if has_won {
        expect anonymous().with_login(replies[at]).get("/").status() == 200
      }
    }

    if replies[2].status() == 200 {
      expect anonymous().with_login(replies[2]).get("/").status() == 401
    }
  })
}

test "whatever fails, the password changes and the sessions end together, or neither does" {
  with_server(() => {
    (first, second) = (sign_up("ann"), client.log_in("ann"))
    reply = simulate(() => change(first, :api, old_password, new_password))

    // The server is running again now. A change that was cut off may or may not have been saved.
    is_changed = try_log_in("ann", new_password).status() == 200
    if reply.end is :status(200) { expect is_changed }
    for status in [
      try_log_in("ann", old_password).status(),
      first.get("/").status(),
      second.get("/").status(),
    ] {
      expect status == if is_changed { 401 } else { 200 }
    }
  })
}
