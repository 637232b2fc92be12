// These tests check, on the real server, when predictions are reused.
import tasks
import server/scenarios { checkpoint, day, wait }
import ./client { post_route, put_route, sign_up, with_server }
import ./route { Outage, Route }
import ./samples

with scenarios

type Engineer = ann | bo
type Format = page | json | csv

// An engineer enters one of two lists of hops, under any name and objective, and reads its ledger.
data Visit { by: Engineer, has_one_hop: Bool, name: Name, objective_s: Outage, format: Format }
type Visits = List<Visit> where it.size <= 10

test "predictions are reused exactly when the same engineer has had them before" (visits: Visits) {
  with_server(() => {
    clients = Engineer.all.map(engineer => sign_up(engineer.name))
    for at, visit in visits {
      client = clients[Int(visit.by)]
      sample = if visit.has_one_hop { samples.one_hop_route() } else { samples.mixed_route() }
      entered = Route { ..sample, name: visit.name, objective_s: visit.objective_s }
      id = post_route(client, entered).text_at("id")
      path: Text = match visit.format {
        :page => "/routes/{id}"
        :json => "/api/routes/{id}/ledger"
        :csv => "/routes/{id}/ledger.csv"
      }

      since = checkpoint()
      expect client.get(path).status() == 200
      was_reused = not since.log_lines().any(line => line.contains("predict route"))
      expect was_reused == visits[..at].any(
        earlier => earlier.by == visit.by and earlier.has_one_hop == visit.has_one_hop
      )
    }
  })
}

test "predictions are reused until a hop changes" {
  with_server(() => {
    ann = sign_up("ann")
    var route = samples.mixed_route()
    id = post_route(ann, route).text_at("id")
    path = "/api/routes/{id}/ledger"
    since = checkpoint()
    expect ann.get(path).body == ann.get(path).body
    wait(20 * day)

    // A new objective changes the shares, but not the predictions.
    route.objective_s = 100
    expect put_route(ann, id, 1, route).status() == 200
    expect ann.get(path).json_at("hops.1.share_s") == "40.000"
    expect since.log_lines().count(line => line.contains("predict route")) == 1

    route.hops[1].antenna_height_m = 65
    expect put_route(ann, id, 2, route).status() == 200
    expect ann.get(path).json_at("hops.1.outage_s") == "5.000"
    expect ann.get(path).json_at("passes") == "true"
    expect since.log_lines().count(line => line.contains("predict route")) == 2
  })
}

test "Bo's ledger isn't made quicker by Ann's having the same hops" {
  with_server(() => {
    (ann, bo) = (sign_up("ann"), sign_up("bo"))
    expect ann.get("/routes/{post_route(ann).text_at("id")}").status() == 200

    since = checkpoint()
    expect bo.get("/routes/{post_route(bo).text_at("id")}").status() == 200
    expect since.log_lines().count(line => line.contains("predict route")) == 1
  })
}

test "a ledger that's read during an edit is that of the revision that it names" {
  with_server(() => {
    ann = sign_up("ann")
    id = post_route(ann).text_at("id")
    path = "/api/routes/{id}/ledger"
    edited = Route { ..samples.one_hop_route(), hops: [samples.plain_hop(40, 31)] }
    replies = simulate(only: [], () => tasks.map_index(3, i => {
      if i == 0 { expect put_route(ann, id, 1, edited).status() == 200 }
      ann.get(path)
    }))

    expect replies[0].int_at("revision") == 2
    for reply in replies {
      expected = if reply.int_at("revision") == 1 { "20.000" } else { "31.000" }
      expect reply.json_at("outage_s") == expected
    }
  })
}
