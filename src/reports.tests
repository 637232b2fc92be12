import server/scenarios { checkpoint }
import ./client { post_route, sign_up, with_server }
import ./route { Outage, Route }
import ./samples

with scenarios

type Engineer = ann | bo
type Format = page | json | csv

// An engineer enters one of two lists of hops, under any name and objective, and reads its ledger.
data Visit { by: Engineer, has_one_hop: Bool, name: Name, objective_s: Outage, format: Format }
type Visits = List<Visit> where it.size <= 10

test "predictions are reused exactly when the same engineer has had them before" (visits: Visits) {
  with_server(() => {
    clients = Engineer.all.map(engineer => sign_up(engineer.name))
    for at, visit in visits {
      client = clients[Int(visit.by)]
      sample = if visit.has_one_hop { samples.one_hop_route() } else { samples.mixed_route() }
      entered = Route { ..sample, name: visit.name, objective_s: visit.objective_s }
      id = post_route(client, entered).text_at("id")
      path: Text = match visit.format {
        :page => "/routes/{id}"
        :json => "/api/routes/{id}/ledger"
        :csv => "/routes/{id}/ledger.csv"
      }

      since = checkpoint()
      expect client.get(path).status() == 200
      was_reused = not since.log_lines().any(line => line.contains("predict route"))
      expect was_reused == visits[..at].any(
        earlier => earlier.by == visit.by and earlier.has_one_hop == visit.has_one_hop
      )
    }
  })
}
