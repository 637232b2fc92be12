// The JSON API for an engineer's routes.
import format
import json { Json }
import server/http { Created, Request, Response, SignedIn }
import server/verbs { Verbs }
import ./catalog { Seen }
import ./hop_prediction { is_rain_missing }
import ./ledger { Line }
import ./prediction { Allowed, Factor, Prediction, Spacing }
import ./reports
import ./route { Kilometers, Meters, Route, Seconds }
import ./state { database, SavedRoute }

pub fn add_endpoints(edit router: http.Router<Text>) {
  router.read("GET /api/routes", list)
  router.read("GET /api/routes/:id", show)
  router.read("GET /api/routes/:id/ledger", show_ledger)
  router.write("DELETE /api/routes/:id", delete)

  // The body is a whole route, which may have hundreds of hops.
  router.with(http.Options { max_body: 1 << 20 }, group => {
    group.write("POST /api/routes", create)
    group.write("PUT /api/routes/:id", update)
  })
}

data ListResponse is Json { routes: List<catalog.Summary> }

fn list(caller: SignedIn<Text>, request: Request) -> ListResponse {
  ListResponse { routes: catalog.list(request, caller) }
}

data RouteResponse is Json { id: Text, revision: Int, route: Route }

fn response_for(id: Str, saved: SavedRoute) -> RouteResponse {
  RouteResponse { id, revision: saved.revision, route: saved.route }
}

fn show(caller: SignedIn<Text>, request: Request, id: Str) -> RouteResponse {
  response_for(id, catalog.find(request, caller, id))
}

fn create(caller: SignedIn<Text>, request: Request, route: Route) -> Response {
  database.write(request, caller, (state, tx) => {
    (id, saved) = catalog.add(edit state, edit tx, route)
    Created(response_for(id, saved)).respond()
  })
}

// `revision` is the one that the edit began from.
data Update is Json { revision: Int, route: Route }

fn update(caller: SignedIn<Text>, request: Request, id: Str, sent: Update) -> Response {
  database.write(request, caller, (state, tx) => {
    saved = catalog.revise(edit state, tx, id, sent.revision, _ => sent.route)
    http.json_of(200, response_for(id, saved))
  })
}

fn delete(caller: SignedIn<Text>, request: Request, id: Str, seen: Seen) -> Response {
  database.write(request, caller, (state, tx) => {
    catalog.remove(edit state, tx, id, seen.revision)
    http.empty(204)
  })
}

data DirectionResponse is Json {
  fade_outage_s: Seconds,
  separation_m: Meters?,
  allowed_separation_m: Allowed,
  spacing: Spacing,
  improvement: Factor,
}

fn direction_response(predicted: Prediction) -> DirectionResponse {
  DirectionResponse {
    fade_outage_s: predicted.beam.fade_outage_s,
    separation_m: predicted.separation,
    allowed_separation_m: predicted.allowed,
    spacing: predicted.spacing,
    improvement: predicted.improvement,
  }
}

// `outage_s`, `spare_s` and `passes` are the whole hop's.
data LineResponse is Json {
  name: Text,
  length_km: Kilometers,
  share_s: Seconds,
  fixed_share_s: Seconds?,
  go: format.Flat<DirectionResponse>,  // Its fields are written among the hop's.
  outage_s: Seconds,
  spare_s: Seconds,
  passes: Bool,
  go_outage_s: Seconds,
  return_outage_s: Seconds?,
  rain_outage_s: Seconds?,
  rain_missing: Bool,
  return_direction: DirectionResponse?,
}

fn line_response(line: Line) -> LineResponse {
  (hop, go) = (line.prediction.hop, line.prediction.go)
  LineResponse {
    name: hop.name,
    length_km: hop.length_km,
    share_s: line.share,
    fixed_share_s: hop.fixed_share_s,
    go: format.Flat(direction_response(go)),
    outage_s: line.outage,
    spare_s: line.spare(),
    passes: line.passes,
    go_outage_s: go.outage,
    return_outage_s: line.return_outage,
    rain_outage_s: hop.rain_outage_s,
    rain_missing: is_rain_missing(hop),
    return_direction: line.prediction.return_direction.map(back => direction_response(back)),
  }
}

data LedgerResponse is Json {
  name: Text,
  revision: Int,
  objective_s: Seconds,
  two_way: Bool,
  outage_s: Seconds,
  passes: Bool,
  rain_missing: Bool,
  hops: List<LineResponse>,
}

fn show_ledger(caller: SignedIn<Text>, request: Request, id: Str) -> LedgerResponse {
  report = reports.for_route(request, caller, id)
  LedgerResponse {
    name: report.name,
    revision: report.revision,
    objective_s: report.ledger.objective,
    two_way: report.ledger.two_way,
    outage_s: report.ledger.outage(),
    passes: report.ledger.passes,
    rain_missing: report.ledger.hops_missing_rain() > 0,
    hops: report.ledger.lines.map(line => line_response(line)),
  }
}
