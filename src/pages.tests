// These tests open a route's ledger page and its CSV on the real server.
import server/scenarios { anonymous }
import ./client { post_route, sign_up, with_server }
import ./replies { csv_column }
import ./route { Route }
import ./samples

with scenarios

test "the ledger page is its owner's alone, and shows names as text" {
  with_server(() => {
    ann = sign_up("ann")
    var route = Route { ..samples.mixed_route(), name: "<b>Ridge</b>" }
    route.hops[0].name = "<i>Alder</i>"
    path = "/routes/{post_route(ann, route).text_at("id")}"
    expect ann.get("/").body.contains("href=\"{path}\"")

    shown = ann.get(path)
    expect shown.status() == 200
      and shown.contains("<b>Ridge</b>")
      and shown.contains("<i>Alder</i>")
    expect not shown.body.contains("<b>") and not shown.body.contains("<i>")
    expect sign_up("bo").get(path).status() == 404 and anonymous().get(path).status() == 401
  })
}

test "the ledger page links to its CSV, which only its owner can download" {
  with_server(() => {
    ann = sign_up("ann")
    id = post_route(ann, samples.mixed_route()).text_at("id")
    path = "/routes/{id}/ledger.csv"
    expect ann.get("/routes/{id}").body.contains(path)

    file = ann.get(path)
    expect file.header("content-type") == "text/csv; charset=utf-8"
    expect file.header("content-security-policy").contains("sandbox")
    expect file.header("content-disposition").contains("ledger-{id}-r1.csv")
    expect csv_column(file.body, "share_s") == ["12.001", "12.000", "6.000"]
    expect csv_column(file.body, "spare_s") == ["7.001", "-78.000", "2.000"]
    expect csv_column(file.body, "hop_verdict") == ["pass", "fail", "pass"]
    expect sign_up("bo").get(path).status() == 404 and anonymous().get(path).status() == 401
  })
}

test "a name that reads as a date is marked in the CSV, and nowhere else" {
  with_server(() => {
    ann = sign_up("ann")
    var route = Route { ..samples.spur(), name: "May 2027" }
    for at, name in ["MAR12", "1-Mar", "sept 9"] { route.hops[at].name = name }
    path = "/routes/{post_route(ann, route).text_at("id")}"
    file = ann.get("{path}/ledger.csv").body
    expect file.starts_with("\u{FEFF}route,")
    expect csv_column(file, "route") == ["'May 2027", "'May 2027", "'May 2027"]
    expect csv_column(file, "hop") == ["'MAR12", "'1-Mar", "'sept 9"]

    (page, ledger) = (ann.get(path), ann.get("/api{path}/ledger"))
    for name in [route.name] + route.hops.map(hop => hop.name) {
      expect page.body.contains(">{name}<") and ledger.body.contains("\"{name}\"")
    }
  })
}

test "the CSV has awkward names whole, and the bytes and headers that a spreadsheet needs" {
  with_server(() => {
    ann = sign_up("ann")
    two_lines = "Elm \"B\", 2\r\nspur"
    var route = Route { ..samples.spur(), name: "S1-EP2" }
    for at, name in ["007", "12 Mai", two_lines] { route.hops[at].name = name }
    file = ann.get("/routes/{post_route(ann, route).text_at("id")}/ledger.csv")
    expect csv_column(file.body, "route") == ["'S1-EP2", "'S1-EP2", "'S1-EP2"]
    expect csv_column(file.body, "hop") == ["'007", "12 Mai", two_lines]

    // There are four rows, and one line break in a name.
    expect file.body.starts_with("\u{FEFF}route,") and file.body.ends_with("\r\n")
    expect file.body.count("\r\n") == 5 and file.body.count("\n") == 5
    expect file.body.lines()[1].starts_with(`"'S1-EP2","1","100.000","fail","1","'007",`)
    expect file.header("content-security-policy") == "sandbox; default-src 'none'"
    expect file.header("referrer-policy") == "no-referrer"
  })
}
