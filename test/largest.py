#!/usr/bin/env python3
"""Runs the built server with the largest route and the most routes that it allows, and kills it."""
import csv
import io
import json
import re
import time
from concurrent.futures import ThreadPoolExecutor
from decimal import Decimal

from harness import Server, call


def timed(method, path, status, body=None):
    began = time.monotonic()
    text = call(method, path, status, body)
    print(f"{method} {path}: {len(text)} characters in {time.monotonic() - began:.3f} s")
    return text


def hop(number):
    return {
        "name": f"{number:03}" + '"' * 117,  # Every format has to escape a quote.
        "length_km": 1000 - number % 7,
        "frequency_ghz": 300,
        "antenna_height_m": 10_000,
        "fade_outage_s": 31_536_000,
        "diversity": {"antenna_height_m": 9_990 if number % 2 else 0, "fade_margin_db": 100},
        "rain_outage_s": 31_536_000,
        "return_direction": {
            "frequency_ghz": 299.999,
            "antenna_height_m": 9_999.99,
            "fade_outage_s": 31_535_000,
            "diversity": {"antenna_height_m": 9_989.99, "fade_margin_db": 100},
        },
    }


def shares_by_length(objective_ms, lengths):
    shares = [objective_ms * length // sum(lengths) for length in lengths]
    longest_first = sorted(range(len(lengths)), key=lambda at: -lengths[at])
    for at in longest_first[: objective_ms - sum(shares)]:
        shares[at] += 1
    return [Decimal(share) / 1000 for share in shares]


def expected_shares(route):
    fixed = [hop.get("fixed_share_s") for hop in route["hops"]]
    left = route["objective_s"] - sum(share for share in fixed if share is not None)
    lengths = [hop["length_km"] for hop in route["hops"] if "fixed_share_s" not in hop]
    others = iter(shares_by_length(left * 1000, lengths))
    return [next(others) if share is None else share for share in fixed]


def check_ledger(path, route):
    """Returns the ledger's JSON, CSV and page."""
    addresses = [f"/api{path}/ledger", f"{path}/ledger.csv", path]
    as_json, as_csv, page = [timed("GET", address, 200) for address in addresses]
    shares = expected_shares(route)
    ledger = json.loads(as_json, parse_float=Decimal)
    assert [line["share_s"] for line in ledger["hops"]] == shares
    go_outages = [31_536_000, 157_680] * 250
    outages = [31_536_000 + go + 157_675 for go in go_outages]
    assert [line["go_outage_s"] for line in ledger["hops"]] == go_outages
    assert [line["outage_s"] for line in ledger["hops"]] == outages
    assert ledger["two_way"] and ledger["outage_s"] == sum(outages)

    rows = list(csv.DictReader(io.StringIO(as_csv)))
    assert [Decimal(row["share_s"]) for row in rows] == shares
    assert [row["hop"] for row in rows] == [h["name"] for h in route["hops"]]
    assert [Decimal(row["outage_s"]) for row in rows] == outages
    assert page.count('<th scope="row">') == 500
    assert page.count("Fixed") == sum("fixed_share_s" in hop for hop in route["hops"])
    return as_json, as_csv, page


def click_eight_times(page, form):
    """Opens a page, and sends its form eight times at once. Each must lead to the same ledger."""
    address = re.search(r'<form method="post" action="([^"]*)"', call("GET", page, 200))[1]
    with ThreadPoolExecutor(8) as pool:
        [ledger] = set(pool.map(lambda _: call("POST", address, 200, form), range(8)))
    return ledger


with Server() as server:
    call("POST", "/api/join", 200, {"name": "ann", "password": "a long password"})
    hops = [hop(n) for n in range(500)]
    route = {"name": '"' * 120, "objective_s": 31_536_000, "two_way": True, "hops": hops}
    path = "/routes/" + json.loads(timed("POST", "/api/routes", 201, route))["id"]
    check_ledger(path, route)
    call("POST", "/api/routes", 400, {**route, "hops": route["hops"] + [hop(500)]})

    # Every second hop is fixed, at 12,500,000 s in all.
    mixed_hops = [{**hop(n), "fixed_share_s": 200 * n} if n % 2 else hop(n) for n in range(500)]
    mixed = {**route, "hops": mixed_hops}
    fixed = "/routes/" + json.loads(timed("POST", "/api/routes", 201, mixed))["id"]
    check_ledger(fixed, mixed)
    hop_form = "hop_name=A&length_km=1&frequency_ghz=1&antenna_height_m=1&fade_outage_s=1"
    for address, form, reason in [
        ("hops/1/edit", f"{hop_form}&fixed_share_s=31536000", "must be at most 19036000.000"),
        ("edit", "route_name=A&objective_s=0", "must be at least 12500000.000"),
    ]:
        assert reason in timed("POST", f"{fixed}/{address}?revision=1", 400, form)
    timed("POST", f"{fixed}/hops/1/remove?revision=1", 200, "")
    timed("POST", f"{fixed}/hops/500/insert?revision=2", 200, f"{hop_form}&fixed_share_s=19036000")
    wet_form = hop_form.replace("frequency_ghz=1", "frequency_ghz=10")
    ledger = click_eight_times(f"{fixed}/hops/500/edit", wet_form)
    assert "Revision 4." in ledger and "Rain is missing for 1 hop." in ledger
    call("DELETE", f"/api{fixed}?revision=4", 204)

    dated_hops = [{**each, "name": f"{n:0117}MAR"} for n, each in enumerate(hops)]
    for each in dated_hops:
        del each["rain_outage_s"]
    created = call("POST", "/api/routes", 201, {**route, "hops": dated_hops})
    dated = "/routes/" + json.loads(created)["id"]
    rows = csv.DictReader(io.StringIO(timed("GET", f"{dated}/ledger.csv", 200)))
    cells = [(row["hop"], row["route_rain_missing"]) for row in rows]
    assert cells == [("'" + each["name"], "true") for each in dated_hops]
    assert "Rain is missing for 500 hops." in timed("GET", dated, 200)
    call("DELETE", f"/api{dated}?revision=1", 204)

    too_much = [{**each, "fixed_share_s": 31_536_000} for each in hops]
    timed("POST", "/api/routes", 400, {**route, "hops": too_much})

    # JSON takes six bytes for each of these characters, so this is the longest body.
    escaped_hops = [{**each, "name": "\x01" * 120, "fixed_share_s": 63_072} for each in hops]
    escaped = {**route, "hops": escaped_hops}
    longest = "/routes/" + json.loads(timed("POST", "/api/routes", 201, escaped))["id"]
    assert check_ledger(longest, escaped) == check_ledger(longest, escaped)
    call("DELETE", f"/api{longest}?revision=1", 204)

    route["hops"][0]["length_km"] = 500
    timed("PUT", f"/api{path}", 200, {"revision": 1, "route": route})
    timed("POST", f"{path}/edit?revision=2", 200, "route_name=Long&objective_s=31535999&two_way=true")
    route["objective_s"] = 31_535_999

    # The largest form that fits in a request comes back whole, and so does a stale one.
    numbers = "objective_s=1&length_km=1&frequency_ghz=1&antenna_height_m=1&fade_outage_s=1"
    form = numbers + "&route_name=" + '"' * 120 + "&hop_name=" + '"' * 120
    oversized = form + '"' * (65_536 - len(form))
    for address, status in [
        ("/routes", 400),
        (f"{path}/hops/500/edit?revision=3", 400),
        (f"{path}/hops/500/edit?revision=2", 409),
    ]:
        assert "&quot;" * 65_000 in timed("POST", address, status, oversized)
    assert "This route is full" in call("GET", path, 200)
    timed("GET", f"{path}/hops/501/insert", 409)

    for _ in range(998):
        call("POST", "/api/routes", 201, route)
    assert "Revision 1." in click_eight_times("/routes/new", form)
    newest = json.loads(call("GET", "/api/routes", 200))["routes"][999]
    call("PUT", f"/api/routes/{newest['id']}", 200, {"revision": 1, "route": route})
    call("POST", "/api/routes", 409, route)
    assert timed("POST", "/routes", 409, form).count("&quot;") == 240

    password = "\x01" * 4_096  # the longest there can be
    timed("POST", "/api/password", 200, {"password": "a long password", "new_password": password})

    before = check_ledger(path, route)
    server.kill_and_restart()
    assert check_ledger(path, route) == before
    assert len(json.loads(timed("GET", "/api/routes", 200))["routes"]) == 1000
    assert timed("GET", "/", 200).count("500 hops") == 1000
    call("DELETE", f"/api{path}?revision=2", 409)
    timed("DELETE", f"/api{path}?revision=3", 204)
    call("POST", "/api/login", 401, {"name": "ann", "password": "a long password"})
    timed("DELETE", "/api/me", 204, {"password": password})

    server.process.terminate()
    assert server.process.wait(15) == 0, "the server didn't stop cleanly"
