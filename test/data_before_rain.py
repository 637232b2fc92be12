#!/usr/bin/env python3
"""Opens a data folder that was written before hops had rain or a return direction.

That build saved one route for Ann, edited it once, and showed an outage of 0.275 s.
"""
import json

from harness import call, open_old_data

with open_old_data("before_rain") as (server, route_id):
    path = f"/api/routes/{route_id}"
    hop = {
        "name": "Elm to Fir",
        "length_km": 21,
        "frequency_ghz": 11.2,
        "antenna_height_m": 40,
        "fade_outage_s": 55,
        "diversity": {"antenna_height_m": 33, "fade_margin_db": 40},
    }
    route = {"name": "Wet", "objective_s": 30, "two_way": False, "hops": [hop]}
    assert json.loads(call("GET", path, 200)) == {"id": route_id, "revision": 2, "route": route}

    ledger = json.loads(call("GET", f"{path}/ledger", 200))
    assert (ledger["revision"], ledger["outage_s"], ledger["passes"]) == (2, 0.275, True)
    assert ledger["hops"][0]["rain_missing"]

    hop.update(fade_outage_s=5, rain_outage_s=50)
    call("PUT", path, 200, {"revision": 2, "route": route})
    server.kill_and_restart()
    ledger = json.loads(call("GET", f"{path}/ledger", 200))
    assert (ledger["revision"], ledger["outage_s"], ledger["passes"]) == (3, 50.025, False)
    assert not ledger["hops"][0]["rain_missing"]
