#!/usr/bin/env python3
"""Opens a data folder that was written before a hop could have a fixed share.

That build saved Spur for Ann, edited it once, and showed shares of 62.5, 31.25 and 6.25 s.
"""
import json

from harness import call, open_old_data


def verdicts(path):
    ledger = json.loads(call("GET", f"{path}/ledger", 200))
    shares = [(hop["share_s"], hop.get("fixed_share_s")) for hop in ledger["hops"]]
    return ledger["revision"], shares, ledger["outage_s"], ledger["passes"]


with open_old_data("before_fixed_shares") as (server, route_id):
    path = f"/api/routes/{route_id}"
    assert verdicts(path) == (2, [(62.5, None), (31.25, None), (6.25, None)], 61, False)

    route = json.loads(call("GET", path, 200))["route"]
    route["hops"][2]["fixed_share_s"] = 40
    call("PUT", path, 200, {"revision": 2, "route": route})
    server.kill_and_restart()
    assert verdicts(path) == (3, [(40, None), (20, None), (40, 40)], 61, True)
