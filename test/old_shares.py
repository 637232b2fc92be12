#!/usr/bin/env python3
"""Opens a data folder that was written before a hop could have a fixed share.

That build saved Spur for Ann, edited it once, and showed shares of 62.5, 31.25 and 6.25 s.
"""
import json
import pathlib
import shutil

from harness import call, start


def verdicts(path):
    ledger = json.loads(call("GET", f"{path}/ledger", 200))
    shares = [(hop["share_s"], hop.get("fixed_share_s")) for hop in ledger["hops"]]
    return ledger["revision"], shares, ledger["outage_s"], ledger["passes"]


shutil.unpack_archive(pathlib.Path(__file__).parent / "fixtures" / "before_fixed_shares.tar.gz")
server = start()
try:
    call("POST", "/api/login", 200, {"name": "ann", "password": "a long password"})
    [listed] = json.loads(call("GET", "/api/routes", 200))["routes"]
    path = f"/api/routes/{listed['id']}"
    assert verdicts(path) == (2, [(62.5, None), (31.25, None), (6.25, None)], 61, False)

    route = json.loads(call("GET", path, 200))["route"]
    route["hops"][2]["fixed_share_s"] = 40
    call("PUT", path, 200, {"revision": 2, "route": route})
    server.kill()
    server.wait()
    server = start()
    assert verdicts(path) == (3, [(40, None), (20, None), (40, 40)], 61, True)
finally:
    server.kill()
