#!/usr/bin/env python3
"""Opens a data folder that was written by the first build to save a form's stamp with a route.

That build saved Spur for Ann, and she fixed C's share at 40 on its form.
"""
import csv
import io
import json

from harness import call, open_old_data

FORM_ID = "c82e58db-b499-4608-95a5-4708ea2a5ab2"
ENTRIES = (
    "hop_name=C&length_km=4&frequency_ghz=18&antenna_height_m=25&fade_outage_s=1"
    "&rain_outage_s=30&fixed_share_s=40"
)

with open_old_data("saved_by_a_form") as (_, route_id):
    path = f"/routes/{route_id}"
    ledger = json.loads(call("GET", f"/api{path}/ledger", 200))
    assert (ledger["revision"], ledger["passes"]) == (2, True)
    assert [hop["share_s"] for hop in ledger["hops"]] == [40, 20, 40]

    rows = csv.DictReader(io.StringIO(call("GET", f"{path}/ledger.csv", 200)))
    cells = [(row["revision"], row["share_s"], row["route_verdict"]) for row in rows]
    assert cells == [("2", share, "pass") for share in ["40.000", "20.000", "40.000"]]

    page = call("GET", path, 200)
    assert "Revision 2." in page and "Every hop is within its share." in page
    assert "40.000<small>Fixed</small>" in page

    # Her form is still known for a repeat, so it leads to the same ledger.
    address = f"{path}/hops/3/edit?revision=1&form={FORM_ID}"
    assert call("POST", address, 200, ENTRIES) == page
    call("POST", address, 409, ENTRIES + ".0")
