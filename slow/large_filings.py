#!/usr/bin/env python3
"""Files totals that are near the largest allowed, again and again, with small writes in between.

Those writes have to succeed, though the store has them do parts of rewriting its journal. It takes
over a minute. Run it in an empty folder, with the server in PROGRAM and a free port in PORT.
"""
import os
import sys

sys.path.append(os.path.join(os.path.dirname(__file__), "..", "test"))
from samples import component, draft, file_report, stock
from server import call, running

with running(STET_MEMORY="4G"):
    year = draft(stock(5600, lambda i: [f"{i:050}{at:050}" for at in range(50)]))
    for i in range(25):
        report = file_report(year)
        call("bolt", "PUT", "/components/bolt/cap", component(f"Cap {i}"))

with running(STET_MEMORY="4G"):
    assert len(call("dana", "GET", f"{report}/totals")["total"]["materials"]) == 280_000
