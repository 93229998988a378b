#!/usr/bin/env python3
"""Edits a pack that's on a great many pallets, in the built server, which limits a change's time.

It takes about a minute. Run it in an empty folder, with the server in PROGRAM and a free port in
PORT.
"""
import json
import os
import sys
from concurrent.futures import ThreadPoolExecutor

sys.path.append(os.path.join(os.path.dirname(__file__), "..", "test"))
from server import call, running

PALLETS = 40_000


def design(level, ids=(), bottles=1):
    return json.dumps({
        "name": level,
        "level": level,
        "components": [{"supplier": "acme", "code": "bottle", "quantity": bottles}],
        "assemblies": [{"id": id, "quantity": 1} for id in ids],
    })


def add(body):
    return call("dana", "POST", "/assemblies", body)["id"]


with running():
    call("acme", "PUT", "/components/acme/bottle", '{"name": "Bottle"}')
    pack = add(design("pack"))
    pallet = design("pallet", [add(design("case", [pack])) for _ in range(200)])
    with ThreadPoolExecutor(4) as pool:
        pallets = list(pool.map(add, [pallet] * PALLETS))

    call("dana", "PUT", f"/assemblies/{pack}", design("pack", [add(design("pack"))], bottles=5))
    [bottles] = call("dana", "GET", f"/assemblies/{pallets[-1]}/totals")["components"]
    assert bottles["count"] == str(1 + 200 * (1 + 5 + 1)), bottles
