#!/usr/bin/env python3
"""Edits a pack that's on a great many pallets, in the built server, which limits a change's time.

It takes about a minute. Run it in an empty folder, with the server in PROGRAM and a free port in
PORT.
"""
import os
import sys

sys.path.append(os.path.join(os.path.dirname(__file__), "..", "test"))
from samples import add_assembly, component, design
from server import call, in_parallel, running

PALLETS = 40_000
BOTTLE = ["bottle"]

with running():
    call("acme", "PUT", "/components/acme/bottle", component("Bottle"))
    pack = add_assembly(design("pack", BOTTLE))
    cases = [add_assembly(design("case", BOTTLE, [pack])) for _ in range(200)]
    pallets = in_parallel(add_assembly, [design("pallet", BOTTLE, cases)] * PALLETS, threads=4)

    inner = add_assembly(design("pack", BOTTLE))
    call("dana", "PUT", f"/assemblies/{pack}", design("pack", BOTTLE * 5, [inner]))
    [bottles] = call("dana", "GET", f"/assemblies/{pallets[-1]}/totals")["components"]
    assert bottles["count"] == str(1 + 200 * (1 + 5 + 1)), bottles
