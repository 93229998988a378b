#!/usr/bin/env python3
"""Totals a pallet whose every list is full, with 500,000 different materials, after a crash."""
import os

from extremes import check_total, declare_largest, largest_design
from samples import MOST, add_assembly, add_report, draft
from server import call, in_parallel, running, send

WIDTH = int(os.environ.get("WIDTH", 10_000))  # a supplier's whole quota of components

with running():
    codes = in_parallel(declare_largest, range(WIDTH))
    groups = [codes[at:at + 200] for at in range(0, WIDTH, 200)]
    packs = [add_assembly(largest_design("pack", groups[i % len(groups)])) for i in range(200)]
    cases = [add_assembly(largest_design("case", groups[0], packs)) for _ in range(200)]
    pallet = add_assembly(largest_design("pallet", groups[0], cases))

    # Every case holds this pack, so its edit has the most holders to check.
    call("dana", "PUT", f"/assemblies/{packs[0]}", largest_design("pack", groups[0]))

with running() as server:
    lines = 200 * MOST
    check_total(f"/assemblies/{pallet}", lines + lines**2 + lines**3, WIDTH)

    # With so many materials, it's too large to file.
    report = add_report(draft([pallet], quantity=MOST))
    assert send("dana", "POST", f"{report}/file")[0] == 413
    assert call("dana", "GET", report)["status"] == "draft"
    for path in ["/components", "/assemblies"]:
        assert call("dana", "GET", f"{path}?limit=200")["items"]

    server.terminate()
    assert server.wait(20) == 0, "the server didn't stop cleanly"
