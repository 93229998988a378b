#!/usr/bin/env python3
"""Totals and files packs that are nested 10,000 deep, a billion to each level, after a crash."""
import os

from extremes import check_total, declare_largest, largest_design
from samples import MOST, add_assembly, draft, file_report
from server import call, running

DEPTH = int(os.environ.get("DEPTH", 10_000))  # NOTES.md says that this many fit.

with running():
    codes = [declare_largest(0)]
    innermost = outermost = add_assembly(largest_design("pack", codes))
    for _ in range(DEPTH - 1):
        outermost = add_assembly(largest_design("pack", ids=[outermost]))

    # This is the edit that searches furthest for a cycle.
    call("dana", "PUT", f"/assemblies/{innermost}", largest_design("pack", codes))

with running() as server:
    check_total(f"/assemblies/{outermost}", MOST**DEPTH, components=1)
    check_total(file_report(draft([outermost], quantity=MOST)), MOST ** (DEPTH + 1), components=1)

    server.terminate()
    assert server.wait(20) == 0, "the server didn't stop cleanly"
