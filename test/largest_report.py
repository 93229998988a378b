#!/usr/bin/env python3
"""Totals and files the largest report that NOTES.md promises, in the built server.

Every list is full, and every component is at all three levels. Python's fractions say what each
figure should be.
"""
import os
import threading
import time
from concurrent.futures import ThreadPoolExecutor
from fractions import Fraction

from samples import (
    GRAMS, LONGEST_ESCAPED_NAME, LONGEST_NAME, MOST, PERCENT,
    add_assembly, component, declaration, declare, design, draft,
)
from server import call, in_parallel, running, timed_call

PALLETS = 2000
INNER = int(os.environ.get("INNER", 200))  # how many different cases there are, and packs
CODES = [f"{i:064}" for i in range(10_000)]


def longest_wait(done, request):
    """Repeats a request until `done` is set. Each has to succeed."""
    longest = 0
    while not done.wait(0.01):
        began = time.monotonic()
        call(*request)
        longest = max(longest, time.monotonic() - began)
    return longest


def declare_fifty(code):
    materials = [f"{(int(code) + i) % 100:0100}" for i in range(50)]
    declare(code, declaration(materials, GRAMS, PERCENT), LONGEST_NAME)


def add_level(level, count, inner):
    def share(items, i):
        return items[i * 200 % len(items):][:200] if items else []

    def add(i):
        codes, ids = share(CODES, i), share(inner, i)
        return add_assembly(design(level, codes, ids, LONGEST_ESCAPED_NAME, MOST))

    return in_parallel(add, range(count), threads=4)


def check(breakdown, pieces):
    grams = pieces * 50 * Fraction(GRAMS)
    assert len(breakdown["materials"]) == 100
    for figures, weight in [(breakdown, grams)] + [(m, grams / 100) for m in breakdown["materials"]]:
        assert Fraction(figures["grams"]) == weight
        assert Fraction(figures["recycled_grams"]) == weight * Fraction(PERCENT) / 100


with running():
    in_parallel(declare_fifty, CODES, threads=4)
    pallets = add_level("pallet", PALLETS, add_level("case", INNER, add_level("pack", INNER, [])))
    year = draft(pallets, CODES[:2000], LONGEST_NAME, MOST, indent=4)
    report = "/reports/" + timed_call("draft", "dana", "POST", "/reports", year)["id"]
    timed_call("replace", "dana", "PUT", report, year)

    totals = timed_call("total", "dana", "GET", f"{report}/totals")
    pieces = [PALLETS * MOST * (200 * MOST) ** depth for depth in (3, 2, 1)]
    check(totals["total"], sum(pieces))
    for level, count in zip(totals["total"]["levels"], pieces, strict=True):
        check(level, count)

    fingerprint = totals.pop("fingerprint")
    checked = f"{report}/file?fingerprint={fingerprint}"
    filing = ("dana", "POST", checked, None, {"idempotency-key": "once"})
    done = threading.Event()
    with ThreadPoolExecutor(5) as pool:
        others = [("bolt", "PUT", "/components/bolt/cap", component("Cap"))]
        others += [("bolt", "GET", "/components")] * 4
        waits = [pool.submit(longest_wait, done, request) for request in others]
        try:
            filed = timed_call("file", *filing)
        finally:
            done.set()
    print("longest waits of a writer and four readers:", *(f"{w.result():.2f} s" for w in waits))

with running():
    assert call(*filing) == filed == call("dana", "GET", report)
    assert [line["level"] for line in filed["shipments"]] == ["pallet"] * PALLETS
    kept = timed_call("read what was filed", "dana", "GET", f"{report}/totals")
    assert kept == totals | {"status": "filed", "filed_at": filed["filed_at"], "filed_by": "dana"}
