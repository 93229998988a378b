#!/usr/bin/env python3
"""Totals and files the largest report that NOTES.md promises, in the built server.

Every list is full, and every component is at all three levels. Python's fractions say what each
figure should be. PROGRAM is the server, and PORT is a free port.
"""
import json
import os
import threading
import time
from concurrent.futures import ThreadPoolExecutor
from fractions import Fraction

from server import call, running

MOST = 1_000_000_000
GRAMS, PERCENT = "9999999.999999", "99.9999"
PALLETS = 2000
INNER = int(os.environ.get("INNER", 200))  # how many different cases there are, and packs
CODES = [f"{i:064}" for i in range(10_000)]


def in_parallel(work, items):
    with ThreadPoolExecutor(4) as pool:
        return list(pool.map(work, items))


def timed(what, *request):
    began = time.monotonic()
    reply = call(*request)
    print(f"{what}: {time.monotonic() - began:.2f} s")
    return reply


def longest_wait(done, request):
    """Repeats a request until `done` is set. Each has to succeed."""
    longest = 0
    while not done.wait(0.01):
        began = time.monotonic()
        call(*request)
        longest = max(longest, time.monotonic() - began)
    return longest


def declare(code):
    call("acme", "PUT", f"/components/acme/{code}", json.dumps({"name": "n" * 200}))
    names = [f"{(int(code) + i) % 100:0100}" for i in range(50)]
    rows = [f'{{"material":"{n}","grams":{GRAMS},"recycled_percent":{PERCENT}}}' for n in names]
    call("acme", "PUT", f"/components/acme/{code}/declaration", f'{{"materials":[{",".join(rows)}]}}')


def add_level(level, count, inner):
    def share(items, i):
        return items[i * 200 % len(items):][:200] if items else []

    def add(i):
        return call("dana", "POST", "/assemblies", json.dumps({
            "name": level.ljust(200, "\x01"),  # JSON takes six bytes for each of these.
            "level": level,
            "components": [{"supplier": "acme", "code": c, "quantity": MOST} for c in share(CODES, i)],
            "assemblies": [{"id": id, "quantity": MOST} for id in share(inner, i)],
        }))["id"]

    return in_parallel(add, range(count))


def check(breakdown, pieces):
    grams = pieces * 50 * Fraction(GRAMS)
    assert len(breakdown["materials"]) == 100
    for figures, weight in [(breakdown, grams)] + [(m, grams / 100) for m in breakdown["materials"]]:
        assert Fraction(figures["grams"]) == weight
        assert Fraction(figures["recycled_grams"]) == weight * Fraction(PERCENT) / 100


with running():
    in_parallel(declare, CODES)
    pallets = add_level("pallet", PALLETS, add_level("case", INNER, add_level("pack", INNER, [])))
    draft = json.dumps({
        "name": "n" * 200,
        "first_day": "2026-01-01",
        "last_day": "2026-12-31",
        "shipments": [{"id": id, "quantity": MOST} for id in pallets],
        "pins": [{"supplier": "acme", "code": code, "revision": 1} for code in CODES[:2000]],
    }, indent=4)
    report = "/reports/" + timed("draft", "dana", "POST", "/reports", draft)["id"]
    timed("replace", "dana", "PUT", report, draft)

    totals = timed("total", "dana", "GET", f"{report}/totals")
    pieces = [PALLETS * MOST * (200 * MOST) ** depth for depth in (3, 2, 1)]
    check(totals["total"], sum(pieces))
    for level, count in zip(totals["total"]["levels"], pieces, strict=True):
        check(level, count)

    fingerprint = totals.pop("fingerprint")
    checked = f"{report}/file?fingerprint={fingerprint}"
    filing = ("dana", "POST", checked, None, {"idempotency-key": "once"})
    done = threading.Event()
    with ThreadPoolExecutor(5) as pool:
        others = [("bolt", "PUT", "/components/bolt/cap", '{"name": "Cap"}')]
        others += [("bolt", "GET", "/components")] * 4
        waits = [pool.submit(longest_wait, done, request) for request in others]
        try:
            filed = timed("file", *filing)
        finally:
            done.set()
    print("longest waits of a writer and four readers:", *(f"{w.result():.2f} s" for w in waits))

with running():
    assert call(*filing) == filed == call("dana", "GET", report)
    assert [line["level"] for line in filed["shipments"]] == ["pallet"] * PALLETS
    kept = timed("read what was filed", "dana", "GET", f"{report}/totals")
    assert kept == totals | {"status": "filed", "filed_at": filed["filed_at"], "filed_by": "dana"}
