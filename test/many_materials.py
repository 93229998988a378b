#!/usr/bin/env python3
"""Lists the materials of 10,000 components with 50 each, in the built server.

The names are as long as they can be, and differ only at the end. Every component lists the first,
and 49 of its own. PROGRAM is the server, and PORT is a free port.
"""
import json
import time
from concurrent.futures import ThreadPoolExecutor

from server import call, running

COMPONENTS = 10_000
NAMES = [f"{i:0100}" for i in range(1 + COMPONENTS * 49)]


def in_parallel(work, items):
    with ThreadPoolExecutor(8) as pool:
        return list(pool.map(work, items))


def declare(i):
    # Each component's names sort before those of the last, which is the most work for a page.
    first = 1 + (COMPONENTS - 1 - i) * 49
    names = NAMES[:1] + NAMES[first:first + 49]
    materials = [{"material": name, "grams": 10, "recycled_percent": 0} for name in names]
    path = f"/components/acme/{i:064}"
    call("acme", "PUT", path, '{"name": "A part"}')
    call("acme", "PUT", f"{path}/declaration", json.dumps({"materials": materials}))


def page(caller, cursor=""):
    began = time.monotonic()
    reply = call(caller, "GET", f"/materials?limit=200&from={cursor}")
    print(f"{caller}'s page: {time.monotonic() - began:.2f} s")
    return reply


def items(names):
    return [
        {"material": name, "components": COMPONENTS if name == NAMES[0] else 1, "suppliers": ["acme"]}
        for name in names
    ]


with running():
    in_parallel(declare, range(COMPONENTS))
    cursor = ""
    for at in range(0, 1000, 200):
        reply = page("dana", cursor)
        assert reply["items"] == items(NAMES[at:at + 200])
        cursor = reply["next"]

    for reply in in_parallel(page, ["acme", "dana"] * 4):
        assert reply["items"] == items(NAMES[:200])
    assert page("bolt") == {"items": [], "next": None}
