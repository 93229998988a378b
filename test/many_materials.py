#!/usr/bin/env python3
"""Lists the materials of 10,000 components with 50 each, in the built server.

The names are as long as they can be, and differ only at the end. Every component lists the first,
and 49 of its own.
"""
from samples import declaration, declare
from server import in_parallel, running, timed_call

COMPONENTS = 10_000
NAMES = [f"{i:0100}" for i in range(1 + COMPONENTS * 49)]


def declare_fifty(i):
    # Each component's names sort before those of the last, which is the most work for a page.
    first = 1 + (COMPONENTS - 1 - i) * 49
    declare(f"{i:064}", declaration(NAMES[:1] + NAMES[first:first + 49]))


def page(caller, cursor=""):
    return timed_call(f"{caller}'s page", caller, "GET", f"/materials?limit=200&from={cursor}")


def items(names):
    return [
        {"material": name, "components": COMPONENTS if name == NAMES[0] else 1, "suppliers": ["acme"]}
        for name in names
    ]


with running():
    in_parallel(declare_fifty, range(COMPONENTS))
    cursor = ""
    for at in range(0, 1000, 200):
        reply = page("dana", cursor)
        assert reply["items"] == items(NAMES[at:at + 200])
        cursor = reply["next"]

    for reply in in_parallel(page, ["acme", "dana"] * 4):
        assert reply["items"] == items(NAMES[:200])
    assert page("bolt") == {"items": [], "next": None}
