#!/usr/bin/env python3
"""Fills a small server with each kind of row, and then restarts it with the same settings.

It has to start, and show the first and the last of what it accepted as it did before. A list that's
read back may be given room for a power of two, so most sizes are just past one.
"""
import itertools
from signal import SIGKILL, SIGTERM

from samples import (
    LONGEST_NAME, add_assembly, add_report, declaration, design, draft, file_report, stock,
)
from server import Full, call, call_unless_full, running

MEMORY = "96M"


# Each of these makes writes, and yields the path that shows each one.

def declarations():
    names = [f"{i:0100}" for i in range(33)]
    stock(2000)
    for i in itertools.count():
        path = f"/components/acme/c{i % 2000}"
        call_unless_full("acme", "PUT", f"{path}/declaration", declaration(names, grams=i + 1))
        yield f"{path}/revisions"


def assemblies():
    stock(129)
    inner = [add_assembly(design("pack", ["c0"])) for _ in range(129)]
    body = design("pack", [f"c{i}" for i in range(129)], inner)
    while True:
        yield "/assemblies/" + add_assembly(body, call_unless_full)


def longest_lists():
    stock(1025)
    shipped = add_assembly(design("pack", ["c0"], name=LONGEST_NAME))
    return draft([shipped] * 1025, [f"c{i}" for i in range(1025)])


def drafts():
    body = longest_lists()
    while True:
        yield add_report(body, call_unless_full)


def filed_reports():
    body = longest_lists()
    while True:
        yield file_report(body, call_unless_full)


def filed_totals():
    body = draft(stock(4097))
    for _ in range(300):  # That's several times what memory would hold.
        yield file_report(body, call_unless_full) + "/totals"


def ever_larger_totals():
    packs = stock(2000, lambda i: [f"{i:050}{at:050}" for at in range(20)])
    for count in range(1, len(packs) + 1):
        yield file_report(draft(packs[:count]), call_unless_full) + "/totals"


for kind in [declarations, assemblies, drafts, filed_reports, filed_totals, ever_larger_totals]:
    settings = {"STET_MEMORY": MEMORY, "DATA": kind.__name__}
    with running(SIGKILL, **settings):
        paths = []
        try:
            for path in kind():
                paths.append(path)
        except Full:
            pass
        print(f"{kind.__name__}: {len(paths)} accepted", flush=True)
        before = {path: call("dana", "GET", path) for path in (paths[0], paths[-1])}

    for _ in range(2):  # The first start follows a crash, and the second a clean stop.
        with running(SIGTERM, **settings):
            assert {path: call("dana", "GET", path) for path in before} == before
