#!/usr/bin/env python3
"""Fills a small server with each kind of row, and then restarts it with the same settings.

It has to start, and show the first and the last of what it accepted as it did before. A list that's
read back may be given room for a power of two, so most sizes are just past one. PROGRAM is the
server, and PORT is a free port.
"""
import itertools
import json
from signal import SIGKILL, SIGTERM

from samples import declaration, draft, pack, stock
from server import call, running, send

MEMORY = "96M"


class Full(Exception):
    pass


def write(*request):
    status, reply = send(*request)
    if status in (503, 507):
        raise Full
    assert status in (200, 201), (request[:3], status, reply)
    return json.loads(reply)


def add_draft(body):
    return "/reports/" + write("dana", "POST", "/reports", body)["id"]


def add_filed(body):
    report = add_draft(body)
    write("dana", "POST", f"{report}/file")
    return report


# Each of these makes writes, and yields the path that shows each one.

def declarations():
    names = [f"{i:0100}" for i in range(33)]
    stock(2000)
    for i in itertools.count():
        path = f"/components/acme/c{i % 2000}"
        write("acme", "PUT", f"{path}/declaration", declaration(names, grams=i + 1))
        yield f"{path}/revisions"


def assemblies():
    stock(129)
    inner = [call("dana", "POST", "/assemblies", pack(["c0"]))["id"] for _ in range(129)]
    body = pack([f"c{i}" for i in range(129)], inner)
    while True:
        yield "/assemblies/" + write("dana", "POST", "/assemblies", body)["id"]


def longest_lists():
    stock(1025)
    shipped = call("dana", "POST", "/assemblies", pack(["c0"], name="n" * 200))["id"]
    return draft([shipped] * 1025, [f"c{i}" for i in range(1025)])


def drafts():
    body = longest_lists()
    while True:
        yield add_draft(body)


def filed_reports():
    body = longest_lists()
    while True:
        yield add_filed(body)


def filed_totals():
    body = draft(stock(4097))
    for _ in range(300):  # That's several times what memory would hold.
        yield add_filed(body) + "/totals"


def ever_larger_totals():
    packs = stock(2000, lambda i: [f"{i:050}{at:050}" for at in range(20)])
    for count in range(1, len(packs) + 1):
        yield add_filed(draft(packs[:count])) + "/totals"


for kind in [declarations, assemblies, drafts, filed_reports, filed_totals, ever_larger_totals]:
    settings = {"STET_MEMORY": MEMORY, "DATA": kind.__name__}
    with running(SIGKILL, **settings):
        paths = []
        try:
            for path in kind():
                paths.append(path)
        except Full:
            pass
        print(f"{kind.__name__}: {len(paths)} accepted", flush=True)
        before = {path: call("dana", "GET", path) for path in (paths[0], paths[-1])}

    for _ in range(2):  # The first start follows a crash, and the second a clean stop.
        with running(SIGTERM, **settings):
            assert {path: call("dana", "GET", path) for path in before} == before
