#!/usr/bin/env python3
"""Runs the built server on real sockets and files, with the largest requests that it allows.

Python's fractions say what each total should be. PROGRAM is the server, and PORT is a free port.
"""
import http.client
import json
import os
import subprocess
import sys
import time
from fractions import Fraction

sys.set_int_max_str_digits(0)

SUPPLIER = "s" * 64
TOKENS = {"supplier": "supplier-0123456789abcdef", "designer": "designer-0123456789abcdef"}
SETTINGS = {
    "SUPPLIER_TOKENS": f"{SUPPLIER}:{TOKENS['supplier']}",
    "DESIGNER_TOKENS": f"dana:{TOKENS['designer']}",
}
MOST = 1_000_000_000
GRAMS, PERCENT = "9999999.999999", "99.9999"
# NOTES.md says that these fit: the levels of nesting, and a supplier's whole quota of components.
DEPTH = int(os.environ.get("DEPTH", 10_000))
WIDTH = int(os.environ.get("WIDTH", 10_000))


def start():
    with open("server.log", "a") as log:
        server = subprocess.Popen(
            [os.environ["PROGRAM"]], env=os.environ | SETTINGS, stdout=subprocess.PIPE, stderr=log
        )
    assert server.stdout.readline(), "the server didn't start"
    return server


def call(role, method, path, body=None, statuses=(200, 201)):
    connection = http.client.HTTPConnection("127.0.0.1", int(os.environ["PORT"]), timeout=60)
    headers = {"authorization": f"Bearer {TOKENS[role]}", "content-type": "application/json"}
    connection.request(method, path, body, headers)
    response = connection.getresponse()
    text = response.read()
    connection.close()
    assert response.status in statuses, (method, path, response.status, text[:200])
    return json.loads(text)


def declare(code, names):
    path = f"/components/{SUPPLIER}/{code}"
    call("supplier", "PUT", path, json.dumps({"name": "n" * 200}))
    rows = [f'{{"material":"{n}","grams":{GRAMS},"recycled_percent":{PERCENT}}}' for n in names]
    call("supplier", "PUT", f"{path}/declaration", f'{{"materials":[{",".join(rows)}]}}')


def design(level, codes=(), ids=()):
    return json.dumps({
        "name": "n" * 200,
        "level": level,
        "components": [{"supplier": SUPPLIER, "code": code, "quantity": MOST} for code in codes],
        "assemblies": [{"id": id, "quantity": MOST} for id in ids],
    })


def add(level, codes=(), ids=()):
    return call("designer", "POST", "/assemblies", design(level, codes, ids))["id"]


def report_on(id):
    days = {"first_day": "2026-01-01", "last_day": "2026-12-31"}
    draft = {"name": "n", "shipments": [{"id": id, "quantity": MOST}]} | days
    return "/reports/" + call("designer", "POST", "/reports", json.dumps(draft))["id"]


def check_total(what, path, layers, material_count):
    began = time.monotonic()
    total = call("designer", "GET", f"{path}/totals")["total"]
    print(f"{what}: {time.monotonic() - began:.2f} s")
    grams = layers * Fraction(GRAMS)
    assert Fraction(total["grams"]) == grams
    assert Fraction(total["recycled_grams"]) == grams * Fraction(PERCENT) / 100
    assert total["recycled_percent"] == "100.00"
    assert len(total["materials"]) == material_count
    assert sum(Fraction(material["grams"]) for material in total["materials"]) == grams


def check_bad_settings():
    for bad in [
        {"DESIGNER_TOKENS": f"dana:{TOKENS['supplier']}"},
        {"DESIGNER_TOKENS": f"{SUPPLIER}:{TOKENS['designer']}"},
        {"SUPPLIER_TOKENS": f"a/b:{TOKENS['supplier']}"},
    ]:
        env = os.environ | SETTINGS | bad
        ended = subprocess.run([os.environ["PROGRAM"]], env=env, capture_output=True, timeout=30)
        assert ended.returncode == 2, (bad, ended)


check_bad_settings()
server = start()
try:
    # Every list is full, and no two components share a material.
    codes = [f"{i:064}" for i in range(WIDTH)]
    for code in codes:
        declare(code, [f"{code}{i:036}" for i in range(50)])
    groups = [codes[at:at + 200] for at in range(0, WIDTH, 200)]
    packs = [add("pack", groups[i % len(groups)]) for i in range(200)]
    cases = [add("case", groups[0], packs) for _ in range(200)]
    pallet = add("pallet", groups[0], cases)

    innermost = outermost = add("pack", codes[:1])
    for _ in range(DEPTH - 1):
        outermost = add("pack", ids=[outermost])

    # These are the edits that search furthest for a cycle.
    call("designer", "PUT", f"/assemblies/{innermost}", design("pack", codes[:1]))
    call("designer", "PUT", f"/assemblies/{packs[0]}", design("pack", groups[0]))

    server.kill()
    server.wait()
    server = start()
    lines = 200 * MOST
    check_total("widest", f"/assemblies/{pallet}", 50 * (lines + lines**2 + lines**3), 50 * WIDTH)
    check_total("deepest", f"/assemblies/{outermost}", 50 * MOST**DEPTH, 50)

    deepest = report_on(outermost)
    call("designer", "POST", f"{deepest}/file")
    check_total("deepest, as filed", deepest, 50 * MOST ** (DEPTH + 1), 50)

    # With 500,000 materials, this one is too large to file.
    widest = report_on(pallet)
    print(call("designer", "POST", f"{widest}/file", statuses=[413]))
    assert call("designer", "GET", widest)["status"] == "draft"
    for path in ["/components", "/assemblies"]:
        assert call("designer", "GET", f"{path}?limit=200")["items"]

    server.terminate()
    assert server.wait(20) == 0, "the server didn't stop cleanly"
finally:
    server.kill()
