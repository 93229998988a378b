#!/usr/bin/env python3
"""Repeats every kind of a designer's write, at every size, as the server's memory fills up.

A write that was accepted has to give its first reply again, even after the row has changed or gone,
and after a restart.
"""
import json

from samples import LONGEST_ESCAPED_NAME, design, draft, stock
from server import Full, running, send, send_unless_full

MEMORY = "128M"
accepted = []


def write(method, path, body=None, has_key=True):
    headers = {"idempotency-key": str(len(accepted))} if has_key else {}
    request = ("dana", method, path, body, headers)
    reply = send_unless_full(*request)
    assert reply[0] < 300, (method, path, reply)
    if has_key:
        accepted.append((request, reply))
        repeat(request, reply)
    return json.loads(reply[1] or "{}").get("id")


def repeat(request, first):
    again = send(*request)
    assert again == first, (*request[1:3], len(first[1]), again[0], again[1][:200])


def write_each_kind(lines):
    codes = [f"c{i}" for i in range(lines)]
    shipped = write("POST", "/assemblies", design("pack", codes[:200]))
    write("PUT", f"/assemblies/{shipped}", design("pack", codes[:200], name=LONGEST_ESCAPED_NAME))
    dropped = write("POST", "/reports", draft([shipped] * lines))
    write("DELETE", f"/reports/{dropped}")
    report = write("POST", "/reports", draft([shipped], codes))
    write("PUT", f"/reports/{report}", draft([shipped] * lines, codes, LONGEST_ESCAPED_NAME))
    write("POST", f"/reports/{report}/file")
    write("DELETE", f"/assemblies/{shipped}")


with running(STET_MEMORY=MEMORY):
    ballast = draft(stock(2000)[:1] * 2000, [f"c{i}" for i in range(2000)])
    drafts = []
    try:
        while True:
            for lines in [1, 50, 2000]:
                write_each_kind(lines)
            for _ in range(20):
                drafts.append(write("POST", "/reports", ballast, has_key=False))
    except Full:
        print(f"{len(accepted)} writes were repeated before memory was full")

    # A server with no memory to spare can refuse any request.
    for id in drafts[:30]:
        write("DELETE", f"/reports/{id}", has_key=False)

with running(STET_MEMORY=MEMORY):
    for request, reply in accepted:
        repeat(request, reply)
