#!/usr/bin/env python3
"""Drafts and files 300 reports of 10,000 components in 1 GB, and sends each request twice."""
import json

from samples import draft, stock
from server import call, running, send

REPORTS = 300


def post_twice(key, path, body=None):
    request = ("dana", "POST", path, body, {"idempotency-key": key})
    first, repeat = send(*request), send(*request)
    assert first[0] in (200, 201) and repeat == first, (key, first[0], repeat[0], repeat[1][:200])
    return json.loads(first[1])


with running(STET_MEMORY="1G"):
    year = draft(stock(10_000))
    ids = []
    for i in range(REPORTS):
        ids.append(post_twice(f"draft-{i}", "/reports", year)["id"])
        post_twice(f"filing-{i}", f"/reports/{ids[-1]}/file")

    first = call("dana", "GET", "/reports?limit=200")
    rest = call("dana", "GET", f"/reports?limit=200&from={first['next']}")
    assert [report["id"] for report in first["items"] + rest["items"]] == ids
