#!/usr/bin/env python3
"""Files reports of 10,000 components in 1 GB, and restarts after 350 of them and after 1,000."""
from signal import SIGTERM

from samples import component, declaration, draft, file_report, stock
from server import call, running, send


def file_up_to(count):
    while len(reports) < count:
        reports.append(file_report(year))


def first_and_last():
    shown = [call("dana", "GET", f"{report}/totals") for report in (reports[0], reports[-1])]
    for totals in shown:
        assert totals["total"]["grams"] == "100000" and len(totals["components"]) == 10_000
        assert [material["grams"] for material in totals["total"]["materials"]] == ["1000"] * 100
    return shown


reports = []
with running(SIGTERM, STET_MEMORY="1G"):
    year = draft(stock(10_000))
    file_up_to(350)
    before = first_and_last()

with running(SIGTERM, STET_MEMORY="1G"):
    assert first_and_last() == before
    materials = call("dana", "GET", "/materials?limit=200")["items"]
    assert [material["components"] for material in materials] == [100] * 100
    assert send("bolt", "PUT", "/components/bolt/cap", component("Cap"))[0] == 201
    assert send("bolt", "PUT", "/components/bolt/cap/declaration", declaration(["hdpe"]))[0] == 200

    file_up_to(1000)
    before = first_and_last()

with running(STET_MEMORY="1G"):
    assert first_and_last() == before
