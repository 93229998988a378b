#!/usr/bin/env python3
"""Backs up a stopped server's folder and restores it elsewhere, as README.md says to."""
import shutil
import subprocess
from signal import SIGTERM

from samples import add_assembly, add_report, declaration, declare, design, draft, file_report
from server import running, send


def replies():
    paths = [filed, f"{filed}/totals", f"{drafted}/totals", "/components", "/assemblies"]
    return {path: send("dana", "GET", path) for path in paths}


with running(SIGTERM, DATA="original"):
    declare("film", declaration(["LDPE"]), supplier="bolt")
    year = draft([add_assembly(design("pack", ["film"], name="Pouch", supplier="bolt"))])
    filed, drafted = file_report(year), add_report(year)
    before = replies()
    assert all(status == 200 for status, _ in before.values())
    assert b'"fingerprint"' in before[f"{drafted}/totals"][1]

subprocess.run(["cp", "-a", "original", "restored"], check=True)
shutil.rmtree("original")

with running(DATA="restored"):
    assert replies() == before
