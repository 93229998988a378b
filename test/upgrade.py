#!/usr/bin/env python3
"""Opens data from the build that kept filed totals in memory, and kept no shipments' names.

That build was given Bolt's `wrap`, as 5 g of "PE-LD" with a non-breaking hyphen, a pack of one wrap,
and a filed report that ships one pack. old_data/ has its journal, and what it replied for each path.
"""
import json
import subprocess
from pathlib import Path

from samples import declaration
from server import call, running, send

OLD = Path(__file__).parent / "old_data"
REPLIES = json.loads((OLD / "replies.json").read_text())
WRAP = "/components/bolt/wrap"


def check_unchanged(paths):
    for path in paths:
        assert send("dana", "GET", path) == (200, REPLIES[path].encode()), path


subprocess.run(["tar", "-xzf", OLD / "data.tar.gz"], check=True)
for _ in range(2):  # The first start moves the totals.
    with running():
        check_unchanged(REPLIES)

with running():
    for _ in range(2):
        again = call("bolt", "PUT", f"{WRAP}/declaration", declaration(["PE\u2011LD"], grams=5))
        assert again["revision"] == 2 and again["materials"][0]["material"] == "pe-ld"

    [first] = json.loads(REPLIES[f"{WRAP}/revisions"])["items"]
    assert call("dana", "GET", f"{WRAP}/revisions")["items"] == [again, first]
    check_unchanged(path for path in REPLIES if path.startswith("/reports/"))
