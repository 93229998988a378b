#!/usr/bin/env python3
"""Has one supplier store all that it can with small requests, in a server with little memory.

Its declarations take under half of the memory, so everyone should still be able to write.
"""
from samples import component, declaration
from server import call, running

RENAMES, REVISIONS = 6000, 6500
MATERIALS = ['"' * 98 + f"{i:02}" for i in range(50)]  # These make the longest JSON.

with running(STET_MEMORY="128M"):
    for supplier in ["acme", "bolt"]:
        call(supplier, "PUT", f"/components/{supplier}/cap", component("Cap"))
    call("acme", "PUT", "/components/acme/cap/declaration", declaration(MATERIALS, grams=1))

    # Each reply has the whole declaration, and no quota counts it.
    for i in range(RENAMES):
        call("acme", "PUT", "/components/acme/cap", component("Cap"), {"idempotency-key": str(i)})

    for grams in range(2, REVISIONS):
        call("acme", "PUT", "/components/acme/cap/declaration", declaration(MATERIALS, grams))
    call("bolt", "PUT", "/components/bolt/cap/declaration", declaration(MATERIALS, grams=1))
