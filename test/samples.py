"""Bodies and catalogs that several scripts use."""
import json
from concurrent.futures import ThreadPoolExecutor

from server import call


def declaration(names, grams=10):
    rows = [{"material": name, "grams": grams, "recycled_percent": 0} for name in names]
    return json.dumps({"materials": rows})


def pack(codes=(), ids=(), name="A pack"):
    return json.dumps({
        "name": name,
        "level": "pack",
        "components": [{"supplier": "acme", "code": code, "quantity": 1} for code in codes],
        "assemblies": [{"id": id, "quantity": 1} for id in ids],
    })


def draft(ids, pinned=(), name="A year"):
    return json.dumps({
        "name": name,
        "first_day": "2026-01-01",
        "last_day": "2026-12-31",
        "shipments": [{"id": id, "quantity": 1} for id in ids],
        "pins": [{"supplier": "acme", "code": code, "revision": 1} for code in pinned],
    })


def stock(count, materials_of=lambda i: [f"material {i % 100}"]):
    """Acme declares c0, c1 and so on, and Dana packs them by the 200. Returns the packs' ids."""
    def declare(i):
        call("acme", "PUT", f"/components/acme/c{i}", '{"name": "A part"}')
        call("acme", "PUT", f"/components/acme/c{i}/declaration", declaration(materials_of(i)))

    with ThreadPoolExecutor(8) as pool:
        list(pool.map(declare, range(count)))
    codes = [f"c{i}" for i in range(count)]
    bodies = [pack(codes[at:at + 200]) for at in range(0, count, 200)]
    return [call("dana", "POST", "/assemblies", body)["id"] for body in bodies]
