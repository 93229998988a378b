"""The bodies that scripts send, and the requests that store them. Dana is always the designer."""
import json

from server import call, in_parallel

LONGEST_NAME = "n" * 200
LONGEST_ESCAPED_NAME = "\x01" * 200  # JSON takes six bytes for each of these.
MOST = 1_000_000_000  # the largest quantity

# These have the most digits that are allowed. They're text, so that no float rounds them.
GRAMS, PERCENT = "9999999.999999", "99.9999"


def component(name="A part"):
    return json.dumps({"name": name})


def declaration(materials, grams=10, percent=0):
    rows = [
        f'{{"material":{json.dumps(material)},"grams":{grams},"recycled_percent":{percent}}}'
        for material in materials
    ]
    return f'{{"materials":[{",".join(rows)}]}}'


def design(level, codes=(), ids=(), name="A design", quantity=1, supplier="acme"):
    return json.dumps({
        "name": name,
        "level": level,
        "components": [{"supplier": supplier, "code": code, "quantity": quantity} for code in codes],
        "assemblies": [{"id": id, "quantity": quantity} for id in ids],
    })


def draft(ids, pinned=(), name="A year", quantity=1, indent=None):
    return json.dumps({
        "name": name,
        "first_day": "2026-01-01",
        "last_day": "2026-12-31",
        "shipments": [{"id": id, "quantity": quantity} for id in ids],
        "pins": [{"supplier": "acme", "code": code, "revision": 1} for code in pinned],
    }, indent=indent)


def declare(code, body, name="A part", supplier="acme"):
    """Registers a component and declares it."""
    call(supplier, "PUT", f"/components/{supplier}/{code}", component(name))
    call(supplier, "PUT", f"/components/{supplier}/{code}/declaration", body)


def add_assembly(body, call=call):
    """Returns the new assembly's id."""
    return call("dana", "POST", "/assemblies", body)["id"]


def add_report(body, call=call):
    """Returns the new draft's path."""
    return "/reports/" + call("dana", "POST", "/reports", body)["id"]


def file_report(body, call=call):
    """Drafts a report and files it. Returns its path."""
    report = add_report(body, call)
    call("dana", "POST", f"{report}/file")
    return report


def stock(count, materials_of=lambda i: [f"material {i % 100}"]):
    """Acme declares c0, c1 and so on, and Dana packs them by the 200. Returns the packs' ids."""
    codes = [f"c{i}" for i in range(count)]
    in_parallel(lambda i: declare(codes[i], declaration(materials_of(i))), range(count))
    return [add_assembly(design("pack", codes[at:at + 200])) for at in range(0, count, 200)]
