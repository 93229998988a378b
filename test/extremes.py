"""What widest_design.py and deepest_design.py share. Each name and figure is as long as it can be."""
import sys
from fractions import Fraction

from samples import GRAMS, LONGEST_NAME, MOST, PERCENT, declaration, declare, design
from server import LONGEST_SUPPLIER, timed_call

sys.set_int_max_str_digits(0)

MATERIALS_EACH = 50


def declare_largest(number):
    """Declares a component that shares no material with another. Returns its code."""
    code = f"{number:064}"
    materials = [f"{code}{i:036}" for i in range(MATERIALS_EACH)]
    declare(code, declaration(materials, GRAMS, PERCENT), LONGEST_NAME, LONGEST_SUPPLIER)
    return code


def largest_design(level, codes=(), ids=()):
    return design(level, codes, ids, LONGEST_NAME, MOST, LONGEST_SUPPLIER)


def check_total(path, pieces, components):
    """Compares the total of this many pieces, of this many components, with Python's fractions."""
    total = timed_call(f"{path}/totals", "dana", "GET", f"{path}/totals")["total"]
    grams = pieces * MATERIALS_EACH * Fraction(GRAMS)
    assert Fraction(total["grams"]) == grams
    assert Fraction(total["recycled_grams"]) == grams * Fraction(PERCENT) / 100
    assert total["recycled_percent"] == "100.00"
    assert len(total["materials"]) == components * MATERIALS_EACH
    assert sum(Fraction(material["grams"]) for material in total["materials"]) == grams
