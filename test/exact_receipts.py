#!/usr/bin/env python3
"""Checks every receipt of the example against a model that uses exact fractions."""
import html
import os
import re
import subprocess
import sys
from collections import Counter
from fractions import Fraction
from pathlib import Path

sys.dont_write_bytecode = True
from model import Model, names, sheet

example = Path(__file__).resolve().parent.parent / "example"
model = Model(example)


def expected_receipt(area, value):
    """Returns the exact cents that each service gets, and how many taxes pay for it."""
    covers = {row["district"]: names(row["covers"]) for row in sheet(example, "districts")}
    cents, tax_counts = Counter(), Counter()
    for tax, shares in zip(sheet(example, "taxes"), model.shares):
        if not {"*", area} & set(covers[tax["district"]]):
            continue
        taxed = max(value - Fraction(tax["exemption"] or 0), 0)
        exact = taxed * Fraction(tax["mills"] or 0) / 1000 + Fraction(tax["flat"] or 0)
        charge = int(exact * 100 + Fraction(1, 2))
        for service, share in shares.items():
            cents[service] += charge * share
            tax_counts[service] += 1
    return cents, tax_counts


subprocess.run([os.environ["PROGRAM"], "build", example, "site", "--fold-below", "0"], check=True)
for area in sheet(example, "areas"):
    for home in sheet(example, "homes"):
        folder = f"site/receipts/{area['area']}/{home['home']}".lower().replace(" ", "-")
        page = Path(folder, "index.html").read_text(encoding="utf-8")
        shown = {
            html.unescape(title): int(re.sub("[,.]", "", amount))
            for title, amount in re.findall(r"/line-[^>]*>([^<]*)<.*<td>\$([\d,.]+)", page)
        }
        cents, tax_counts = expected_receipt(area["area"], Fraction(home["value"]))
        assert shown.keys() == cents.keys(), folder
        assert sum(shown.values()) == sum(cents.values()), folder
        for service, exact in cents.items():
            assert abs(shown[service] - exact) < tax_counts[service], (folder, service)
