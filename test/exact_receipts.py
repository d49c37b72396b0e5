#!/usr/bin/env python3
"""Checks every receipt of the example against a model that uses exact fractions."""
import csv
import html
import os
import re
import subprocess
from collections import Counter
from fractions import Fraction
from pathlib import Path

example = Path(__file__).resolve().parent.parent / "example"


def sheet(name):
    with open(example / f"{name}.csv", newline="", encoding="utf-8") as file:
        return list(csv.DictReader(file))


def names(cell):
    return [name.strip() for name in cell.split(";")]


def destinations():
    """Returns each fund's shares by service, by putting each fund's equation into the others."""
    shares = {row["fund"]: Counter() for row in sheet("funds")}
    for row in sheet("spending"):
        shares[row["fund"]]["service", row["service"]] = Fraction(row["amount"])
    for row in sheet("transfers"):
        shares[row["from"]]["fund", row["to"]] = Fraction(row["amount"])

    for fund, own in shares.items():
        own.pop(("fund", fund), None)
        total = sum(own.values())
        for key in own:
            own[key] /= total
        for other in shares.values():
            if passed := other.pop(("fund", fund), 0):
                other.update({key: passed * share for key, share in own.items()})
    return {fund: {key[1]: share for key, share in own.items()} for fund, own in shares.items()}


def expected_receipt(area, value):
    """Returns the exact cents that each service gets, and how many taxes pay for it."""
    covers = {row["district"]: names(row["covers"]) for row in sheet("districts")}
    groups = {row["service"]: row["group"] for row in sheet("services")}
    cents, tax_counts = Counter(), Counter()
    for tax in sheet("taxes"):
        if not {"*", area} & set(covers[tax["district"]]):
            continue
        taxed = max(value - Fraction(tax["exemption"] or 0), 0)
        exact = taxed * Fraction(tax["mills"] or 0) / 1000 + Fraction(tax["flat"] or 0)
        charge = int(exact * 100 + Fraction(1, 2))
        shares = {
            service: share
            for service, share in destinations()[tax["fund"]].items()
            if not tax["earmark"] or {service, groups[service]} & set(names(tax["earmark"]))
        }
        for service, share in shares.items():
            cents[service] += charge * share / sum(shares.values())
            tax_counts[service] += 1
    return cents, tax_counts


subprocess.run([os.environ["PROGRAM"], "build", example, "site", "--fold-below", "0"], check=True)
for area in sheet("areas"):
    for home in sheet("homes"):
        folder = f"site/receipts/{area['area']}/{home['home']}".lower().replace(" ", "-")
        page = Path(folder, "index.html").read_text(encoding="utf-8")
        shown = {
            html.unescape(title): int(re.sub("[,.]", "", amount))
            for title, amount in re.findall(r"/line-[^>]*>([^<]*)<.*<td>\$([\d,.]+)", page)
        }
        cents, tax_counts = expected_receipt(area["area"], Fraction(home["value"]))
        assert shown.keys() == cents.keys(), folder
        assert sum(shown.values()) == sum(cents.values()), folder
        for service, exact in cents.items():
            assert abs(shown[service] - exact) < tax_counts[service], (folder, service)
