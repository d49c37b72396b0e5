"""A slow model of where money goes, in exact fractions of a cent. It follows README.md's words."""
import csv
from collections import Counter
from fractions import Fraction

HALF_A_CENT = Fraction(1, 2)


class Refused(Exception):
    """Has the beginning of the first message."""


def sheet(folder, name):
    with open(folder / f"{name}.csv", newline="", encoding="utf-8") as file:
        rows = csv.DictReader(file)
        return [{**row, "place": f"{name}.csv:{line}:"} for line, row in enumerate(rows, 2)]


def names(cell):
    return [name.strip() for name in cell.split(";")]


def cents(cell):
    return Fraction(cell or 0) * 100


def solve(steps, known):
    """Solves x[a] = known[a] + the sum of steps[a, b] * x[b], by Gauss-Jordan elimination."""
    rows = {a: {b: (a == b) - steps.get((a, b), Fraction(0)) for b in known} for a in known}
    values = dict(known)
    for a in known:
        for other in known:
            if other != a and (factor := rows[other][a] / rows[a][a]):
                rows[other] = {b: rows[other][b] - factor * rows[a][b] for b in known}
                values[other] -= factor * values[a]
    return {a: values[a] / rows[a][a] for a in known}


def follow(left, start, purposes):
    """Returns the part of a dollar that each spending gets, and that crosses each transfer.

    Only the dollar's last trip from its own fund counts: the one that ends on its purposes.
    """
    paid_out = Counter()
    for (fund, _, _), amount in left.items():
        paid_out[fund] += amount
    odds = {key: amount / paid_out[key[0]] for key, amount in left.items() if amount}
    ends = {key: odd for key, odd in odds.items() if key[1] == "spends" and key[2] in purposes}
    steps = {(a, b): odd for (a, verb, b), odd in odds.items() if verb == "passes" and b != start}

    useful = {fund for fund, _, _ in ends}
    while more := {a for a, b in steps if b in useful} - useful:
        useful |= more
    if start not in useful:
        return {}

    chance = solve(steps, {f: sum(odd for key, odd in ends.items() if key[0] == f) for f in useful})
    visits = solve({(b, a): odd for (a, b), odd in steps.items()}, {f: f == start for f in useful})
    ends.update({(a, "passes", b): odd * chance[b] for (a, b), odd in steps.items() if b in useful})
    return {key: visits[key[0]] * odd / chance[start] for key, odd in ends.items() if visits[key[0]]}


def by_service(amounts):
    totals = Counter()
    for (_, verb, service), amount in amounts.items():
        if verb == "spends":
            totals[service] += amount
    return totals


class Model:
    """Has each service's `spent` and `left`, the tied money `entered`, and each tax's `shares`."""

    def __init__(self, folder):
        groups = {row["service"]: row["group"] for row in sheet(folder, "services")}
        left = {
            (row[payer], verb, row[payee]): cents(row["amount"])
            for name, payer, verb, payee in (
                ("spending", "fund", "spends", "service"), ("transfers", "from", "passes", "to"),
            )
            for row in sheet(folder, name)
        }
        self.spent = by_service(left)

        def purposes(row):
            named = set(names(row["earmark"]))
            return {name for name in groups if not row["earmark"] or {name, groups[name]} & named}

        def amount(row):
            return cents(row.get("amount") or row.get("raises"))

        def divide(row):
            parts = follow(left, row["fund"], purposes(row))
            if not parts:
                raise Refused(row["place"])
            row["shares"] = by_service(parts)
            return parts

        revenues = sheet(folder, "revenues") if (folder / "revenues.csv").exists() else []
        taxes = sheet(folder, "taxes")
        for name, incomes in ("revenues", revenues), ("taxes", revenues + taxes):
            for row in taxes if name == "taxes" else []:
                divide(row)
            for fund in (row["fund"] for row in sheet(folder, "funds")):
                gets = sum(amount(row) for row in incomes if row["fund"] == fund)
                gets += sum(passed for key, passed in left.items() if key[1:] == ("passes", fund))
                if gets > sum(paid for key, paid in left.items() if key[0] == fund):
                    raise Refused(f'{name}.csv: "{fund}"')

        tied = [row for row in revenues + taxes if amount(row) > 0 and row["earmark"]]
        self.entered = sum(map(amount, tied))
        for row in sorted(tied, key=lambda row: len(purposes(row))):
            for key, part in divide(row).items():
                # Unless they're cut short, the fractions can grow to millions of digits.
                left[key] = (left[key] - amount(row) * part).limit_denominator(10**40)
                if abs(left[key]) < HALF_A_CENT:
                    left[key] = Fraction(0)
                if left[key] < 0:
                    raise Refused(row["place"])

        for row in taxes:
            if row not in tied:
                divide(row)
        self.left = Counter({
            service: total.limit_denominator(10**20) for service, total in by_service(left).items()
        })
        self.shares = [row["shares"] for row in taxes]
