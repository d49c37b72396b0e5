#!/usr/bin/env python3
"""Checks what `costs` prints or refuses against the exact model, for many small, tangled towns.

An argument gives another number of towns.
"""
import math
import os
import random
import re
import subprocess
import sys
from collections import Counter
from fractions import Fraction
from pathlib import Path

sys.dont_write_bytecode = True
from model import Model, Refused

SERVICES = [f"S{n}" for n in range(6)]
data = Path("data")
data.mkdir()


def write(name, header, rows):
    (data / f"{name}.csv").write_text("\n".join([header, *rows]) + "\n")


def cell(cents):
    return f"{cents // 100}.{cents % 100:02}"


def write_town(rng):
    """Amounts of a few cents often leave crumbs, and round ones often use things up exactly."""
    funds = [f"F{n}" for n in range(rng.randint(1, 5))]
    top, step = rng.choice([(12, 1), (6, 100), (10**4, 1), (10**10, 1)])
    passed = {
        (a, b): rng.randint(0, top) * step
        for a in funds for b in funds if a != b and rng.random() < 0.45
    }
    spent = {(f, s): rng.randint(1, top) * step for f in funds for s in rng.sample(SERVICES, 3)}
    for fund in funds:
        row = rng.choice([key for key in spent if key[0] == fund])
        spent[row] += sum(amount for (_, to), amount in passed.items() if to == fund)

    def income():
        fund, service = row = rng.choice(list(spent))
        others = rng.sample(SERVICES + ["G0", "G1"], rng.choice([0, 0, 1, 1, 2, 3]))
        earmark = "" if rng.random() < 0.15 else ";".join([service, *others])
        amount = min(spent[row], rng.randint(0, top) * step)
        return f"{rng.choice([fund, fund, rng.choice(funds)])},{earmark},{cell(amount)}"

    write("services", "service,group", (f"{name},G{n % 2}" for n, name in enumerate(SERVICES)))
    write("funds", "fund", funds)
    write("spending", "fund,service,amount", (f"{f},{s},{cell(n)}" for (f, s), n in spent.items()))
    write("transfers", "from,to,amount", (f"{a},{b},{cell(n)}" for (a, b), n in passed.items()))
    write("revenues", "source,fund,earmark,amount", (
        f"R{n},{income()}" for n in range(rng.randint(0, 4))
    ))
    write("taxes", "district,mills,tax,fund,earmark,raises", [
        "Town,1,General,F0,,", f"Town,1,Other,{rng.choice(funds)},G{rng.randrange(2)},",
        *(f"Town,1,T{n},{income()}" for n in range(rng.randint(0, 2))),
    ])


def cents_in(text):
    return [int(re.sub("[,.]", "", amount)) for amount in re.findall(r"\$([\d,.]+)", text)]


def check_rounding(shown, exact):
    """Nothing is rounded up ahead of a larger remainder. A tie may go either way."""
    errors = [shown[name] - exact[name] for name in SERVICES]
    assert all(abs(error) < 1 for error in errors), errors
    assert max(errors) - min(errors) <= 1 + Fraction(1, 10**5), errors


def check_town():
    run = subprocess.run([os.environ["PROGRAM"], "costs", data], capture_output=True, text=True)
    try:
        model = Model(data)
    except Refused as refusal:
        assert run.returncode == 1 and run.stderr.startswith(str(refusal)), (refusal, run)
        return "refused"

    exact = {name: model.spent[name] - model.left[name] for name in SERVICES}
    if sum(map(math.ceil, exact.values())) < model.entered:
        assert run.returncode == 1 and "fractions of a cent that add up" in run.stderr, run
        return "overdrawn by crumbs"

    assert run.returncode == 0, run
    lines = run.stdout.splitlines()
    tied = {}
    for name, line in zip(SERVICES, lines):
        spent, tied[name], left = cents_in(line)
        assert line.startswith(f"{name}: ") and spent == model.spent[name] == tied[name] + left
    assert cents_in(lines[len(SERVICES)])[1] == sum(tied.values()) == model.entered
    if sum(map(math.floor, exact.values())) <= model.entered:
        check_rounding(tied, exact)
    else:
        assert all(0 <= math.floor(exact[name]) - tied[name] <= 2 for name in SERVICES)

    for shares, line in zip(model.shares, lines[len(SERVICES) + 1:], strict=True):
        shown = Counter(dict(zip(re.findall(r"S\d", line), cents_in(line))))
        assert list(shown) == sorted(shown) and shown.total() == 10_000
        check_rounding(shown, {name: 10_000 * shares[name] for name in SERVICES})
    return "accepted" if abs(sum(exact.values()) - model.entered) < 1e-9 else "accepted with crumbs"


write("areas", "area", ["Center"])
write("districts", "district,covers", ["Town,*"])
write("homes", "home,value", ["House,100000"])
outcomes = Counter()
for seed in range(int(sys.argv[1]) if len(sys.argv) > 1 else 1500):
    write_town(random.Random(seed))
    try:
        outcomes[check_town()] += 1
    except AssertionError:
        print(f"Town {seed} differs from the model.")
        raise
print(dict(outcomes))
assert min(outcomes[kind] for kind in ("accepted", "accepted with crumbs", "refused")) >= 20
