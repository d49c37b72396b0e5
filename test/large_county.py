#!/usr/bin/env python3
"""Builds the site of a large county whose funds all pay each other, and adds up its receipts.

An argument multiplies the county's size, to time the program by hand.
"""
import os
import random
import re
import subprocess
import sys
from pathlib import Path

scale = int(sys.argv[1]) if len(sys.argv) > 1 else 1
funds, services, areas, districts = 400 * scale, 200 * scale, 20 * scale, 10 * scale
random.seed(1)
Path("data").mkdir()


def write(name, header, rows):
    Path(f"data/{name}.csv").write_text("\n".join([header, *rows]) + "\n")


def cents_in(text):
    return [int(re.sub("[,.]", "", amount)) for amount in re.findall(r"<td>\$([\d,.]+)", text)]


write("services", "service,group", (f"S{n},G{n % 12}" for n in range(services)))
write("funds", "fund", (f"F{n}" for n in range(funds)))
write("spending", "fund,service,amount", (
    f"F{n},S{service},{random.randint(10**6, 10**7)}"
    for n in range(funds) for service in random.sample(range(services), 3)
))
write("transfers", "from,to,amount", (
    f"F{n},F{(n + step) % funds},{random.randint(1, 5 * 10**5)}"
    for n in range(funds) for step in (1, 7, 53, 211)
))
write("areas", "area", (f"A{n}" for n in range(areas)))
write("districts", "district,covers", (
    f"D{n}," + ("*" if n < 3 else ";".join(f"A{a}" for a in random.sample(range(areas), 6)))
    for n in range(districts)
))
write("taxes", "district,tax,mills,fund,earmark,raises", (
    f"D{n},{name},{random.uniform(0.1, 5):.6f},F{random.randrange(funds)},{earmark},1000"
    for n in range(districts) for name, earmark in (("General", ""), ("Special", f"G{n % 12}"))
))
write("revenues", "source,fund,amount,earmark", (
    f"Grant,F{n},1234.56,G{n % 12}" for n in range(funds)
))
write("homes", "home,value", ["Small,123456.78", "Largest,1000000000000"])

subprocess.run([os.environ["PROGRAM"], "build", "data", "site"], check=True)
receipts = list(Path("site/receipts").glob("*/*/index.html"))
assert len(receipts) == 2 * areas
for receipt in receipts:
    lines, charges = map(cents_in, receipt.read_text(encoding="utf-8").split("Who charges it"))
    assert sum(lines[:-1]) == lines[-1] == sum(charges[:-1]) == charges[-1] > 0, receipt

costs = subprocess.run([os.environ["PROGRAM"], "costs", "data"], check=True, capture_output=True)
entered = 123_456 * funds + 100_000 * districts
assert f"${entered // 100:,}.{entered % 100:02} tied" in costs.stdout.decode().splitlines()[services]
