#!/usr/bin/env python3
"""Runs $PROGRAM on a claim that was valued wholly in other words, and answers its worksheet.

Every item is missing and every line unclaimed, so each is weighed against each. An argument sets
the number of items.
"""
import csv
import os
import random
import subprocess
import sys
import time

COUNT = int(sys.argv[1]) if len(sys.argv) > 1 else 900
ROOMS = ["Kitchen", "Living room", "Garage", "Basement", "Office", "Nursery"]

rng = random.Random(1)


def write_files():
    """Line n is item n, with its room, count, age and price."""
    row = "{:<6} {:<12} {:<12} {:>4} {:>4} {:>12}\n".format
    with open("claim.csv", "w") as claim, open("valuation.txt", "w") as valuation:
        claim.write("Item #,Room,Description,Qty,Price,Age\n")
        valuation.write(row(*"LINE ROOM DESCRIPTION QTY AGE RCV".split()))
        for at in range(1, COUNT + 1):
            room, quantity, age = rng.choice(ROOMS), rng.choice([1, 1, 2, 6]), rng.randint(0, 6)
            price = rng.randint(1, 300)
            claim.write(f'{at},{room},"Keurig; café, 12""",{quantity},{price},{age}\n')
            valuation.write(row(at, room.upper(), "BREWER", quantity, age, f"{quantity * price}.00"))


def run(out, *options):
    start = time.time()
    command = [os.environ["PROGRAM"], "claim.csv", "valuation.txt", "--out", out, *options]
    subprocess.run(command, check=True, stderr=subprocess.DEVNULL)
    seconds = time.time() - start
    with open(out, encoding="utf-8-sig", newline="") as file:
        rows = list(csv.DictReader(file))
    print(f"{out} has {len(rows)} rows, and took {seconds:.2f} s")
    return rows


write_files()
rows = run("first.csv", "--worksheet")
assert run("again.csv", "--worksheet", "--confirmed", "first.csv") == rows
assert run("sheet.csv", "--confirmed", "first.csv") == run("plain.csv")

with open("claim.csv") as file:
    claimed = csv.DictReader(file)
    large = {row["Item #"] for row in claimed if int(row["Qty"]) * int(row["Price"]) >= 100}
kept = [row for row in rows if row["Item"] in large]
assert run("large.csv", "--worksheet", "--min", "$100") == kept

# No line can beat an item's own, so that's always offered. The file is saved as Excel saves it.
with open("answered.csv", "w", encoding="cp1252", newline="") as file:
    writer = csv.DictWriter(file, rows[0])
    writer.writeheader()
    writer.writerows(dict(row, Answer="y" if row["Item"] == row["Line"] else "n") for row in rows)

*found, total = run("sheet.csv", "--confirmed", "answered.csv")
assert len(found) == COUNT and all(row["Match"] == "confirmed" for row in found)
assert total["Difference"] == "0.00"

last = run("last.csv", "--worksheet", "--confirmed", "answered.csv")
assert len(last) == len(rows) - COUNT and all(row["Why"] == "answered" for row in last)
