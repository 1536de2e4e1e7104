#!/usr/bin/env python3
"""Runs $PROGRAM on claims of near-alike items, whose prices point to the wrong lines.

No line may pass over an item that it repeats, and no tie go unasked. An argument sets the number of items.
"""
import csv
import os
import random
import subprocess
import sys
import time
from collections import defaultdict

COUNT = int(sys.argv[1]) if len(sys.argv) > 1 else 900
MAKERS = "Ikea Samsung Lenox Coleman Bosch".split()
TRAITS = "oak blue folding antique steel outdoor travel".split()
NOUNS = "chair table lamp mirror basket ladder speaker kettle clock tent".split()

rng = random.Random(1)


def televisions():
    """Every item fits every line, and the dear ones have swapped prices with the cheap ones."""
    items = [(f"Samsung {size} inch TV", 1, [1200, 500][size % 2]) for size in range(1, COUNT + 1)]
    return items, [(text, quantity, 1700 - price) for text, quantity, price in items]


def household():
    """Some wordings are part of others, and lines are dropped, cut short or have units to spare."""
    items, lines = [], []
    for _ in range(COUNT):
        words = [rng.choice(MAKERS), rng.choice(TRAITS), rng.choice(NOUNS)][rng.randint(0, 1):]
        quantity, price = rng.choice([1, 1, 2, 6]), rng.randint(1, 60) * 10
        items.append((" ".join(words), quantity, price))
        if rng.random() < 0.8:
            lines.append((" ".join(words[rng.random() < 0.2:]),
                          max(1, quantity + rng.choice([-1, 0, 0, 2])), price // rng.randint(1, 4)))
    return items, lines


def ties(is_tangled):
    """Each noun has two ways of keeping the rule, with one total. One more item may fit them all."""
    nouns = [f"{first}{second}oo" for first in "bcdfghjk" for second in "lmnpr"]
    items, lines = [], []
    for noun in nouns:
        items += [(noun, 2, 95), (f"wide {noun}", 1, 300)]
        lines += [(noun, 1, 95), (f"teak {noun}", 1, 95), (f"tk {noun}", 1, 300), (f"wide {noun}", 2, 100)]
    return items + [(" ".join(nouns), 1, 30)] * is_tangled, lines


def run(items, lines):
    with open("claim.csv", "w") as file:
        file.write("Item #,Description,Qty,Price\n")
        for at, (text, quantity, price) in enumerate(items, 1):
            file.write(f"{at},{text},{quantity},{price}\n")
    with open("valuation.txt", "w") as file:
        row = "{:<6} {:<30} {:>4} {:>10}\n".format
        file.write(row("LINE", "DESCRIPTION", "QTY", "RCV"))
        for at, (text, quantity, price) in enumerate(lines, 1):
            file.write(row(at, text.upper(), quantity, f"{quantity * price}.00"))

    start = time.time()
    sheet = subprocess.check_output([os.environ["PROGRAM"], "claim.csv", "valuation.txt"], text=True)
    print(f"{len(items)} items and {len(lines)} lines took {time.time() - start:.2f} s")
    return list(csv.DictReader(sheet.splitlines()))


def check(rows):
    lent, unplaced = set(), defaultdict(list)
    for row in rows:
        ours, theirs = (frozenset(row[name].lower().split()) for name in ["Claimed as", "Valued as"])
        if row["Match"] and not ours >= theirs:
            lent.add(theirs)
        if row["Finding"] in ("Missing", "Reduced count") or (row["Match"] and not theirs >= ours):
            unplaced[ours].append(row["Item"])
    passed_over = [item for words in lent for item in unplaced[words]]
    assert not passed_over, passed_over


rows = run(*televisions())
assert len(rows) == COUNT + 1 and all(row["Item"] == row["Line"] for row in rows)
check(run(*household()))

# Tangled, they have 2 ** 40 best ways, so the search has to stop and still ask about each.
for is_tangled in [False, True]:
    rows = run(*ties(is_tangled))
    check(rows)
    assert sum(row["Finding"] == "Question" and row["Claimed as"].startswith("wide") for row in rows) == 40
