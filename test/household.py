#!/usr/bin/env python3
"""Runs $PROGRAM on a made-up household whose true pairings are known.

An insurer is played who drops, reduces, reprices, groups, moves and rewords things. The sheet has
to add up exactly, and to find nearly all of what was done. An argument sets the number of items.
"""
import csv
import os
import random
import subprocess
import sys
import time
from collections import Counter
from decimal import Decimal

COUNT = int(sys.argv[1]) if len(sys.argv) > 1 else 900
ROOMS = ["Kitchen", "Living room", "Master bedroom", "Garage", "Basement", "Office", "Nursery"]
MAKERS = "Ikea Samsung Cuisinart Dewalt Patagonia Lenox Coleman Pyrex Wrangler Bosch".split()
TRAITS = "oak blue large folding cotton antique steel glass outdoor striped handmade travel".split()
NOUNS = """chair table lamp blanket towel jacket shirt blender toaster mirror basket hammer drill
    ladder speaker monitor keyboard pillow curtain skillet kettle plate bowl vase clock helmet tent
    backpack guitar puzzle stroller cabinet dresser mattress printer camera bicycle sweater boot
    wrench cooler heater humidifier umbrella suitcase painting necklace bracelet desk stool""".split()

rng = random.Random(1)


def make_item(number):
    words = [rng.choice(TRAITS), rng.choice(NOUNS)]
    if rng.random() < 0.6:
        words.insert(0, rng.choice(MAKERS))
    return dict(number=str(number), words=words, room=rng.choice(ROOMS), age=rng.randint(0, 6),
                quantity=rng.choice([1, 1, 1, 1, 2, 4, 6, 12]), cents=rng.randint(1, 60) * 500 - 1)


def reword(words):
    if rng.random() < 0.5:
        words = words[-1:] + words[:-1]
    if rng.random() < 0.3:
        words = [word[0] + "".join(c for c in word[1:] if c not in "aeiou") for word in words]
    return " ".join(words).upper()[:18]


def make_lines(items):
    lines, groups = [], {}
    for item in items:
        if rng.random() < 0.08:
            continue
        if item["words"][-1] in ("shirt", "towel", "plate"):
            groups.setdefault((item["room"], item["words"][-1]), []).append(item)
            continue
        line = dict(item, text=reword(item["words"]), items=[item["number"]])
        if rng.random() < 0.15:
            line["quantity"] = rng.randint(1, item["quantity"])
        if rng.random() < 0.4:
            line["cents"] = item["cents"] * rng.randint(60, 99) // 100
        if rng.random() < 0.1:
            line["room"] = rng.choice(ROOMS)
        lines.append(line)

    for (_, noun), members in groups.items():
        quantity = sum(item["quantity"] for item in members)
        cents = sum(item["quantity"] * item["cents"] for item in members) // quantity
        lines.append(dict(members[0], text=f"{noun.upper()}S ASST", quantity=quantity, cents=cents,
                          items=[item["number"] for item in members]))

    rng.shuffle(lines)
    for at, line in enumerate(lines):
        line["number"] = str(1001 + at)
        line["is_steep"] = rng.random() < 0.03
        line["cost"] = line["quantity"] * line["cents"]
        line["deduction"] = line["cost"] * (10 * line["age"] + 25 * line["is_steep"]) // 100
    return lines


def money(cents):
    return f"{Decimal(cents) / 100:,.2f}"


def write_files(items, lines):
    with open("claim.csv", "w", newline="") as file:
        writer = csv.writer(file)
        writer.writerow(["No", "Room", "Description", "Qty", "Price", "Age"])
        for item in items:
            writer.writerow([item["number"], item["room"], " ".join(item["words"]),
                             item["quantity"], "$" + money(item["cents"]), item["age"]])

    row = "{:>6} {:<9} {:<18} {:<3} {:>5} {:>12} {:>3} {:>12} {:>12}\n".format
    with open("valuation.txt", "w") as file:
        for at, line in enumerate(lines):
            if at % 50 == 0:
                file.write(f"\fEXAMPLE MUTUAL{'Page':>70} {at // 50 + 1}\n\n")
                file.write(row(*"LINE ROOM DESCRIPTION CAT QTY RCV AGE DEPREC ACV".split()))
            file.write(row(line["number"], line["room"].upper()[:9], line["text"], "HH",
                           line["quantity"], money(line["cost"]), line["age"],
                           money(line["deduction"]), money(line["cost"] - line["deduction"])))


def check_rules(items, lines, rows, total):
    gap = sum(item["quantity"] * item["cents"] for item in items)
    gap -= sum(line["cost"] - line["deduction"] for line in lines)
    assert sum(Decimal(row["Difference"]) for row in rows) * 100 == gap
    assert Decimal(total["Difference"]) * 100 == gap

    for column, records in [("Item", items), ("Line", lines)]:
        units = Counter()
        for row in rows:
            units[row[column]] += int(row["Quantity"] or 0)
        for record in records:
            is_lot = record["quantity"] == 1 and "ASST" in record.get("text", "")
            assert is_lot or units[record["number"]] == record["quantity"], record


def check_findings(items, lines, rows):
    true_pairs = {(item, line["number"]) for line in lines for item in line["items"]}
    dropped = {item["number"] for item in items} - {item for item, _ in true_pairs}
    steep = {line["number"] for line in lines if line["is_steep"]}
    for name, truth, found, least in [
        ("pairs", true_pairs, {(row["Item"], row["Line"]) for row in rows if row["Match"]}, 0.97),
        ("missing", dropped, {row["Item"] for row in rows if row["Finding"] == "Missing"}, 0.85),
        ("steep", steep, {row["Line"] for row in rows if "Inconsistent" in row["Finding"]}, 0.85),
    ]:
        right = len(truth & found)
        print(f"{name}: {len(truth)} true, {len(found)} listed, {right} right")
        assert right >= least * max(len(truth), len(found)), name


items = [make_item(number) for number in range(1, COUNT + 1)]
lines = make_lines(items)
write_files(items, lines)
start = time.time()
subprocess.run([os.environ["PROGRAM"], "claim.csv", "valuation.txt", "-o", "sheet.csv"], check=True)
print(f"{len(items)} items and {len(lines)} lines took {time.time() - start:.2f} s")
with open("sheet.csv", encoding="utf-8-sig") as file:
    *rows, total = csv.DictReader(file)
check_rules(items, lines, rows, total)
check_findings(items, lines, rows)
