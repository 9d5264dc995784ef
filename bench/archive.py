#!/usr/bin/env python3
"""Writes a laboratory's archive to time the program on: FOLDER/plan.txt and 100 batches.

By default it has 224,000 96-well trays, in 40,000 384-well trays and 4,000 1536-well ones. About
one in fifty is withheld. With --odd, the same trays are written in ways that the usual archive
isn't: long names and numbers, tabs, comments, CR LF, lines out of order and uneven readings.
With --cutoffs, each 96-well tray has a cutoff too, and a stronger positive control that reaches it.
"""
import argparse
import os
import random

parser = argparse.ArgumentParser(description=__doc__)
parser.add_argument("folder")
parser.add_argument("--scans", type=int, default=44_000, help="how many trays are read")
parser.add_argument("--odd", action="store_true")
parser.add_argument("--cutoffs", action="store_true")
options = parser.parse_args()

FILES = 100
ROWS = [chr(65 + i) for i in range(26)] + ["A" + chr(65 + i) for i in range(6)]
WELLS = [f"{ROWS[i // 12]}{i % 12 + 1}" for i in range(96)]
READINGS = [f"{n / 1000:.3f}" for n in range(4000)]
if options.odd:
    READINGS = [f"{n / 1000:g}" for n in range(-500, 20_000)] + ["", "0.04320000112056732"] * 10
LOWEST = 10**12 if options.odd else 10**8
POSITIVE = 4.0 if options.cutoffs else 1.5
rng = random.Random(1)
plan, counts = [], {1: 0, 2: 0, 4: 0}


def fill(name):
    """Describes what's in a 96-well tray, and returns its rows of readings."""
    plan.append(f"control {name} A1 {POSITIVE:.3f} {POSITIVE + 1:.3f}")
    plan.append(f"control {name} H12 0.000 0.200")
    if options.cutoffs:
        plan.append(f"cutoff {name} {'3.800 above H12' if counts[1] % 3 else '3.900'}")
    if counts[1] % 4 == 0:
        for well in WELLS[1:95]:
            plan.append(f"sample {name} {well} {rng.randrange(LOWEST, LOWEST * 10)}")
    else:
        base = rng.randrange(LOWEST, LOWEST * 10 - 95)
        for first, last in ((1, 11), (12, 83), (84, 94)):
            plan.append(f"samples {name} {WELLS[first]}:{WELLS[last]} {base + first}:{base + last}")
    negative = "0.412" if rng.random() < 0.01 else f"0.{rng.randrange(200):03}"
    cells = [f"{rng.uniform(POSITIVE, POSITIVE + 1):.3f}", *rng.choices(READINGS, k=94), negative]
    return [cells[at:at + 12] for at in range(0, 96, 12)]


def build(scale):
    """Describes a tray and all that went into it, and returns its name and rows of readings."""
    counts[scale] += 1
    name = f"{'2026-reagent-lot.' if options.odd else ''}{' PQ R'[scale]}{counts[scale]}"
    plan.append(f"tray {name} {96 * scale * scale}")
    if scale == 1:
        rows = fill(name)
    else:
        rows = [[""] * 12 * scale for _ in range(8 * scale)]
        for quadrant, label in enumerate(["A1", "A2", "B1", "B2"]):
            part, part_rows = build(scale // 2)
            plan.append(f"transfer {part} into {name} at {label}")
            for r, row in enumerate(part_rows):
                rows[r * 2 + quadrant // 2][quadrant % 2::2] = row
    is_backward = rng.random() < 0.0045
    return name, [row[::-1] for row in rows[::-1]] if is_backward else rows


def write(name, lines):
    with open(f"{options.folder}/{name}", "w", newline="\r\n" if options.odd else "\n") as file:
        file.writelines(line + "\n" for line in lines)


os.makedirs(options.folder, exist_ok=True)
for number in range(FILES):
    batch = []
    for scan in range(options.scans * number // FILES, options.scans * (number + 1) // FILES):
        name, rows = build(4 if scan % 11 == 10 else 2)
        batch.append(",".join([name] + [str(c + 1) for c in range(len(rows[0]))]))
        batch.extend(",".join([ROWS[r]] + row) for r, row in enumerate(rows))
    write(f"batch{number:03}.csv", batch)

if options.odd:
    rng.shuffle(plan)
    plan.sort(key=lambda line: {"tray": 0, "cuto": 2, "tran": 3 + (".R" in line)}.get(line[:4], 1))
    plan = [line.replace(" ", "\t") + rng.choice(["", "  # vérifié"]) for line in plan]
write("plan.txt", plan)
