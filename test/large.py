#!/usr/bin/env python3
"""Runs the built program, with its real vector code, on far more trays than a laboratory reads.

The expected answers come from pipetting each well here. An argument sets the number of 1536-well
trays.
"""
import csv
import os
import random
import subprocess
import sys
import time
from collections import defaultdict

LARGE_TRAYS = int(sys.argv[1]) if len(sys.argv) > 1 else 100
ROWS = [chr(65 + i) for i in range(26)] + ["A" + chr(65 + i) for i in range(6)]
QUADRANTS = {"A1": (0, 0), "A2": (0, 1), "B1": (1, 0), "B2": (1, 1)}
rng = random.Random(1)
plan, batch, expected, layouts = [], [], {}, {}


def name_of(row, column):
    return f"{ROWS[row]}{column + 1}"


def any_reading():
    value = rng.uniform(-0.1, 4)
    return ">3.900" if value > 3.9 else "<-0.050" if value < -0.05 else f"{value:.3f}"


def fill(name):
    """Returns a 96-well tray, as (tray, well, sample, reading) for each row and column."""
    first = len(plan) * 100
    plan.extend([f"tray {name} 96", f"control {name} A1 3.5 4.5", f"control {name} H12 0 0.2"])
    plan.append(f"samples {name} A2:H11 {first}:{first + 79}")
    wells = {(0, 0): ("control", "3.800"), (7, 11): ("control", "0.050")}
    for i in range(80):
        wells[i // 10, i % 10 + 1] = (str(first + i), any_reading())
    return {at: (name, name_of(*at), *held) for at, held in wells.items()}


def build(name, scale):
    if scale == 1:
        return fill(name)
    plan.append(f"tray {name} {96 * scale * scale}")
    wells = {}
    for label, (down, across) in rng.sample(sorted(QUADRANTS.items()), 4):
        part = build(f"{name}.{label}", scale // 2)
        plan.append(f"transfer {name}.{label} into {name} at {label}")
        wells.update({(r * 2 + down, c * 2 + across): held for (r, c), held in part.items()})
    return wells


def scan(name, scale, is_backward):
    wells = layouts[name] = build(name, scale)
    grid = [[wells.get((r, c), ["0.9"])[-1] for c in range(12 * scale)] for r in range(8 * scale)]
    if is_backward:
        grid = [row[::-1] for row in grid[::-1]]
    batch.append(",".join([name] + [str(c + 1) for c in range(12 * scale)]))
    batch.extend(",".join([ROWS[r]] + row) for r, row in enumerate(grid))
    for at, (tray, well, sample, value) in wells.items():
        result = ["", "withheld"] if is_backward else [value, "released"]
        expected[name, name_of(*at)] = [tray, well, sample] + result


def run(code, *arguments):
    start = time.monotonic()
    done = subprocess.run([os.environ["PROGRAM"], *arguments], capture_output=True)
    print(f"{' '.join(arguments)}: {time.monotonic() - start:.2f} s")
    assert done.returncode == code, done.stderr
    return done.stdout.decode().splitlines()


for n in range(LARGE_TRAYS):
    for scale in (1, 2, 4):
        scan(f"T{scale}-{n}", scale, is_backward=n % 10 == 9)
for path, lines in (("plan", plan), ("batch", batch)):
    with open(path, "w") as file:
        file.write("\n".join(lines) + "\n")

rows = list(csv.reader(run(1, "report", "plan", "batch", "--csv")))[1:]
assert len(rows) == len(expected)
assert {(row[1], row[2]): row[3:8] for row in rows} == expected
assert all(row[8].startswith(f"{row[1]} seems") for row in rows if row[7] == "withheld")

shown = run(1, "report", "plan", "batch")
assert sum("WITHHELD" in line for line in shown) == LARGE_TRAYS // 10 * 21
assert sum(line.endswith("released") for line in shown) == (LARGE_TRAYS - LARGE_TRAYS // 10) * 21

shown = run(0, "layout", "plan")
for at, line in enumerate(shown):
    wells = layouts.pop(line.partition(",")[0], None)
    for (r, c), (_, _, sample, _) in (wells or {}).items():
        assert shown[at + 2 + r].split()[c + 1] == sample.replace("control", "ctrl")
assert not layouts

# Now each sample is in many trays, so that a sort on several cores has to keep its wells in order.
sources = [line.split()[1] for line in plan if line.startswith("samples")]
firsts = {name: rng.randrange(len(sources) * 20) for name in sources}
with open("replicates", "w") as file:
    for line in plan:
        word, name = line.split()[:2]
        if word == "samples":
            line = f"samples {name} A2:H11 {firsts[name]}:{firsts[name] + 79}"
            line += f"\ncutoff {name} 2.95 above H12"
        file.write(line + "\n")

values = {(tray, well): value for tray, well, _, value, _ in expected.values()}
by_sample = defaultdict(list)
for name in sources:
    for i in range(80):
        well = name_of(i // 10, i % 10 + 1)
        value = values[name, well]
        is_reactive = value and float(value.lstrip("<>")) >= 3
        found = f"{value}{'>=' if is_reactive else '<'}3.000" if value else "withheld"
        by_sample[firsts[name] + i].append(f"{name}:{well} {found}")


def row_of(sample):
    wells = "; ".join(by_sample[sample])
    if wells.count(">=") >= 2:
        return f"{sample},reactive,{wells}"
    if "withheld" in wells:
        return f"{sample},incomplete,{wells}"
    return f"{sample},{'retest' if '>=' in wells and wells.count('<3') < 2 else 'nonreactive'},{wells}"


assert run(1, "results", "replicates", "batch")[1:] == [row_of(n) for n in sorted(by_sample)]
