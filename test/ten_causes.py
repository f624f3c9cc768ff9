#!/usr/bin/env python3
"""Has the built program, $PROGRAM, tell ten causes apart in five million parts, and look inside."""
import random

import deleting
from program import PIPED, search

PARTS = 5_000_000
VALUE_COUNTS = {"machine": 24, "shift": 3, "lot": 250, "supplier": 8, "tool": 40, "oven": 5}
MAX_SECONDS = 30  # It takes under one, on an idle machine.
CAUSES = [
    "machine=7 + shift=2 + supplier=3",
    "machine=7 + tool=11",
    "machine=1 + shift=0 + supplier=5 + oven=4",
    "machine=20 + lot=99",
    "shift=1 + lot=17",
    "lot=123",
    "lot=200 + supplier=0 + oven=1",
    "supplier=6 + tool=30",
    "shift=2 + tool=5 + oven=0",
    "machine=13 + oven=2",
]


def draw(rng, cells):
    """Picks a cell for each part, by a random byte. Bytes that are left over give a missing cell."""
    choices = cells * (255 // len(cells))
    return list(map((choices + [""] * (256 - len(choices))).__getitem__, rng.randbytes(PARTS)))


rng = random.Random(1)
columns = {name: draw(rng, [*map(str, range(count))]) for name, count in VALUE_COUNTS.items()}
columns["result"] = draw(rng, ["fail"] + ["pass"] * 50)
for cause in CAUSES:
    rows = deleting.rows_matching(columns, cause)
    for row in rng.sample(rows, len(rows) // 3):
        columns["result"][row] = "fail"

with open("parts.csv", "w") as output:
    output.write(",".join(columns) + "\n")
    output.write("\n".join(map(",".join, zip(*columns.values()))) + "\n")
file = deleting.PartsFile(columns)

report = search("--causes", seconds=MAX_SECONDS)
assert search("--causes", seconds=MAX_SECONDS, STET_CORES="1") == report, "one core differs"
assert search("--causes", seconds=MAX_SECONDS, way=PIPED) == report, "a pipe differs"

found = deleting.expect_causes(report, file)
assert sorted(found) == sorted(CAUSES) and report.endswith("Stopped at --top 10.\n"), report

inside = search("--causes --only machine=7", seconds=MAX_SECONDS)
assert inside == deleting.expect_only("machine=7", file, "--causes")
assert "\n1. shift=2 + supplier=3\n" in inside and "\n2. tool=11\n" in inside, inside
deleting.expect_only("shift=1 + oven=2", file, "--top 1000")
