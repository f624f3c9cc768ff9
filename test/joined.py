#!/usr/bin/env python3
"""Checks the warning about quotes that the built program, $PROGRAM, gives for large files.

Python's CSV reader says which lines each row has. The notes fall in any chunk, and across chunks.
"""
import csv
import random

from program import NAMED, PIPED, REDIRECTED, run

PARTS = 200_000
NOTES = ['"two\nlines"', '"\r\n\n"', '"' + "x,,M1,fail\n" * 40_000 + '"']
RUNS = [("", NAMED), ("--ignore note --only machine=M0 --causes", REDIRECTED), ("", PIPED)]
csv.field_size_limit(1 << 30)


def expected_warning():
    joined, last = [], 0
    with open("parts.csv", newline="") as file:
        reader = csv.reader(file)
        for _ in reader:
            if reader.line_num > last + 1:
                joined.append(range(last + 1, reader.line_num + 1))
            last = reader.line_num
    if not joined:
        return ""
    rows = f"{len(joined):,} row{'s' * (len(joined) > 1)}"
    return (
        f"badparts: warning: quotes join {sum(map(len, joined)):,} lines into {rows},"
        f" first at line {joined[0].start}\n"
    )


for seed in range(24):
    rng = random.Random(seed)

    # The serial numbers are crowded, and the one that's repeated gets its chunks read twice.
    rows = [
        ["again" if part % 999 == 0 else f"P{part}", '"a, b"' * (part % 2), f"M{part % 3}", result]
        for part, result in enumerate(rng.choices(["pass", "fail"], [9, 1], k=PARTS))
    ]
    for row in rng.sample(rows, [0, 1, 3, 1500][seed % 4]):
        row[rng.randrange(3)] = rng.choice(NOTES[: 2 if seed % 4 == 3 else 3])
    if seed % 5 == 4:
        rows[-1][1] = NOTES[0]

    header = ['"serial\nnumber"' if seed % 7 == 6 else "serial", "note", "machine", "result"]
    ending = rng.choice(["\n", "\r\n"])
    with open("parts.csv", "w", newline="") as file:
        for row in [header, *rows]:
            file.write(ending * (rng.random() < 0.01) + ",".join(row) + ending * (row is not rows[-1]))

    expected = expected_warning()
    for options, way in RUNS:
        _, warning = run(options, way=way)
        assert warning == expected, (seed, warning, expected)
