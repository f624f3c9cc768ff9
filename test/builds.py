#!/usr/bin/env python3
"""Compares $PROGRAM, and a build of $TREE without AVX-512, with the plain search on awkward files.

Tests in Stet run vector code a lane at a time, so only a script tries each set of instructions.
"""
import os
import platform
import random
import subprocess

import deleting
import plain
from program import PROGRAM, search

MISSING = ["", " ", "NA", "n/a", "NULL", "Unknown", "?", "-", '""', '"nan"', "\u00a0"]
MISSING += ["#N/A", "#ref!", "#VALUE!", "#Name?", "#DIV/0!", "#NUM!", '"#NULL!"']

CHOICES = {
    "plant": ["machine=M2 + shift=late", "lot=L7", "serial=again", "site=east"],
    "noise": ["a=1", "b=3 + f=399"],
    "lucky": ["machine=M1"],
}


def plant(rng):
    """Has twins, values that come in stretches, and lots that crowd only the later chunks."""
    below = rng.randrange
    for part in range(120_000):
        machine, shift, tool = below(9), part // 700 % 3, below(30)
        is_common = part < 50_000 or below(60) == 0
        cells = {
            "serial": "again" if part % 3001 == 0 else f"SN{part:09}",
            "lot": f"L{below(40)}" if is_common else f"U{part}",
            "machine": f"M{machine}",
            "shift": ("early", "late", "night")[shift],
            "crew": f"C{(machine * 3 + shift) % 23}",  # Most crews are one machine in one shift.
            "tool": f"\u00f6l n{'x' * tool}",  # These are of every size from 5 to 34 bytes.
            "site": "east",
        }
        if part % 4000 > 3900:
            cells[rng.choice(["serial", "lot", "tool"])] = ""

        risk = 0.2 if (machine, shift) == (2, 1) or cells["lot"] == "L7" else 0.03
        yield cells, 0.9 if cells["serial"] == "again" else risk


def noise(rng):
    """Has no cause and many failures, so a great many combinations are close to the cutoff."""
    value_counts = {"a": 2, "b": 5, "c": 12, "d": 20, "e": 45, "f": 400}
    for _ in range(90_000):
        cells = {name: str(rng.randrange(count)) for name, count in value_counts.items()}
        yield {name: "" if rng.random() < 0.02 else cell for name, cell in cells.items()}, 0.4


def lucky(rng):
    """Has a faint cause that isn't chance, behind many stronger lots that could be."""
    for part in range(80_000):
        lot, place = divmod(part, 40)
        is_bad_lot = lot % 50 == 0
        cells = {"machine": f"M{part % 2}", "lot": f"L{lot}", "tool": f"T{rng.randrange(9)}"}
        yield cells, float(place < 14) if is_bad_lot else 0.1 + 0.011 * (part % 2)


def spell(rng, cell):
    if not cell:
        return rng.choice(MISSING)
    return rng.choice(['"{}"', " {}", "{}\u00a0"]).format(cell) if rng.random() < 0.01 else cell


def write_file(make_rows, separator, ending):
    """Writes parts.csv, and returns its columns."""
    rng = random.Random(1)
    rows = []
    for cells, risk in make_rows(rng):
        result = "fail" if rng.random() < risk else "pass"
        rows.append({"result": "" if rng.random() < 0.01 else result, **cells})

    with open("parts.csv", "w", encoding="utf-8", newline=ending) as file:
        print(*rows[0], sep=separator, file=file)
        for row in rows:
            print(separator.join(spell(rng, cell) for cell in row.values()), file=file)
    return {name: [row[name] for row in rows] for name in rows[0]}


programs = [PROGRAM]
if platform.machine() == "x86_64":
    programs.append(os.path.abspath("without-avx512"))
    build = ["stet", "build", "--no-avx512", "-o", programs[1]]
    subprocess.run(build, cwd=os.environ["TREE"], check=True)

for make_rows, separator, ending in (plant, ",", "\n"), (noise, ";", "\r\n"), (lucky, "|", "\n"):
    columns = write_file(make_rows, separator, ending)
    parts = plain.Parts(columns)
    file = deleting.PartsFile(columns)
    for min_parts, min_failures, max_size in (30, 5, 4), (2, 2, 3):
        expected = parts.report(500, min_parts, min_failures, max_size)
        assert len(expected) == 501, "there should be enough findings to need a cutoff"
        limits = f"--min-parts {min_parts} --min-failures {min_failures} --max-size {max_size}"
        for program in programs:
            for top in 1, 10, 500:
                report = search(f"{limits} --top {top}", program=program)
                plain.expect_report(report, expected[: top + 1])

            report = search(f"{limits} --causes", program=program)
            found = deleting.expect_causes(report, file, limits, program)
            expected_causes = ["machine=M1"] if make_rows is lucky else []
            assert len(found) >= 3 if make_rows is plant else found == expected_causes, report

            for choice in CHOICES[make_rows.__name__]:
                name = choice.split("=")[0]
                for options in f"{limits} --top 500", f"{limits} --causes --ignore {name}":
                    deleting.expect_only(choice, file, options, program)
