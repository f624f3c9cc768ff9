#!/usr/bin/env python3
"""Searches a million parts with the built program, $PROGRAM, and checks its whole report."""
import collections
import functools
import random

import plain
import program
from deleting import rows_matching
from reports import read_findings, read_title

PARTS = 1_000_000
VALUE_COUNTS = {"machine": 12, "shift": 3, "lot": 2000, "supplier": 6, "tool": 8, "operator": 60}
COMMON_CAUSE = "machine=3 + shift=2 + supplier=5 + tool=0"
RARE_CAUSE = "lot=1234"  # A lot is small enough to get a sparse column.
MAX_SECONDS = 30  # It takes under one, on an idle machine.

search = functools.partial(program.search, seconds=MAX_SECONDS)


def make_columns():
    rng = random.Random(1)
    columns = {"serial": [f"P{part}" for part in range(PARTS)]}
    for name, count in VALUE_COUNTS.items():
        values = [str(value) for value in range(count)]
        columns[name] = rng.choices(values + [""], [99 / count] * count + [1], k=PARTS)

    columns["result"] = rng.choices(["pass", "fail", ""], [97, 2, 1], k=PARTS)
    for cause in COMMON_CAUSE, RARE_CAUSE:
        for part in rows_matching(columns, cause):
            if rng.random() < 0.6:
                columns["result"][part] = "fail"
    return columns


def direct_counts(columns, finding):
    """Returns the failures and the parts for each row of a finding's table."""
    table = collections.defaultdict(lambda: [0, 0])
    kinds = collections.Counter(zip(columns["result"], *(columns[name] for name in finding)))
    for (result, *values), count in kinds.items():
        if not result:
            continue
        unmatched = [(name, value) for name, value in zip(finding, values) if value != finding[name]]
        labels = ["all other parts" if unmatched else "these parts"]
        if len(unmatched) == 1:
            labels += [f"with another {name}" for name, value in unmatched if value]
        for label in labels:
            table[label][0] += count if result == "fail" else 0
            table[label][1] += count
    return table


def expect_direct_counts(columns, finding):
    table = {row.label: [row.failed, row.parts] for row in finding.rows if row.parts}
    assert table == direct_counts(columns, read_title(finding.title)), finding.lines


columns = make_columns()
with open("parts.csv", "w") as file:
    file.write(",".join(columns) + "\n")
    file.writelines(",".join(row) + "\n" for row in zip(*columns.values()))

report = search()
assert search(STET_CORES="1") == report, "one core gives a different report"
assert search(way=program.REDIRECTED) == report, "a redirected file gives a different report"
assert search(way=program.PIPED) == report, "a pipe gives a different report"

# A long list has a low cutoff, so there are enough combinations to narrow the blocks for.
long_report = search("--top 1000")
assert long_report.startswith(report), "a long list starts differently"
for finding in read_findings(long_report)[99::300]:
    expect_direct_counts(columns, finding)

plain.expect_report(long_report, plain.Parts(columns).report(top=1000))

findings = read_findings(report)
assert len(findings) == 10, report
assert {finding.title for finding in findings[:2]} == {COMMON_CAUSE, RARE_CAUSE}, report
for finding in findings:
    expect_direct_counts(columns, finding)
    label, failed, parts = finding.rows[0]
    assert label == "these parts" and failed >= 5 and parts >= 30, finding.lines

# Blank rows come alone, and in runs that fill whole chunks. A run at the top gets the file read whole.
with open("parts.csv") as file:
    lines = file.readlines()
blank_rows = ["," * (len(columns) - 1) + "\n", " ," * (len(columns) - 1) + '""\r\n']
for options, first_run in ('--pass pass --pass ""', 0), ('--fail fail --fail ""', 50_000):
    runs = {line: 1 for line in range(1, PARTS, 997)} | {0: first_run, 5000: 600_000, PARTS: 9000}
    with open("padded.csv", "w", newline="") as file:
        for i, line in enumerate(lines):
            file.write(line + blank_rows[i % 2] * runs.get(i, 0))

    total, rest = search(options).split("\n", 1)
    expected = f"{total}\nLeft out: {sum(runs.values()):,} parts with no result\n{rest}"
    assert search(options, "padded.csv") == expected, f"blank rows change the report: {options}"

    options += " --only machine=3"
    total, only, rest = search(options).split("\n", 2)
    expected = f"{total}\n{only}\nLeft out: {sum(runs.values()):,} parts with no result\n{rest}"
    assert search(options, "padded.csv") == expected, f"blank rows change the report: {options}"
