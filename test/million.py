#!/usr/bin/env python3
"""Searches a million parts with the built program, $PROGRAM, and checks its whole report."""
import collections
import functools
import random

import plain
import program
from deleting import rows_matching
from reports import read_findings, read_title

PARTS = 1_000_000
VALUE_COUNTS = {"machine": 12, "shift": 3, "lot": 2000, "supplier": 6, "tool": 8, "operator": 60}
COMMON_CAUSE = "machine=3 + shift=2 + supplier=5 + tool=0"
RARE_CAUSE = "lot=1234"  # A lot is small enough to get a sparse column.
MAX_SECONDS = 30  # It takes under one, on an idle machine.

search = functools.partial(program.search, seconds=MAX_SECONDS)


def make_columns():
    rng = random.Random(1)
    columns = {"serial": [f"P{part}" for part in range(PARTS)]}
    for name, count in VALUE_COUNTS.items():
        values = [str(value) for value in range(count)]
        columns[name] = rng.choices(values + [""], [99 / count] * count + [1], k=PARTS)

    columns["result"] = rng.choices(["pass", "fail", ""], [97, 2, 1], k=PARTS)
    for cause in COMMON_CAUSE, RARE_CAUSE:
        for part in rows_matching(columns, cause):
            if rng.random() < 0.6:
                columns["result"][part] = "fail"
    return columns


def direct_counts(columns, finding):
    """Returns the failures and the parts for each row of a finding's table."""
    table = collections.defaultdict(lambda: [0, 0])
    kinds = collections.Counter(zip(columns["result"], *(columns[name] for name in finding)))
    for (result, *values), count in kinds.items():
        if not result:
            continue
        unmatched = [(name, value) for name, value in zip(finding, values) if value != finding[name]]
        labels = ["all other parts" if unmatched else "these parts"]
        if len(unmatched) == 1:
            labels += [f"with another {name}" for name, value in unmatched if value]
        for label in labels:
            table[label][0] += count if result == "fail" else 0
            table[label][1] += count
    return table


def expect_direct_counts(columns, finding):
    table = {row.label: [row.failed, row.parts] for row in finding.rows if row.parts}
    assert table == direct_counts(columns, read_title(finding.title)), finding.lines


def check_every_way_of_running_agrees(report):
    assert search(STET_CORES="1") == report, "one core gives a different report"
    assert search(way=program.REDIRECTED) == report, "a redirected file gives a different report"
    assert search(way=program.PIPED) == report, "a pipe gives a different report"


def check_the_causes_lead_and_the_counts_are_right(columns, report):
    findings = read_findings(report)
    assert len(findings) == 10, report
    assert {finding.title for finding in findings[:2]} == {COMMON_CAUSE, RARE_CAUSE}, report
    for finding in findings:
        expect_direct_counts(columns, finding)
        label, failed, parts = finding.rows[0]
        assert label == "these parts" and failed >= 5 and parts >= 30, finding.lines


def check_a_long_list_matches_the_plain_search(columns, report):
    """A long list has a low cutoff, so there are enough combinations to narrow the blocks for."""
    long_report = search("--top 1000")
    assert long_report.startswith(report), "a long list starts differently"
    for finding in read_findings(long_report)[99::300]:
        expect_direct_counts(columns, finding)

    plain.expect_report(long_report, plain.Parts(columns).report(top=1000))


def write_with_blank_rows(first_run):
    """Copies parts.csv to padded.csv, and returns how many blank rows it added.

    They come alone, and in runs that fill whole chunks. A run at the top gets the file read whole.
    """
    runs = {line: 1 for line in range(1, PARTS, 997)} | {0: first_run, 5000: 600_000, PARTS: 9000}
    with open("parts.csv") as source, open("padded.csv", "w", newline="") as padded:
        for i, line in enumerate(source):
            commas = line.count(",")
            blank_row = " ," * commas + '""\r\n' if i % 2 else "," * commas + "\n"
            padded.write(line + blank_row * runs.get(i, 0))
    return sum(runs.values())


def check_blank_rows_are_only_left_out():
    for words, first_run in ('--pass pass --pass ""', 0), ('--fail fail --fail ""', 50_000):
        left_out = f"Left out: {write_with_blank_rows(first_run):,} parts with no result"
        for options, lines_above in (words, 1), (f"{words} --only machine=3", 2):
            expected = search(options).split("\n")
            expected.insert(lines_above, left_out)
            assert search(options, "padded.csv") == "\n".join(expected), options


def main():
    columns = make_columns()
    with open("parts.csv", "w") as file:
        file.write(",".join(columns) + "\n")
        file.writelines(",".join(row) + "\n" for row in zip(*columns.values()))

    report = search()
    check_every_way_of_running_agrees(report)
    check_the_causes_lead_and_the_counts_are_right(columns, report)
    check_a_long_list_matches_the_plain_search(columns, report)
    check_blank_rows_are_only_left_out()


main()
