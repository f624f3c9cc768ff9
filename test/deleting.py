"""Checks --causes and --only against deleting rows by hand, and running the program again."""
import fractions
import itertools
import math
import re

from program import PIPED, PROGRAM, search


def counts_in(line):
    failed, parts = re.search(r"(\d+) +(\d+) +(?:\S+%|-)", line.replace(",", "")).groups()
    return int(failed), int(parts)


def expect_causes(report, options, header, lines, columns, program=PROGRAM):
    """Returns the causes' titles. `columns` has each line's cells, with "" for a missing one."""
    summary, *causes, last = [section.splitlines() for section in report.split("\n\n")]
    assert len(last) == len(causes) + 4, last

    def count(rows):
        results = [columns["result"][row] for row in rows]
        return results.count("fail"), len(results) - results.count("")

    def findings_left():
        """Returns the summary, the first finding, and the first that has no warning, if any."""
        with open("left.csv", "wb") as file:
            file.write(header + b"".join(itertools.compress(lines, is_left)))
        for places in "1", "2000":
            text = search(f"{options} --top {places}", "left.csv", program=program)
            top, *findings = [section.splitlines() for section in text.split("\n\n")]
            unwarned = [one for one in findings if not one[-1].endswith("this could be chance.")]
            if unwarned:
                return top, findings[0], unwarned[0]
        return top, findings[0], None

    is_left = [True] * len(lines)
    titles, table = [], []
    for number, (title, *cause) in enumerate(causes, 1):
        titles.append(title.removeprefix(f"{number}. "))
        rows = range(len(lines))
        for name, value in (pair.split("=") for pair in titles[-1].split(" + ")):
            cells = columns[name]
            rows = [row for row in rows if cells[row] == value]

        top, _, finding = findings_left()
        finding[0] = finding[0].split(". ", 1)[1]
        cause = [line for line in cause if not line.startswith("   Same parts: ")]
        if number == 1:
            assert summary == top, summary
        else:
            assert cause.pop(0) == f"   among the {top[0].split()[0]} parts that earlier causes leave"
            assert counts_in(cause.pop()) == count(row for row in rows if not is_left[row]), title
        assert [line.split() for line in [titles[-1], *cause]] == [*map(str.split, finding)]

        table.append(count(row for row in rows if is_left[row]))
        for row in rows:
            is_left[row] = False

    unexplained = count(itertools.compress(range(len(lines)), is_left))
    assert [counts_in(line) for line in last[2:-1]] == [*table, unexplained], last
    for line, (failed, parts) in zip(last[2:], table):
        excess = failed - parts * fractions.Fraction(*unexplained)
        assert line.endswith(f" {math.floor(excess + fractions.Fraction(1, 2)):,}"), line

    if last[-1] != f"Stopped at --top {len(causes)}.":
        _, finding, unwarned = findings_left()
        if finding[0].startswith("No combination"):
            assert last[-1] == "Stopped, as no finding is left.", last
        else:
            assert unwarned is None, unwarned
            assert last[-1] == f"Stopped at {finding[0][3:]}, which could be chance.", last
    return titles


def expect_only(options, choice, header, lines, columns, program=PROGRAM):
    """`choice` is written as a title is, and parts.csv has the lines. Returns the report."""
    pairs = choice.split(" + ")
    rows = range(len(lines))
    for name, value in (pair.split("=") for pair in pairs):
        cells = columns[name]
        rows = [row for row in rows if cells[row] == value]
    with open("chosen.csv", "wb") as file:
        file.write(header + b"".join(lines[row] for row in rows))

    total, rest = search(options, "chosen.csv", program=program).split("\n", 1)
    expected = f"{total}\nOnly {choice}: {len(lines) - len(rows):,} other parts skipped\n{rest}"
    options += "".join(f" --only {pair}" for pair in reversed(pairs))
    assert search(options, program=program) == expected, options
    assert search(options, way=PIPED, program=program) == expected, options
    return expected
