"""Checks --causes and --only against deleting rows by hand, and running the program again."""
import fractions
import itertools
import math

from program import PIPED, PROGRAM, search
from reports import read_sections, read_title


def rows_matching(columns, title):
    rows = range(len(columns["result"]))
    for name, value in read_title(title).items():
        cells = columns[name]
        rows = [row for row in rows if cells[row] == value]
    return rows


class PartsFile:
    """What's in parts.csv. `columns` has each row's cells, with "" for a missing one."""

    def __init__(self, columns):
        self.columns = columns
        with open("parts.csv", "rb") as file:
            self.header, *self.lines = file

    def write_some(self, name, lines):
        with open(name, "wb") as file:
            file.write(self.header + b"".join(lines))

    def count(self, rows):
        """Returns the failures and the parts."""
        results = [self.columns["result"][row] for row in rows]
        return results.count("fail"), len(results) - results.count("")


def expect_causes(report, file, options="", program=PROGRAM):
    """Returns the causes' titles. `options` are those of the report, less --causes."""
    summary, *causes, last = read_sections(report)
    assert len(last.lines) == len(causes) + 4, last.lines
    is_left = [True] * len(file.lines)

    def findings_left():
        """Returns the summary, the first finding, and the first that has no warning, if any."""
        file.write_some("left.csv", itertools.compress(file.lines, is_left))
        for places in 1, 2000:
            text = search(f"{options} --top {places}", "left.csv", program=program)
            top, *findings = read_sections(text)
            unwarned = [one for one in findings if not one.could_be_chance]
            if unwarned:
                return top, findings[0], unwarned[0]
        return top, findings[0], None

    table = []
    for number, cause in enumerate(causes, 1):
        rows = rows_matching(file.columns, cause.title)
        top, _, finding = findings_left()
        assert (cause.number, cause.title) == (number, finding.title), (cause.lines, finding.lines)

        body = [line for line in cause.lines[1:] if not line.startswith("   Same parts: ")]
        if number == 1:
            assert summary.lines == top.lines, summary.lines
        else:
            among, *body, _ = body
            assert among == f"   among the {top.lines[0].split()[0]} parts that earlier causes leave"
            shared = file.count(row for row in rows if not is_left[row])
            assert cause.rows[-1] == ("shared with earlier causes", *shared), cause.lines
        assert [*map(str.split, body)] == [*map(str.split, finding.lines[1:])], cause.lines

        table.append(file.count(row for row in rows if is_left[row]))
        for row in rows:
            is_left[row] = False

    unexplained = file.count(itertools.compress(range(len(file.lines)), is_left))
    expect_last_table(last, table, unexplained)

    ending = last.lines[-1]
    if ending != f"Stopped at --top {len(causes)}.":
        _, finding, unwarned = findings_left()
        if finding.lines[0].startswith("No combination"):
            assert ending == "Stopped, as no finding is left.", ending
        else:
            assert unwarned is None, unwarned.lines
            assert ending == f"Stopped at {finding.title}, which could be chance.", ending
    return [cause.title for cause in causes]


def expect_last_table(last, causes, unexplained):
    assert [(row.failed, row.parts) for row in last.rows] == [*causes, unexplained], last.lines
    for line, (failed, parts) in zip(last.lines[2:], causes):
        excess = failed - parts * fractions.Fraction(*unexplained)
        assert line.endswith(f" {math.floor(excess + fractions.Fraction(1, 2)):,}"), line


def expect_only(choice, file, options, program=PROGRAM):
    """`choice` is written as a title is. Returns the report."""
    rows = rows_matching(file.columns, choice)
    file.write_some("chosen.csv", (file.lines[row] for row in rows))
    total, rest = search(options, "chosen.csv", program=program).split("\n", 1)
    skipped = len(file.lines) - len(rows)
    expected = f"{total}\nOnly {choice}: {skipped:,} other parts skipped\n{rest}"

    options += "".join(f" --only {pair}" for pair in reversed(choice.split(" + ")))
    assert search(options, program=program) == expected, options
    assert search(options, way=PIPED, program=program) == expected, options
    return expected
