"""A plain version of the whole command, for files that are too large for src/model.tests.

It's written from SPEC.md and NOTES.md, and has no cutoff or scouting. A file is given as its
columns by name, in which a missing cell is "". Each result is "pass", "fail" or "".
"""
import collections
import functools
import itertools
import math

from reports import read_findings, read_summary


class Parts:
    """A set of parts is a number with a bit for each, and a combination is (name, value) pairs."""

    def __init__(self, columns):
        results = columns["result"]
        self.without_result = results.count("")
        self.columns = {
            name: list(itertools.compress(cells, results)) for name, cells in columns.items()
        }
        self.size = len(self.columns["result"])
        self.names = [name for name in columns if name != "result"]
        self.everything = (1 << self.size) - 1
        self.failed = self.having("result", "fail")
        self.total = self.count(self.everything)

    def count(self, selected):
        return (selected & self.failed).bit_count(), selected.bit_count()

    @functools.cache
    def rows_by_value(self, name):
        rows = collections.defaultdict(list)
        for row, value in enumerate(self.columns[name]):
            rows[value].append(row)
        return rows

    @functools.cache
    def having(self, name, value):
        bits = bytearray(self.size // 8 + 1)
        for row in self.rows_by_value(name)[value]:
            bits[row // 8] |= 1 << row % 8
        return int.from_bytes(bits, "little")

    def select(self, combination):
        selected = self.everything
        for name, value in combination:
            selected &= self.having(name, value)
        return selected

    def groups(self, names, min_failures):
        """Returns the values, failures and parts of each group here that has enough failures."""
        cells = [self.columns[name] for name in names]
        failed_rows = self.rows_by_value("result")["fail"]
        failures = collections.Counter(zip(*([own[row] for row in failed_rows] for own in cells)))
        wanted = {key for key, failed in failures.items() if failed >= min_failures and all(key)}
        parts = collections.Counter(filter(wanted.__contains__, zip(*cells)) if wanted else [])
        return [(values, failures[values], parts[values]) for values in wanted]

    def strength(self, failed, parts):
        others = log_likelihood(self.total[0] - failed, self.total[1] - parts)
        return 2 * (log_likelihood(failed, parts) + others - log_likelihood(*self.total))

    def has_simpler_twin(self, combination, names):
        selected = self.select(combination)
        part = selected.bit_length() - 1  # A twin's values can only be those of any one part.
        own = [(name, self.columns[name][part]) for name in names if self.columns[name][part]]
        return any(
            self.select(rival) == selected
            for size in range(len(combination))
            for rival in itertools.combinations(own, size)
        )

    def findings(self, min_parts, min_failures, max_size):
        """Yields every combination that may be reported, from the strongest on."""
        names = [name for name in self.names if self.groups([name], min_failures)]
        ranked = []
        for size in range(1, max_size + 1):
            for chosen in itertools.combinations(range(len(names)), size):
                for values, failed, parts in self.groups([names[i] for i in chosen], min_failures):
                    if parts >= min_parts and failed * self.total[1] > self.total[0] * parts:
                        ranked.append((-self.strength(failed, parts), size, [*zip(chosen, values)]))

        for _, _, pairs in sorted(ranked):
            combination = [(names[i], value) for i, value in pairs]
            if not self.has_simpler_twin(combination, names):
                yield combination

    def table(self, combination):
        selected = self.select(combination)
        rows = [("these parts", selected)]
        for name, value in combination:
            rest = self.select(pair for pair in combination if pair[0] != name)
            differing = rest & ~self.having(name, value) & ~self.having(name, "")
            rows.append((f"with another {name}", differing))
        rows.append(("all other parts", self.everything & ~selected))
        return [(label, *self.count(parts)) for label, parts in rows]

    def report(self, top, min_parts=30, min_failures=5, max_size=4):
        """Returns the counts in the summary, and then each finding's title and counts."""
        summary = [("", self.total[1], self.total[0]), ("Left out", self.without_result)]
        summary += [(f"Missing {name}", self.columns[name].count("")) for name in self.names]
        sections = [[line for line in summary if line[1]]]
        for found in itertools.islice(self.findings(min_parts, min_failures, max_size), top):
            sections.append([" + ".join(map("=".join, found)), *self.table(found)])
        return sections


def log_likelihood(failed, parts):
    return sum(count * math.log(count / parts) for count in (failed, parts - failed) if count)


def expect_report(report, expected):
    sections = [read_summary(report), *([one.title, *one.rows] for one in read_findings(report))]
    for place, (actual, wanted) in enumerate(itertools.zip_longest(sections, expected)):
        assert actual == wanted, f"place {place}: got {actual}, but expected {wanted}"
