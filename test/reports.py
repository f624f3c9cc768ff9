"""Reads the program's reports back."""
import collections
import re

Row = collections.namedtuple("Row", "label failed parts")


class Section:
    """Some lines between blank ones: the summary, a finding, a cause or the last table."""

    def __init__(self, text):
        self.lines = text.splitlines()
        numbered = re.match(r"(\d+)\. (.*)", text)
        self.number, self.title = (int(numbered[1]), numbered[2]) if numbered else (None, None)
        self.could_be_chance = self.lines[-1].endswith("this could be chance.")
        rows = re.findall(r"^ +(\S.*?) +([\d,]+) +([\d,]+) +(?:\S+%|-)", text, re.MULTILINE)
        self.rows = [Row(label, to_int(failed), to_int(parts)) for label, failed, parts in rows]


def to_int(text):
    return int(text.replace(",", ""))


def read_sections(report):
    return [Section(text) for text in report.split("\n\n")]


def read_findings(report):
    return [section for section in read_sections(report) if section.title]


def read_summary(report):
    """Returns all the parts and failures, and then the label and the count of each later line."""
    summary = report.split("\n\n")[0]
    parts, failed = re.match(r"([\d,]+) parts, ([\d,]+) failed", summary).groups()
    others = re.findall(r"^(.+): ([\d,]+) part", summary, re.MULTILINE)
    return [("", to_int(parts), to_int(failed)), *((label, to_int(n)) for label, n in others)]


def read_title(title):
    """Returns the value that it names in each column."""
    return dict(pair.split("=") for pair in title.split(" + "))
