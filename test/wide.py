#!/usr/bin/env python3
"""Times and checks the built program, $PROGRAM, on files whose columns hardly narrow each other down."""
import csv
import random

import deleting
import plain
from program import search

# On an idle machine, each takes under a tenth of its limit.
SMALL_SECONDS = 4
DRAWN_SECONDS = 15
LARGE_SECONDS = 30

OPTIONS_REPORT = """\
240 parts, 27 failed (11.25%)

1. model=V7
   strength 61.5, 16.00 times the failure rate of all other parts
                       failed  parts    rate
   these parts             16     20  80.00%
   with another model      11    220   5.00%
   all other parts         11    220   5.00%

2. o7=y
   strength 61.5, 16.00 times the failure rate of all other parts
                    failed  parts    rate
   these parts          16     20  80.00%
   with another o7      11    220   5.00%
   all other parts      11    220   5.00%
"""

ALARMS_REPORT = """\
200 parts, 48 failed (24.00%)

1. lot=L0
   strength 158.5, 45.00 times the failure rate of all other parts
                     failed  parts    rate
   these parts           45     50  90.00%
   with another lot       3    150   2.00%
   all other parts        3    150   2.00%
"""


def write(names, rows):
    """Each row is its cells, which may be joined already, and whether the part failed."""
    with open("parts.csv", "w") as file:
        print(*names, "result", sep=",", file=file)
        file.writelines(f"{cells},{'fail' if has_failed else 'pass'}\n" for cells, has_failed in rows)


def numbered(name, count):
    return [f"{name}{i}" for i in range(count)]


def draw_options(rng, model_count, option_count):
    return [
        ",".join("ny"[rng.random() < 0.3] for _ in range(option_count)) for _ in range(model_count)
    ]


def draw_alarms(rng, count, rate):
    """Yields each part's alarms. It draws the gaps between those that go off, which is quicker."""
    at = int(rng.expovariate(rate))
    while True:
        cells = bytearray(b"n," * count)
        while at < count:
            cells[2 * at] = ord("y")
            at += 1 + int(rng.expovariate(rate))
        at -= count
        yield cells[:-1].decode()


def cars(rng, count, model_count=12, option_count=100):
    options = draw_options(rng, model_count, option_count)

    def row():
        model, machine, shift = rng.randrange(model_count), rng.randrange(8), rng.randrange(3)
        risk = 0.1 if model == 7 else 0.01
        return f"V{model},M{machine},S{shift},{options[model]}", rng.random() < risk

    write(["model", "machine", "shift", *numbered("o", option_count)], (row() for _ in range(count)))


def lots(rng, count, alarm_count, rate=0.001, lot_size=50, bad_risk=0.9):
    def row(part, alarms):
        risk = bad_risk if part // lot_size == 7 else 0.02
        return f"L{part // lot_size},M{rng.randrange(8)},{alarms}", rng.random() < risk

    rows = map(row, range(count), draw_alarms(rng, alarm_count, rate))
    write(["lot", "machine", *numbered("alarm", alarm_count)], rows)


def expect_first(title, seconds):
    for options in "", "--causes":
        report = search(options, seconds=seconds)
        assert report.split("\n\n")[1].startswith(f"1. {title}"), report


def check_an_option_that_only_the_bad_model_has_ties_with_it():
    options = draw_options(random.Random(1), 12, 100)
    rows = (
        (f"V{model},M{turn % 2},{options[model]}", turn < (16 if model == 7 else 1))
        for turn in range(20)
        for model in range(12)
    )
    write(["model", "machine", *numbered("o", 100)], rows)
    assert search("--min-parts 10 --top 2", seconds=SMALL_SECONDS) == OPTIONS_REPORT


def check_silent_alarms_are_not_added_to_a_bad_lot():
    def row(part):
        alarms = ",".join("ny"[alarm == part - 50] for alarm in range(150))
        return f"L{part // 50},{alarms}", part < 45 or (part >= 50 and part % 50 == 49)

    write(["lot", *numbered("a", 150)], map(row, range(200)))
    assert search("--top 1", seconds=SMALL_SECONDS) == ALARMS_REPORT


def check_a_bad_model_is_found_in_time():
    cars(random.Random(1), 1_000_000)
    expect_first("model=V7\n", LARGE_SECONDS)


def check_a_bad_lot_is_found_in_time():
    lots(random.Random(1), 2000, 150)
    expect_first("lot=L7", SMALL_SECONDS)

    lots(random.Random(1), 1_000_000, 100)
    expect_first("lot=L7", LARGE_SECONDS)


def check_no_drawn_file_is_slow():
    """That holds whether or not it has a cause, and whatever the options are."""
    for seed in range(8):
        rng = random.Random(seed)
        part_count = rng.choice([300, 3000, 30_000])
        if seed % 2 == 0:
            cars(rng, part_count, rng.randint(4, 16), rng.randint(60, 110))
        else:
            rate, lot_size = rng.choice([0.0003, 0.001, 0.003]), rng.choice([35, 200])
            lots(rng, part_count, rng.randint(100, 160), rate, lot_size, rng.choice([0.5, 0.9]))

        group = "lot" if seed % 2 else "model"
        for options in "--top 100", "--causes", f"--ignore {group}", "--only machine=M1 --min-parts 5":
            search(options, seconds=DRAWN_SECONDS)


def check_drawn_files_match_the_plain_search():
    """These have few enough columns for it."""
    for seed in range(4):
        rng = random.Random(seed)
        if seed % 2 == 0:
            cars(rng, 600, rng.randint(8, 12), 28)
        else:
            lots(rng, 400, 28, 0.01, 40, 0.6)

        with open("parts.csv") as file:
            columns = {name: cells for name, *cells in zip(*csv.reader(file))}
        expected = plain.Parts(columns).report(300, min_parts=5, min_failures=3)
        limits = "--min-parts 5 --min-failures 3"
        for top in 1, 10, 300:
            plain.expect_report(search(f"{limits} --top {top}"), expected[: top + 1])

        deleting.expect_causes(search(f"{limits} --causes"), deleting.PartsFile(columns), limits)


check_an_option_that_only_the_bad_model_has_ties_with_it()
check_silent_alarms_are_not_added_to_a_bad_lot()
check_a_bad_model_is_found_in_time()
check_a_bad_lot_is_found_in_time()
check_no_drawn_file_is_slow()
check_drawn_files_match_the_plain_search()
