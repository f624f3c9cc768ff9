#!/usr/bin/env python3
"""Times the built program, $PROGRAM, on a plant's export of a year's five million parts.

It writes year.csv in the working folder unless that's there already, which takes about a minute.
"""
import datetime
import os
import random
import subprocess
import time

PARTS = 5_000_000
RUNS = 5
HEADER = (
    "serial,day,shift,lot,supplier,paint,machine,line,operator,tool,fixture,inspector,cavity,"
    "model,gauge,oven,humidity,result\n"
)
MODEL_SHARES = {"sedan": 40, "suv": 25, "hatch": 15, "van": 10, "coupe": 7, "pickup": 3}
CAUSES = [
    "shift=night + supplier=S3 + machine=M07",
    "tool=T11 + model=hatch + humidity=high",
    "lot=L1234",
]


def rows():
    rng = random.Random(7)
    below = rng.randrange
    monday = datetime.date(2026, 1, 5)
    days = [str(monday + datetime.timedelta(day // 5 * 7 + day % 5)) for day in range(250)]
    suppliers = [below(8) for _ in range(2000)]
    models = [model for model, share in MODEL_SHARES.items() for _ in range(share)]
    for part in range(PARTS):
        day, shift = divmod(part * 750 // PARTS, 3)
        lot = min(1999, max(0, part * 2000 // PARTS + below(-2, 3)))
        machine, tool, model, humidity = below(24), below(40), models[below(100)], below(3)
        if (machine, shift, suppliers[lot]) == (7, 2, 3):
            risk = 0.25
        elif (tool, model, humidity) == (11, "hatch", 2):
            risk = 0.12
        else:
            risk = 0.09 if lot == 1234 else 0.0135

        cells = [
            days[day], ("early", "late", "night")[shift], f"L{lot:04}", f"S{suppliers[lot]}",
            f"P{part * 400 // PARTS:03}", f"M{machine:02}", f"L{machine // 6}",
            f"O{shift * 40 + below(40):03}", f"T{tool:02}", f"F{below(16):02}", f"I{below(12):02}",
            f"C{below(8)}", model, f"G{below(5)}", f"V{below(3)}", ("low", "mid", "high")[humidity],
        ]
        known = ",".join([cell if rng.random() >= 0.01 else "" for cell in cells])
        yield f"SN{part:08},{known},{'fail' if rng.random() < risk else 'pass'}\n"


def search(options):
    """Returns the seconds that a search takes, its peak memory in MB, and its report."""
    start = time.monotonic()
    command = [os.environ["PROGRAM"], "year.csv", *options]
    process = subprocess.Popen(command, stdout=subprocess.PIPE, text=True)
    report = process.stdout.read()
    _, status, usage = os.wait4(process.pid, 0)
    assert status == 0, status
    return time.monotonic() - start, usage.ru_maxrss / 1024, report


if not os.path.exists("year.csv"):
    with open("year.csv", "w") as file:
        file.write(HEADER)
        file.writelines(rows())

reports = []
for options in [], ["--top", "1000"], ["--causes"], ["--only", "machine=M07"]:
    seconds, megabytes, report = sorted(search(options) for _ in range(RUNS))[RUNS // 2]
    reports.append(report)
    print(f"{' '.join(options) or 'defaults'}: {seconds:.3f} s, {megabytes:.0f} MB")

_, long_list, causes, inside = reports
for number, cause in enumerate(CAUSES, 1):
    assert f". {cause}\n" in long_list, f"{cause} wasn't found"
    assert f"\n{number}. {cause}\n" in causes, f"{cause} isn't cause {number}"
assert "cause 4" not in causes, causes
assert "\n1. shift=night + supplier=S3\n" in inside, inside
