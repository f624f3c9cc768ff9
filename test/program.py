"""Runs the built program, $PROGRAM, on a file in the working folder."""
import os
import shlex
import subprocess
import time

PROGRAM = os.environ["PROGRAM"]

# The ways to give it the file, as shell commands.
NAMED = "exec {command} {file}"
REDIRECTED = "exec {command} < {file}"
PIPED = "cat {file} | {command}"


def run(options="", file="parts.csv", way=NAMED, seconds=60, program=PROGRAM, **environment):
    """Returns the report and the warnings. It fails unless the program succeeds in time."""
    line = way.format(command=f"{shlex.quote(program)} {options}", file=file)
    start = time.monotonic()
    result = subprocess.run(
        line, shell=True, capture_output=True, encoding="utf-8", timeout=seconds,
        env={**os.environ, **environment},
    )
    print(f"{time.monotonic() - start:.2f} s: {line}")
    assert result.returncode == 0, (line, result.returncode, result.stderr)
    return result.stdout, result.stderr


def search(*arguments, **settings):
    """Takes what `run` does, and returns a report that came with no warning."""
    report, warnings = run(*arguments, **settings)
    assert not warnings, warnings
    return report
