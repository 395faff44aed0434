#!/usr/bin/env python3
"""Logs days that arrive mixed together, with the built program. That mustn't take much longer than
when they're sorted, or write much more."""
import datetime
import os
import pathlib
import random
import resource
import shutil
import subprocess

PROGRAM = os.environ["PROGRAM"]
START, DAY = datetime.datetime(2026, 3, 1), 24 * 3600


def run(command, **options):
    return subprocess.run([PROGRAM, *command.split()], text=True, capture_output=True, timeout=60, **options)


def used():
    """The processor's seconds and the bytes written so far, counting the children that have ended."""
    counts = dict(line.split(": ") for line in pathlib.Path("/proc/self/io").read_text().splitlines())
    return resource.getrusage(resource.RUSAGE_CHILDREN).ru_utime, int(counts["wchar"])


def log(seconds, options):
    """Returns what it cost, and the report. It's warm for an hour each day."""
    shutil.rmtree("van", ignore_errors=True)
    assert run(f"setup van --low 2 --high 8 {options}").returncode == 0
    lines = (f"{START + datetime.timedelta(seconds=s):%FT%TZ} {9 if s % DAY // 3600 == 1 else 5}\n" for s in seconds)
    pathlib.Path("in").write_text("".join(lines))
    before = used()
    with open("in") as source:
        result = run("log van", stdin=source)
    after = used()
    assert result.stdout == f"{len(seconds)} saved, 0 already recorded, 0 refused\n", result
    return after[0] - before[0], after[1] - before[1], run("report van --to 2026-04-01").stdout


def check(seconds, options):
    sorted_time, sorted_bytes, sorted_report = log(sorted(seconds), options)
    time, written, report = log(seconds, options)
    assert report == sorted_report
    assert time < 2 + 5 * sorted_time, f"{sorted_time:.2f} s sorted, and {time:.2f} s mixed"
    assert written < 2 * sorted_bytes, f"{sorted_bytes} bytes sorted, and {written} mixed"


def alternating(count):
    return [s for second in range(count) for s in (second, DAY + second)]


month = list(range(0, 30 * DAY, 60))
random.Random(1).shuffle(month)
check(alternating(5400), "--budget 16M")
check(month, "--budget 16M")
check(month, "--budget 16M --warm-alarm 30m --cold-alarm 0s")
check(alternating(DAY), "--budget 16M --warm-alarm 30m")
check(range(DAY)[::-1], "--budget 16M --cold-alarm 30m")
