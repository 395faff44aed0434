#!/usr/bin/env python3
"""Logs a broken fridge for a day, at a reading a second, with the built program. It mustn't get
much slower once the excursion has filled the budget."""
import datetime
import os
import resource
import subprocess

PROGRAM = os.environ["PROGRAM"]
START, COUNT = datetime.datetime(2025, 1, 1), 24 * 3600
LINES = "".join(f"{START + datetime.timedelta(seconds=s):%FT%TZ} 9\n" for s in range(COUNT))


def seconds_to_log(budget, exit_code):
    """Counts the processor's time, which hardly depends on the disk or on other work."""
    subprocess.run([PROGRAM, *f"setup {budget} --low 2 --high 8 --budget {budget}".split()], check=True)
    before = resource.getrusage(resource.RUSAGE_CHILDREN).ru_utime
    result = subprocess.run([PROGRAM, "log", budget], input=LINES, text=True, capture_output=True)
    assert result.returncode == exit_code, result.stderr
    assert result.stdout == f"{COUNT} saved, 0 already recorded, 0 refused\n"
    return resource.getrusage(resource.RUSAGE_CHILDREN).ru_utime - before


roomy, full = seconds_to_log("64M", 0), seconds_to_log("48K", 1)
assert full < 5 + 50 * roomy, f"{roomy:.2f} s with room, and {full:.2f} s without"
