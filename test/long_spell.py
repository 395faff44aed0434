#!/usr/bin/env python3
"""Logs a warm spell of five days, at a reading a second, with the built program. Alarms mustn't
make that much slower, even after a reading from the far future, or when the clock is set back."""
import datetime
import os
import resource
import subprocess

PROGRAM = os.environ["PROGRAM"]
START, DAY = datetime.datetime(2025, 1, 1), 24 * 3600
COUNT = 5 * DAY


def lines(seconds, value):
    return "".join(f"{START + datetime.timedelta(seconds=s):%FT%TZ} {value}\n" for s in seconds)


RUNS = [
    "2099-01-01T00:00:00Z 5\n" + lines(range(3 * DAY), 9),
    lines(range(3 * DAY, 4 * DAY), 9) + lines(range(2 * DAY, COUNT), 10),
]


def run(command, text=""):
    return subprocess.run([PROGRAM, *command.split()], input=text, text=True, capture_output=True)


def seconds_to_log(setting, exit_code):
    """Counts the processor's time, which hardly depends on the disk or on other work."""
    options = f"--low 2 --high 8 --budget 64M --warm-alarm {setting} --cold-alarm {setting}"
    assert run(f"setup {setting} {options}").returncode == 0
    before = resource.getrusage(resource.RUSAGE_CHILDREN).ru_utime
    for text in RUNS:
        result = run(f"log {setting}", text)
        assert result.returncode == exit_code, result.stderr
        assert result.stdout == f"{len(text.splitlines())} saved, 0 already recorded, 0 refused\n"
        alarms = result.stderr.count("ALARM: a warm spell that began at 2025-01-01T00:00:00Z")
        assert alarms == len(result.stderr.splitlines()) == (exit_code == 4), result.stderr
    return resource.getrusage(resource.RUSAGE_CHILDREN).ru_utime - before


off, on = seconds_to_log("off", 0), seconds_to_log("24h", 4)
assert on < 3 + 4 * off, f"{off:.2f} s without alarms, and {on:.2f} s with them"

result = run("alarms 24h --from 2025-01-03 --to 2025-01-03 --readings")
listed = result.stdout.splitlines()[5:]
assert result.returncode == 4
assert listed[0] == "  2025-01-01T00:00:00Z to 2025-01-05T23:59:59Z, 119h59m59s, up to 10"
expected = (lines(range(4 * DAY), 9) + lines(range(2 * DAY, COUNT), 10)).splitlines()
expected.sort(key=lambda line: (line[:20], int(line[21:])))
assert listed[1:] == ["    " + line for line in expected]
