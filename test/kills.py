#!/usr/bin/env python3
"""Logs a year of readings with the built program, killing it at random, on a budget that makes it
condense nearly every day. The files are then read here, by code that shares nothing with it."""
import datetime
import os
import pathlib
import random
import subprocess
import time
import zlib
from decimal import Decimal

PROGRAM = os.environ["PROGRAM"]
DAYS, BUDGET, MARGIN = 365, 1700 * 1024, 15
START = datetime.datetime(2025, 1, 1)
rng = random.Random(1)

# One reading a minute, by its minute. The van is off on some nights, and has some warm spells.
readings = {}
for day in range(DAYS):
    first = rng.choice([0, 360])
    spell = rng.randrange(1440) if rng.random() < 0.1 else -100
    for minute in range(first, 1440):
        warmth = 6 if spell <= minute < spell + 30 else 0
        readings[day * 1440 + minute] = Decimal(rng.randrange(300, 700)) / 100 + warmth

minutes = list(readings)
lines = [f"{START + datetime.timedelta(minutes=m):%FT%TZ} {readings[m]}\n" for m in minutes]


def minute_of(day, clock):
    return day * 1440 + int(clock[:2]) * 60 + int(clock[3:5])


def read_day(path):
    """Checks each line against what was sent. Returns the minutes that it counts, and the raw ones."""
    date = datetime.datetime.fromisoformat(path.stem)
    day, counted, raw = (date - START).days, [], []
    for line in path.read_text().splitlines(keepends=True):
        text, _, checksum = line.rstrip("\n").rpartition(" ")
        if checksum != f"{zlib.crc32(text.encode(), (date - datetime.datetime(1970, 1, 1)).days):08x}":
            assert not line.endswith("\n"), line  # Only the last line may be torn.
            continue
        fields = text.split()
        first = minute_of(day, fields[0])
        if len(fields) == 2:
            assert Decimal(fields[1]) == readings[first], line
            raw.append(first)
        else:
            covered = range(first, minute_of(day, fields[1]) + 1)
            values = [readings[m] for m in covered]
            expected = [min(values), max(values), sum(values), len(values)]
            assert [Decimal(field) for field in fields[2:]] == expected, line
            counted += covered
    return counted + raw, raw


def read_folder():
    """Checks that the folder has each of the first so many readings once, and returns how many."""
    days = [read_day(path) for path in sorted(pathlib.Path("van").glob("*.day"))]
    counted = sorted(m for all_of_day, _ in days for m in all_of_day)
    assert counted == minutes[: len(counted)]
    return len(counted), {m for _, raw in days for m in raw}


def start_logger(first, output=subprocess.DEVNULL):
    pathlib.Path("in").write_text("".join(lines[first:]))
    with open("in") as source:
        return subprocess.Popen([PROGRAM, "log", "van"], stdin=source, stdout=output, stderr=output, text=True)


def set_budget(size):
    subprocess.run([PROGRAM, *f"setup van --low 2 --high 8 --budget {size}".split()], check=True)


def run_with_kills(saved, kills):
    for _ in range(kills):
        logger = start_logger(max(saved - 2000, 0))  # Some readings are sent again.
        time.sleep(rng.uniform(0.01, 0.15))
        logger.kill()
        logger.wait()
        now_saved, _ = read_folder()
        assert now_saved >= saved
        saved = now_saved

    # The logger condenses as it starts, so that's done first, to see which readings are still raw.
    assert start_logger(len(lines)).wait() == 0
    first, (_, raw) = max(saved - 2000, 0), read_folder()
    condensed = sum(m not in raw for m in minutes[first:saved])
    logger = start_logger(first, subprocess.PIPE)
    counts, warnings = logger.communicate()
    expected = f"{len(lines) - saved} saved, {saved - first - condensed} already recorded, 0 refused"
    assert counts == expected + (f", {condensed} in condensed time\n" if condensed else "\n"), counts
    assert logger.returncode == len(warnings.splitlines()) == min(condensed, 1), warnings


# First it's killed while it logs, and then, on a lower budget, while it does nothing but condense.
set_budget("8M")
run_with_kills(0, 8)
set_budget(BUDGET)
run_with_kills(len(minutes), 8)

saved, raw = read_folder()
assert saved == len(minutes)
warm = {m for m in minutes if readings[m] > 8}
assert all(m + d in raw for m in warm for d in range(-MARGIN, MARGIN + 1) if m + d in readings)

files = list(pathlib.Path("van").iterdir())
assert {path.name for path in files if path.suffix != ".day"} == {"rules.json", "spare"}
assert sum(-(-path.stat().st_size // 4096) * 4096 for path in files) <= BUDGET

steps = [m for m in minutes if m + 1 in readings]
out = sum(m in warm or m + 1 in warm for m in steps)
report = subprocess.check_output([PROGRAM, *"report van --from 2025-01-01 --to 2025-12-31".split()], text=True)
for title, total in [
    ("In range:", len(steps) - out),
    ("Out of range:", out),
    ("Unrecorded:", DAYS * 1440 - len(steps)),
]:
    assert f"{title:15}{total // 60}h{total % 60}m0s\n" in report, title
assert f"Readings:      {len(minutes)} " in report
