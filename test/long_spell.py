#!/usr/bin/env python3
"""Logs a warm spell of five days, at a reading a second, with the built program. Alarms mustn't
make that much slower, even after a reading from the far future, or when the clock is set back."""
from harness import DAY, lines, log_all, run, set_up

FIRST_THREE_DAYS = lines(range(3 * DAY), lambda _: 9)
FOURTH_DAY = lines(range(3 * DAY, 4 * DAY), lambda _: 9)
AFTER_SET_BACK = lines(range(2 * DAY, 5 * DAY), lambda _: 10)
RUNS = ["2099-01-01T00:00:00Z 5\n" + FIRST_THREE_DAYS, FOURTH_DAY + AFTER_SET_BACK]


def seconds_to_log(setting, exit_code):
    set_up(setting, f"--budget 64M --warm-alarm {setting} --cold-alarm {setting}")
    results = [log_all(setting, text) for text in RUNS]
    for result in results:
        assert result.exit_code == exit_code, result.stderr
        alarms = result.stderr.count("ALARM: a warm spell that began at 2025-01-01T00:00:00Z")
        assert alarms == len(result.stderr.splitlines()) == (exit_code == 4), result.stderr
    return sum(result.seconds for result in results)


off, on = seconds_to_log("off", 0), seconds_to_log("24h", 4)
assert on < 3 + 4 * off, f"{off:.2f} s without alarms, and {on:.2f} s with them"

result = run("alarms 24h --from 2025-01-03 --to 2025-01-03 --readings")
listed = result.stdout.splitlines()[5:]
assert result.exit_code == 4
assert listed[0] == "  2025-01-01T00:00:00Z to 2025-01-05T23:59:59Z, 119h59m59s, up to 10"
expected = (FIRST_THREE_DAYS + FOURTH_DAY + AFTER_SET_BACK).splitlines()
expected.sort(key=lambda line: (line[:20], int(line[21:])))
assert listed[1:] == ["    " + line for line in expected]
