#!/usr/bin/env python3
"""Logs a broken fridge for a day, at a reading a second, with the built program. It mustn't get
much slower once the excursion has filled the budget."""
from harness import DAY, lines, log_all, set_up

LINES = lines(range(DAY), lambda _: 9)


def seconds_to_log(budget, exit_code):
    set_up(budget, f"--budget {budget}")
    result = log_all(budget, LINES)
    assert result.exit_code == exit_code, result.stderr
    return result.seconds


roomy, full = seconds_to_log("64M", 0), seconds_to_log("48K", 1)
assert full < 5 + 50 * roomy, f"{roomy:.2f} s with room, and {full:.2f} s without"
