#!/usr/bin/env python3
"""Logs days that arrive mixed together, with the built program. That mustn't take much longer than
when they're sorted, or write much more."""
import random
import shutil

from harness import DAY, lines, log_all, run, set_up


def log(seconds, options):
    """Returns the logger's run, and the report. It's warm for an hour each day."""
    shutil.rmtree("van", ignore_errors=True)
    set_up("van", options)
    result = log_all("van", lines(seconds, lambda s: 9 if s % DAY // 3600 == 1 else 5), timeout=60)
    return result, run("report van --to 2025-02-01", timeout=60).stdout


def check(seconds, options):
    in_order, sorted_report = log(sorted(seconds), options)
    mixed, report = log(seconds, options)
    assert report == sorted_report
    assert mixed.seconds < 2 + 5 * in_order.seconds, f"{in_order.seconds:.2f} s sorted, and {mixed.seconds:.2f} s mixed"
    assert mixed.bytes_written < 2 * in_order.bytes_written, (
        f"{in_order.bytes_written} bytes sorted, and {mixed.bytes_written} mixed"
    )


def alternating(count):
    return [s for second in range(count) for s in (second, DAY + second)]


month = list(range(0, 30 * DAY, 60))
random.Random(1).shuffle(month)
check(alternating(5400), "--budget 16M")
check(month, "--budget 16M")
check(month, "--budget 16M --warm-alarm 30m --cold-alarm 0s")
check(alternating(DAY), "--budget 16M --warm-alarm 30m")
check(range(DAY)[::-1], "--budget 16M --cold-alarm 30m")
