// What the logger does once condensing can't keep the history within its budget.
import server/scenarios { CommandResult, remove_file, run_command, start_command, wait, write_file }
import /src/day
import /src/helpers { lines, reading, steady }
import /src/main { log_readings, report_today, setup, with_van }
import /src/readings { Entry }
import ./shared/files { count_on, entries_on }
import ./shared/output { full_warning, tally }
import ./shared/samples { time_of }

test "when excursions fill the budget, the logger warns and keeps them all" with scenarios {
  with_van("48K", () => {
    expect log_readings(steady(0, 1000, 9)) == CommandResult {
      ..tally(1000, 0),
      exit_code: 1,
      stderr: full_warning
        + "(900 excursion readings in 1 day). Logging goes on while the disk has room. "
        + "Give it more space, or move old days elsewhere.\n",
    }

    expect entries_on(0) == steady(0, 1000, 9)
    expect run_command(report_today).stdout
      .starts_with("Warning: the history needs 52K, and its budget is 48K.\n")
  })
}

test "a report on a history that's past its budget warns, and is still whole" with scenarios {
  with_van("48K", () => {
    start = time_of("2026-03-01T00:00:00Z")
    result = log_readings(List.filled_by(850, i => Entry.raw(start + 1m * i, 9)))
    expect result.exit_code == 1 and result.stdout == tally(850, 0).stdout
    expect result.stderr.starts_with(full_warning)
    expect run_command("report van --from 2026-03-01 --to 2026-03-01") == CommandResult {
      exit_code: 1,
      stdout: """
        Warning: the history needs 52K, and its budget is 48K.
        Period:        2026-03-01T00:00:00Z to 2026-03-02T00:00:00Z
        Range:         2 to 8
        In range:      0s
        Out of range:  14h9m0s
        Unrecorded:    9h51m0s
        Readings:      850 (min 9, max 9, mean 9)
        Kept raw:      850

        Excursions:
          2026-03-01T00:00:00Z to 2026-03-01T14:09:00Z, 14h9m0s, up to 9

        Nothing recorded:
          2026-03-01T14:09:00Z to 2026-03-02T00:00:00Z, 9h51m0s

        """,
    }
  })
}

test "the logger warns when a new day's name takes the folder past the budget" with scenarios {
  with_van("290K", () => {
    for number in 1..=63 {
      one = reading(-1440 * number, 4)
      write_file("van/{one.date()}.day", day.encode([one]))
    }

    expect log_readings([]) == tally(0, 0)
    expect log_readings([reading(0, 4)]).stderr.contains("the budget of 290K is full")
    expect run_command(report_today).stdout.starts_with("Warning: the history needs 292K")
  })
}

test "the logger warns when a missing newline takes the folder past the budget" with scenarios {
  with_van("48K", () => {
    // Without their last newline, these fill the four blocks that the days have.
    contents = day.encode(steady(0, 814, 9) + steady(814, 819, 10)).trim_end()
    expect contents.size == 4 * 4096
    write_file("van/2027-01-07.day", contents)
    expect log_readings([reading(819, 9)]).stderr.starts_with(full_warning)
  })
}

test "the warning is repeated each hour, until old days are moved away" with scenarios {
  with_van("48K", () => {
    _ = log_readings(steady(0, 1000, 9))
    process = start_command("log van")
    for at, expected_warnings in [1, 1, 2, 2, 2] {
      if at == 3 { remove_file("van/2027-01-07.day") }
      process.type_text(lines([reading(1440 + at, 4)]))
      wait(40m)
      expect process.stderr().count(full_warning) == expected_warnings
    }
  })
}

test "while the budget stays full, the history is read again each hour and not for each reading"
    with scenarios {
  with_van("48K", () => {
    _ = run_command("{setup} --budget 48K --margin {each("0s", "15m", "24h")}")
    start = each(1000, 1440)  // The excursion is today's or yesterday's.
    _ = log_readings(steady(start - 1000, start, 9))
    process = start_command("log van")
    wait(1s)
    reads_before = Fs.read.calls.size
    for one in steady(start, start + 120, each(4, 9)) {
      process.type_text(lines([one]))
      wait(1m)
    }

    expect count_on(start / 1440) == start % 1440 + 120
    expect Fs.read.calls.size - reads_before < 60
  })
}
