// A day's file whose last line has no newline.
import server/scenarios { CommandResult, power_loss, run_command, write_file }
import /src/day
import /src/helpers { reading, steady }
import /src/main { log_readings, report_today, with_van }
import ./shared/files { entries_on, expect_file, leave_free, raw_on }
import ./shared/output { tally }

test "a torn line is cut off before more is added" with scenarios {
  with_van("1M", () => {
    write_file("van/2027-01-07.day", concat([day.encode([reading(0, 4)]), "00:01:00 4"]))
    expect log_readings([reading(2, 4)]) == tally(1, 0)
    expect_file("2027-01-07", [reading(0, 4), reading(2, 4)])
  })
}

test "a whole reading that has lost its newline counts, and is kept" with scenarios {
  with_van("1M", () => {
    report = "report van --from 2026-03-02 --to 2026-03-02"
    write_file("van/2026-03-02.day", "08:00:00 5 6398aac2\n08:01:00 12 adc74b8b")
    expect run_command(report) == CommandResult {
      stdout: """
        Period:        2026-03-02T00:00:00Z to 2026-03-03T00:00:00Z
        Range:         2 to 8
        In range:      0s
        Out of range:  1m0s
        Unrecorded:    23h59m0s
        Readings:      2 (min 5, max 12, mean 8.5)
        Kept raw:      2

        Excursions:
          2026-03-02T08:00:00Z to 2026-03-02T08:01:00Z, 1m0s, up to 12

        Nothing recorded:
          2026-03-02T00:00:00Z to 2026-03-02T08:00:00Z, 8h0m0s
          2026-03-02T08:01:00Z to 2026-03-03T00:00:00Z, 15h59m0s

        """,
    }

    expect run_command("log van", input: "2026-03-02T08:02:00Z 5\n") == tally(1, 0)
    expect run_command(report) == CommandResult {
      stdout: """
        Period:        2026-03-02T00:00:00Z to 2026-03-03T00:00:00Z
        Range:         2 to 8
        In range:      0s
        Out of range:  2m0s
        Unrecorded:    23h58m0s
        Readings:      3 (min 5, max 12, mean 7.3333)
        Kept raw:      3

        Excursions:
          2026-03-02T08:00:00Z to 2026-03-02T08:02:00Z, 2m0s, up to 12

        Nothing recorded:
          2026-03-02T00:00:00Z to 2026-03-02T08:00:00Z, 8h0m0s
          2026-03-02T08:02:00Z to 2026-03-03T00:00:00Z, 15h58m0s

        """,
    }
  })
}

test "wherever a file is cut, each line with all of its checksum is kept, and no other"
    with scenarios {
  set_time_limit(120s)
  with_van("1M", () => {
    _ = log_readings([])  // This makes the spare file.
    all = [reading(0, 4).merged(reading(1, 5)), reading(2, 12)]
    cut = each(0..=day.encode(all).size)
    whole = all[..[1, 2].count(count => day.encode(all[..count]).size - 1 <= cut)]
    write_file("van/2027-01-07.day", day.encode(all)[..cut])
    report = run_command(report_today)
    expect report.exit_code == 0
    expect report.stdout.contains("Readings:      {whole.sum(entry => entry.count)}")

    // With room for a newline and a line but no fresh copy, the logger adds to the file as it is.
    leave_free(each(1_000_000, 21, 0))
    _ = log_readings([reading(3, 4)])
    expect_file("2027-01-07", whole + [reading(3, 4)])
  })
}

test "a last line with no newline survives condensing, and is known as a repeat" with scenarios {
  with_van("48K", () => {
    all = steady(0, 999, 4) + [reading(999, 12)]
    write_file("van/2027-01-07.day", day.encode(all).trim_end())
    expect log_readings(all[999..]) == tally(0, 1)
    expect raw_on(0) == all[984..]
  })
}

test "whatever fails while adding after a line with no newline, that line is kept" with scenarios {
  set_time_limit(120s)
  with_van("1M", () => {
    write_file("van/2027-01-07.day", day.encode([reading(0, 12)]).trim_end())
    _ = simulate(() => log_readings([reading(1, 4)]))
    if each(false, true) { power_loss() }
    expect entries_on(0).has(reading(0, 12))
    expect log_readings([reading(1, 4)]).exit_code == 0
    expect entries_on(0) == [reading(0, 12), reading(1, 4)]
  })
}
