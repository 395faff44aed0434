// Which time a report covers. src/report.tests has the figures within it.
import server/scenarios { CommandResult, run_command }
import /src/helpers { reading, steady }
import /src/main { log_readings, report_today, with_van }

test "a report covers the days that were asked for" with scenarios {
  with_van("1M", () => {
    _ = log_readings(steady(-5, 0, 9) + steady(0, 61, 4))
    expect run_command(report_today) == CommandResult {
      stdout: """
        Period:        2027-01-07T00:00:00Z to 2027-01-08T00:00:00Z
        Range:         2 to 8
        In range:      1h0m0s
        Out of range:  0s
        Unrecorded:    23h0m0s
        Readings:      61 (min 4, max 4, mean 4)
        Kept raw:      61

        Nothing recorded:
          2027-01-07T01:00:00Z to 2027-01-08T00:00:00Z, 23h0m0s

        """,
    }

    expect run_command("report van --from 2027-01-08 --to 2027-01-07").exit_code == 2
  })
}

test "a report counts the waits that cross into its period and out of it" with scenarios {
  with_van("1M", () => {
    _ = log_readings([reading(-1, 9), reading(1, 4), reading(1439, 4), reading(1441, 4)])
    expect run_command(report_today).stdout.contains("In range:      1m0s\nOut of range:  1m0s\n")
  })
}

test "a report with no end shows the time since the logger stopped as unrecorded" with scenarios {
  with_van("1M", () => {
    // The simulated clock starts on 2027-03-01, just after 09:00.
    _ = log_readings(steady(0, 2, 4))
    report = run_command("report van").stdout
    expect report.contains("In range:      1m0s\n")
    expect report.contains("Nothing recorded:\n  2027-01-07T00:01:00Z to 2027-03-01T09:")
  })
}
