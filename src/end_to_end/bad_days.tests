// Days whose files can't be read or are write-protected.
import file_details
import server/scenarios {
  CommandResult, main_host, read_file, remove_file, run_command, start_command, wait, write_file,
}
import /src/day
import /src/helpers { lines, reading, steady }
import /src/main { log_readings, report_today, setup, with_van }
import /src/readings { Entry }
import ./shared/files { count_on, entries_on, expect_file, leave_free, set_mode }
import ./shared/output { full_warning, refusal_warning, tally }
import ./shared/samples { morning }

type Trouble = write_protected | unreadable | garbled | emptied | folder_in_its_place

test "a reading for a day that can't be read is refused, and the rest are saved" with scenarios {
  with_van("1M", () => {
    write_file("van/2026-02-20.day/note", "A folder in its place makes this day unreadable.\n")
    input = """
      2026-02-20T10:00:00Z 5
      2026-03-02T08:00:00Z 5
      2026-03-02T08:01:00Z 12
      2026-02-20T10:01:00Z 5
      2026-03-02T08:02:00Z 11

      """
    expect run_command("log van", input: input) == CommandResult {
      exit_code: 3,
      stdout: "3 saved, 0 already recorded, 2 refused\n",
      stderr: refusal_warning("2026-02-20", "it's a folder"),
    }

    expect run_command("report van --from 2026-03-02 --to 2026-03-02") == CommandResult {
      stdout: """
        Period:        2026-03-02T00:00:00Z to 2026-03-03T00:00:00Z
        Range:         2 to 8
        In range:      0s
        Out of range:  2m0s
        Unrecorded:    23h58m0s
        Readings:      3 (min 5, max 12, mean 9.3333)
        Kept raw:      3

        Excursions:
          2026-03-02T08:00:00Z to 2026-03-02T08:02:00Z, 2m0s, up to 12

        Nothing recorded:
          2026-03-02T00:00:00Z to 2026-03-02T08:00:00Z, 8h0m0s
          2026-03-02T08:02:00Z to 2026-03-03T00:00:00Z, 15h58m0s

        """,
    }
  })
}

test "a new reading for a write-protected day isn't taken for saved" with scenarios {
  with_van("1M", () => {
    _ = log_readings([reading(0, 4)])
    set_mode("2027-01-07", 0o444)
    expect log_readings(steady(0, 2, 4)) == CommandResult {
      exit_code: 3,
      stdout: "0 saved, 1 already recorded, 1 refused\n",
      stderr: refusal_warning("2027-01-07", "access is denied"),
    }
  })
}

test "a bad day is warned of at once, and its later readings are still tried" with scenarios {
  with_van("1M", () => {
    process = start_command("log van")
    bad = each(0, 0o444)
    for at, mode in [0o644, bad, 0o644, bad] {
      if at > 0 { set_mode("2027-01-07", mode) }
      process.type_text(lines([reading(at, 4)]))
      wait(1s)
      warning = refusal_warning("2027-01-07", "access is denied")
      expect process.stderr() == if at == 0 { "" } else { warning }
    }

    expect_file("2027-01-07", [reading(0, 4), reading(2, 4)])
  })
}

test "a day that's a link within the folder is read, but not added to" with scenarios {
  with_van("1M", () => {
    write_file("van/kept", day.encode([reading(0, 4)]))
    main_host().run_function(() => file_details.make_symlink("kept", "van/2027-01-07.day"))
    expect log_readings(steady(0, 2, 4)).stdout == "0 saved, 1 already recorded, 1 refused\n"
    expect run_command(report_today).stdout.contains("Readings:      1 ")
  })
}

test "a day whose file keeps giving errors is refused, but a failing disk stops the logger"
    with scenarios {
  with_van("1M", () => {
    _ = log_readings([reading(-1, 4), reading(0, 4)])

    // The third read is yesterday's. It's then tried again, and the rules are read after that.
    failed_reads = each(1, 2, 3)
    faults = List.filled_by(failed_reads, i => "error(Fs.read, {3 + i}, failed(other))").join(", ")
    result = simulate(replay: faults, () => log_readings([reading(-2, 4), reading(1, 9)]))
    expect result.exit_code == 3 and result.stderr.contains("van/2027-01-06.day")
    expect result.stdout
      == if failed_reads == 2 { "1 saved, 0 already recorded, 1 refused\n" } else { "" }
    expect entries_on(0).has(reading(1, 9)) == (failed_reads == 2)
  })
}

test "a folder that's write-protected stops the logger at a day that has no file" with scenarios {
  with_van("1M", () => {
    _ = log_readings([])
    main_host().run_function(() => file_details.chmod("van", 0o555))
    expect log_readings([reading(0, 4)]) == CommandResult {
      exit_code: 3,
      stderr: "fridge: \"van/2027-01-07.day\": access is denied\n",
    }
  })
}

test "a day that can't be read stops neither logging nor reports" with scenarios {
  with_van("52K", () => {
    _ = log_readings(morning(0, 4) + morning(2, 4))
    main_host().run_function(() => file_details.chmod("van/2027-01-07.day", 0))
    warning =
      "fridge: warning: can't condense 2027-01-07: \"van/2027-01-07.day\": access is denied\n"
    expect log_readings(morning(3, 4) + morning(4, 4)[..1])
      == CommandResult { ..tally(241, 0), exit_code: 1, stderr: warning.repeat(2) }
    expect entries_on(2).size == 4
    result = run_command(report_today)
    expect result.exit_code == 1 and result.stdout.contains("Unrecorded:    24h0m0s")
    expect result.stdout.starts_with("Warning: \"van/2027-01-07.day\": access is denied, so")
  })
}

test "an old day that's write-protected doesn't stop the logging" with scenarios {
  with_van("52K", () => {
    _ = log_readings(morning(0, 4) + morning(2, 4))
    set_mode("2027-01-07", 0o444)
    expect log_readings(morning(3, 4) + morning(4, 4)[..1]).stdout == tally(241, 0).stdout
    expect entries_on(0) == morning(0, 4) and entries_on(2).size == 4
  })
}

test "whatever is wrong with an old day, new readings are saved and other days make room"
    with scenarios {
  with_van("1M", () => {
    _ = log_readings(morning(0, 4) + morning(2, 4))
    var resent = List<Entry>()
    match each(Trouble.all) {
      :write_protected => {
        set_mode("2027-01-07", 0o444)
        resent = morning(0, 4)[..each(0, 240)]
      }
      :unreadable => set_mode("2027-01-07", 0)
      :garbled => write_file("van/2027-01-07.day", "?\n".repeat(3000))
      :emptied => write_file("van/2027-01-07.day", "")
      :folder_in_its_place => {
        remove_file("van/2027-01-07.day")
        write_file("van/2027-01-07.day/notes", "")
      }
    }

    before = read_file("van/2027-01-07.day")

    // Space runs short, under the budget or on the disk.
    if each(false, true) { leave_free(4000) } else { _ = run_command("{setup} --budget 48K") }
    for number in 3..=4 {
      expect log_readings(resent + morning(number, 4)).stdout == tally(240, resent.size).stdout
      expect count_on(number) == 240
    }

    expect entries_on(2).size == 4 and read_file("van/2027-01-07.day") == before
  })
}

test "a day isn't condensed while the one next to it can't be read" with scenarios {
  with_van("1M", () => {
    next_door = reading(each(-1, 1440), 9)
    _ = log_readings(steady(0, 1440, 4) + [next_door, reading(4000, 4)])
    _ = run_command("{setup} --budget 48K")
    main_host().run_function(() => file_details.chmod("van/{next_door.date()}.day", 0))
    expect log_readings([reading(4001, 4)]).stderr.contains(full_warning)
    expect entries_on(0) == steady(0, 1440, 4)
  })
}

test "while yesterday can't be read, the logger warns of the budget, and not at each reading"
    with scenarios {
  with_van("48K", () => {
    _ = log_readings([reading(-1, 4)] + steady(0, 600, 4))
    set_mode("2027-01-06", 0)
    process = start_command("log van")
    for one in steady(600, 660, 4) {
      process.type_text(lines([one]))
      wait(1m)
    }

    expect process.stderr().count(full_warning) == 1
    expect process.stderr().count("can't condense") == 2
  })
}

test "whichever neighbor is bad and whatever is full, each warning comes only once or twice"
    with scenarios {
  with_van("1M", () => {
    _ = log_readings(steady(0, 800, 4))
    write_file("van/{each("2027-01-06", "2027-01-08")}.day/notes", "")
    is_disk_full = each(false, true)
    if is_disk_full { leave_free(0) } else { _ = run_command("{setup} --budget 48K") }
    process = start_command("log van")
    for one in steady(800, 850, 4) {
      process.type_text(lines([one]))
      wait(1m)
    }

    warnings = process.stderr()
    expect warnings.lines().size <= 3 and warnings.contains("can't condense 2027-01-07")
    expect warnings.contains(if is_disk_full { "the disk is full" } else { full_warning })
    expect entries_on(0) == steady(0, 850, 4)
  })
}
