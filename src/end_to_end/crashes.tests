// Kills, power cuts and failing disks, none of which may lose a reading or double one.
import file_details
import sim
import server/scenarios {
  check_all_or_nothing, main_host, power_loss, read_file, run_command, start_command, wait,
  write_file,
}
import /src/helpers { lines, reading, steady }
import /src/main { log_readings, report_today, setup, with_van }
import ./shared/files {
  count_on, daily_counts, entries_on, expect_faithful_history, expect_file, file_names, leave_free,
  raw_on,
}
import ./shared/output { tally }
import ./shared/samples { full_history, morning }

test "a reading survives a power cut while the input is still open" with scenarios {
  with_van("1M", () => {
    process = start_command("log van")
    for one in steady(0, 3, 4) {
      process.type_text(lines([one]))
      wait(1s)
    }

    power_loss()
    expect_file("2027-01-07", steady(0, 3, 4))
  })
}

test "a reading whose sync failed, and which couldn't be cut off, is saved by the next run"
    with scenarios {
  with_van("1M", () => {
    _ = log_readings([reading(0, 4)])

    // These hit the append's sync, and then the call that begins to undo it.
    faults = "error(Disk.sync_yielding, 4, failed(other)), error(Disk.size, 2, failed(other)), "
      + "late_power_loss(after_failed_sync, 1)"
    expect simulate(replay: faults, () => log_readings([reading(1, 4)])).exit_code == 3
    expect log_readings(steady(0, 2, 4)) == tally(0, 2)
    power_loss()
    expect_file("2027-01-07", steady(0, 2, 4))
  })
}

test "whatever fails while days are mixed, each reading counts once" with scenarios {
  set_time_limit(120s)
  with_van("1M", () => {
    _ = log_readings([reading(-1, 4)])
    mixed = [-2, 0, -3, 1].map(at => reading(at, 4))
    result = simulate(() => log_readings(mixed))
    if each(false, true) { power_loss() }
    expect entries_on(-1).has(reading(-1, 4))
    if result.exit_code == 0 { expect entries_on(-1) + entries_on(0) == steady(-3, 2, 4) }
    expect log_readings(mixed).exit_code == 0
    power_loss()
    expect_file("2027-01-06", [-1, -2, -3].map(at => reading(at, 4)))
    expect_file("2027-01-07", steady(0, 2, 4))
  })
}

test "whatever fails during condensing, a day is the old one or the new one" with scenarios {
  set_time_limit(120s)
  with_van("1M", () => {
    // Only the first day can be condensed, since a full disk would make the logger try another.
    // With three later days, failed reads can't make it look like the newest, as they do below.
    later = [1, 2, 3].map(day_number => reading(1440 * day_number, 4))
    _ = log_readings(full_history()[..240] + later)
    _ = run_command("{setup} --budget 48K")
    check_all_or_nothing("log van", reads: [report_today])
    _ = log_readings([])
    expect raw_on(0) == full_history()[85..116]
  })
}

test "whatever fails while logging and condensing, each reading counts once" with scenarios {
  set_time_limit(120s)
  with_van("48K", () => {
    expect log_readings(full_history()) == tally(480, 0)
    arriving = [reading(1680, 4), reading(2880, 9), reading(2881, 4)]
    may_fill = each(false, true)
    left_out: List<sim.FaultKind> = if may_fill { [] } else { [:disk_full, :cut_short] }
    result = simulate(except: left_out, () => log_readings(arriving))
    failed_reads = Fs.read.calls.count(call => call.result is :failed(:other))
    if each(false, true) { power_loss() }

    // What was saved before is still there, and no more than what was sent has been added.
    expect count_on(0) == 240 and entries_on(0).has(reading(100, 9))
    expect count_on(1) is 240 | 241
    expect entries_on(2).all(entry => arriving.has(entry))
    if result.exit_code == 0 { expect entries_on(2) == arriving[1..] }

    // The sender can't tell what was saved, so it sends the same again.
    expect log_readings(arriving).exit_code == 0
    power_loss()
    expect entries_on(0).sum(entry => entry.sum) == 1104
    expect_faithful_history(full_history() + arriving)

    // The first day is condensed and the second isn't, unless reads keep failing or the disk fills.
    if failed_reads < 2 and not may_fill {
      expect raw_on(0) == full_history()[85..116]
      expect entries_on(1) == morning(1, 4) + arriving[..1]
    }

    expect entries_on(2) == arriving[1..]
    expect file_names() == [
      "van/2027-01-07.day", "van/2027-01-08.day", "van/2027-01-09.day", "van/rules.json",
      "van/spare",
    ]
  })
}

test "whatever fails while making room on a full disk, each reading counts once" with scenarios {
  set_time_limit(120s)
  with_van("1M", () => {
    _ = log_readings(full_history())
    leave_free(0)
    _ = simulate(() => log_readings([reading(2880, 4)]))
    expect log_readings([reading(2880, 4)]).exit_code == 0
    power_loss()
    expect daily_counts(3) == [240, 240, 1]
  })
}

test "whatever fails while the spare file grows on a full disk, each reading counts once"
    with scenarios {
  set_time_limit(120s)
  with_van("1M", () => {
    _ = log_readings(steady(0, 819, 4))
    leave_free(2000)
    _ = simulate(() => log_readings([reading(819, 4)]))
    expect log_readings([reading(819, 4), reading(1440, 4)]).exit_code == 0
    power_loss()
    expect daily_counts(2) == [820, 1]
  })
}

test "a copy that a killed run left is removed, or passed over in a write-protected folder"
    with scenarios {
  with_van("1M", () => {
    _ = log_readings([reading(0, 4)])
    copy_name = "van/.2027-01-07.day.b9a46bc011fcda25.saving~"
    write_file(copy_name, "?")
    mode = each(0o755, 0o555)
    main_host().run_function(() => file_details.chmod("van", mode))
    expect log_readings([reading(0, 4)]) == tally(0, 1)
    expect (read_file(copy_name) is none) == (mode == 0o755)
  })
}
