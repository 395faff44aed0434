// A disk that fills before the budget does, and the spare file that keeps room on it.
import file_details
import server/scenarios { main_host, read_file_bytes, run_command, write_file }
import /src/day
import /src/helpers { reading, steady }
import /src/main { log_readings, report_today, setup, with_van }
import ./shared/drawn { Weather, in_order_of, readings_of }
import ./shared/files { contents_of, daily_counts, entries_on, leave_free, move_away, raw_on }
import ./shared/output { tally }
import ./shared/samples { every_few_seconds, morning }

// Fills the disk, and leaves the spare file as small as an earlier version's was.
fn fill_disk_early() {
  write_file("van/spare", "?".repeat(16 * 1024))
  leave_free(0)
}

type Week = List<Weather> where 1 <= it.size <= 5

const raw_day = 57_600

type BudgetIs = tiny | just_below | the_same | above

test "a disk that's smaller than the budget is kept from filling" with scenarios {
  with_van("1M", () => {
    leave_free(40_000)
    expect log_readings(steady(0, 4 * 1440, 4)) == tally(4 * 1440, 0)
    expect daily_counts(4) == [1440, 1440, 1440, 1440]
  })
}

test "a few brief excursions each day don't let a small disk stop the logger" with scenarios {
  set_time_limit(120s)
  with_van("16M", () => {
    // A raw day takes 172K, and 20K once it's condensed.
    all = every_few_seconds(4 * 8640, 10, second => second % 17_280 == 8640)
    leave_free(596 * 1024)
    expect log_readings(all) == tally(all.size, 0)
    expect daily_counts(4).sum() == all.size
  })
}

test "the logger saves it all if what can't be condensed leaves room for two raw days" (
  week: Week,
  budget: BudgetIs,
  restarts_daily: Bool,
  mixes_days: Bool,
) with scenarios {
  set_time_limit(120s)
  disk = week.sum(weather => weather.kept) + 2 * raw_day
  size = match budget {
    :tiny => 48 * 1024
    :just_below => disk - 8192
    :the_same => disk
    :above => 100 * disk
  }

  with_van("{size}", () => {
    var all = readings_of(week)
    if mixes_days { all = in_order_of(:alternating, all) }
    leave_free(disk)
    for run in all.chunks(if restarts_daily { 2000 } else { all.size }) {
      result = log_readings(run)
      expect result.stdout == tally(run.size, 0).stdout
      expect not result.stderr.contains("disk is full")
    }

    expect daily_counts(week.size).sum() == all.size
  })
}

test "when something else fills the disk, the oldest day makes room" with scenarios {
  with_van("1M", () => {
    _ = log_readings(steady(0, 1000, 9) + steady(1000, 1440, 4) + morning(1, 4))
    leave_free(0)
    expect log_readings([reading(2880, 4)]) == tally(1, 0)
    expect raw_on(0).size == 1015 and entries_on(1) == morning(1, 4)
  })
}

test "if the oldest day's copy doesn't fit, a calm day makes room for it" with scenarios {
  with_van("1M", () => {
    // The first day's copy would be larger than the spare file.
    first_day = steady(0, 1000, 9) + steady(1000, 1440, 4)
    _ = log_readings(first_day + morning(1, 4))
    fill_disk_early()
    expect log_readings([reading(2880, 4)]) == tally(1, 0)
    expect raw_on(0) == first_day[..1015] and raw_on(1) == morning(1, 4)[224..]
    expect read_file_bytes("van/spare") is not none
  })
}

test "the logger warns of the budget if the disk has no room to condense in" with scenarios {
  with_van("1M", () => {
    all = steady(0, 1000, 9) + steady(1000, 1440, 4)
    _ = log_readings(all)
    _ = run_command("{setup} --budget 56K")
    fill_disk_early()
    expect log_readings([]).stderr.contains("the budget of 56K is full, and the disk has no room")
    expect entries_on(0) == all

    leave_free(1_000_000)
    expect log_readings([]) == tally(0, 0)
    expect run_command(report_today).exit_code == 0
  })
}

test "when excursions fill the disk, the logger warns, and then stops with none lost"
    with scenarios {
  with_van("1M", () => {
    leave_free(20_000)
    result = log_readings(steady(0, 1440, 9))
    expect result.exit_code == 3
    expect result.stderr.starts_with("fridge: warning: the disk is full")
    expect result.stderr.ends_with("fridge: \"van/2027-01-07.day\": the disk is full\n")

    // There's room for 1,000 lines, and the batch of up to 100 that doesn't fit is left out whole.
    saved = entries_on(0).size
    expect 900 < saved <= 1000 and entries_on(0) == steady(0, saved, 9)

    leave_free(1_000_000)
    expect log_readings(steady(0, 1440, 9)) == tally(1440 - saved, saved)
  })
}

test "if the logger says that nothing can be condensed, more room wouldn't change that" (
  week: Week,
  has_low_budget: Bool,
  free_blocks: u8,
) with scenarios {
  set_time_limit(120s)
  with_van(if has_low_budget { "48K" } else { "16M" }, () => {
    // These days filled the disk under an earlier version.
    for same_day in readings_of(week).chunks(2880) {
      write_file("van/{same_day[0].date()}.day", day.encode(same_day))
    }

    leave_free(4096 * (Int(free_blocks) % 16))
    warnings = log_readings([]).stderr
    before = List.filled_by(week.size, entries_on)
    leave_free(1_000_000)
    _ = run_command("{setup} --budget 48K")
    _ = log_readings([])
    if warnings.contains("what's left can't be condensed") {
      expect List.filled_by(week.size, entries_on) == before
    } else if warnings.contains("is full") {
      expect List.filled_by(week.size, entries_on) != before
    }
  })
}

test "a folder that's already stuck says why, and goes on once one old day is moved away"
    with scenarios {
  set_time_limit(120s)
  with_van(each("200K", "16M"), () => {
    all = readings_of(List.filled(5, Weather.long_spell))
    for same_day in all[..3 * 2880].chunks(2880) {
      write_file("van/{same_day[0].date()}.day", day.encode(same_day))
    }

    leave_free(0)
    stuck = log_readings(all[3 * 2880..])
    expect stuck.exit_code == 3 and stuck.stderr.contains("the disk has no room for the copy")
    expect not stuck.stderr.contains("can't be condensed")

    _ = move_away("2027-01-07")
    leave_free(raw_day)
    expect log_readings(all[3 * 2880..]) == tally(2 * 2880, 0)
  })
}

test "the spare file grows with the days, but not past the budget" with scenarios {
  (budget, spare, raw_days) = each((1024, 32, 3), (144, 32, 3), (140, 32, 2), (64, 20, 0))
  with_van("{budget}K", () => {
    for same_day in steady(0, 3 * 1440, 4).chunks(720) {
      expect log_readings(same_day) == tally(720, 0)
      expect contents_of("van").values().sum(file => file.size.round_up(4096))
        <= (budget - 12) * 1024
    }

    expect read_file_bytes("van/spare")?.size == spare * 1024
    expect [0, 1, 2].count(number => raw_on(number).size == 1440) == raw_days
  })
}

test "the spare file can grow by the size of a day at a reading a second, all at once"
    with scenarios {
  with_van("16M", () => {
    write_file("van/2027-01-06.day", "?".repeat(1_728_000))
    expect log_readings([reading(0, 4)]) == tally(1, 0)
    expect read_file_bytes("van/spare")?.size == 1_728_512
  })
}

test "a write-protected spare file is replaced, and a write-protected folder does without"
    with scenarios {
  with_van("1M", () => {
    _ = log_readings([])
    write_file("van/2027-01-07.day", day.encode(steady(0, 1440, 4)))
    (mode, size) = each((0o755, 32), (0o555, 16))
    main_host().run_function(() => {
      file_details.chmod("van/spare", 0o444)
      file_details.chmod("van", mode)
    })

    expect log_readings([reading(0, 4)]) == tally(0, 1)
    expect read_file_bytes("van/spare")?.size == size * 1024
  })
}
