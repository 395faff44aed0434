// What stays raw around excursions, and around the readings that the next one may follow.
import server/scenarios { run_command, start_command, wait, write_file }
import /src/day
import /src/helpers { lines, reading, steady }
import /src/main { log_readings, report_today, setup, with_van }
import ./shared/drawn { in_order_of }
import ./shared/files { count_on, entries_on, raw_on, set_mode }
import ./shared/output { full_warning, tally }
import ./shared/samples { full_history, morning }

test "a budget that's smaller than a day still holds, and the margin stays raw" with scenarios {
  with_van("48K", () => {
    all = steady(0, 700, 4) + steady(700, 710, 9) + steady(710, 1440, 4)
    expect log_readings(all) == tally(1440, 0)
    expect Set.of(entries_on(0)).has_all(Set.of(all[685..725]))
    expect count_on(0) == 1440
    expect run_command(report_today).exit_code == 0
  })
}

test "an excursion just after midnight keeps its margin before midnight" with scenarios {
  with_van("1M", () => {
    _ = log_readings(steady(0, 1440, 4) + [reading(1440, 9)] + steady(1441, 1500, 4))
    _ = run_command("{setup} --budget 48K")
    expect log_readings([]) == tally(0, 0)
    expect raw_on(0) == steady(1425, 1440, 4)
  })
}

test "after a reading that's dated in the future, the latest real ones stay raw" with scenarios {
  with_van("48K", () => {
    // The last batch is the one that fills the budget.
    stray = reading(1440 * each(2, 36_500), 4)
    expect log_readings([stray] + steady(0, 700, 4) + [reading(700, 9)]) == tally(702, 0)
    expect raw_on(0) == steady(684, 700, 4) + [reading(700, 9)]
  })
}

test "readings far in the future that fill the budget leave the real ones raw" with scenarios {
  with_van("48K", () => {
    strays = steady(1440 * 36_500, 1440 * 36_500 + each(1, 20), 4)
    expect log_readings(steady(0, 800, 4) + strays + [reading(800, 9)]).exit_code == 0
    expect raw_on(0) == steady(784, 800, 4) + [reading(800, 9)]
  })
}

test "after a restart, readings far in the future still leave the real ones raw" with scenarios {
  with_van("1M", () => {
    // The first is 30 days and a minute after the last real reading.
    strays = [30, 32, 36_500].map(day_number => reading(1440 * day_number + 800, 4))
    _ = log_readings(strays + steady(0, 800, 4))
    _ = run_command("{setup} --budget 48K")
    expect log_readings([reading(800, 9)]) == tally(1, 0)
    expect raw_on(0) == steady(784, 800, 4) + [reading(800, 9)]
  })
}

test "an old reading that arrives late leaves the newest ones raw" with scenarios {
  with_van("48K", () => {
    _ = log_readings(steady(0, 800, 4))
    expect log_readings([reading(-1440, 4), reading(800, 9)]) == tally(2, 0)
    expect raw_on(0) == steady(784, 800, 4) + [reading(800, 9)]
  })
}

test "a refused reading leaves the margin of the newest one raw" with scenarios {
  with_van("52K", () => {
    write_file("van/2027-01-09.day", day.encode([reading(2880, 4)]))
    set_mode("2027-01-09", 0)
    result = log_readings(steady(0, 800, 4) + [reading(2881, 4), reading(-1440, 4)])
    expect result.stdout == "801 saved, 0 already recorded, 1 refused\n"
    expect raw_on(0) == steady(784, 800, 4)
  })
}

test "a backlog that's mixed with live readings keeps the margin before its excursion"
    with scenarios {
  set_time_limit(120s)
  with_van("48K", () => {
    // The budget fills just before one of these.
    at = each(400, 500, 600, 700, 800)
    backlog = steady(0, at, 4) + [reading(at, 9)]
    all = in_order_of(:alternating, backlog + steady(1440, 1440 + at, 4))
    expect log_readings(all) == tally(all.size, 0)
    expect Set.of(raw_on(0)).has_all(Set.of(backlog[at - 15..]))
  })
}

test "if no later day can be read at the start, a day's last readings stay raw" with scenarios {
  with_van("1M", () => {
    _ = log_readings(full_history() + [reading(2880, 4)])
    _ = run_command("{setup} --budget 48K")
    faults = "error(Fs.read, 2, failed(other)), error(Fs.read, 3, failed(other))"
    expect simulate(replay: faults, () => log_readings([])) == tally(0, 0)
    expect raw_on(0) == full_history()[85..116] + full_history()[224..240]
    expect count_on(0) == 240
  })
}

test "whatever fails as the logger starts, the newest readings stay raw" with scenarios {
  set_time_limit(120s)
  with_van("1M", () => {
    _ = log_readings(steady(0, 840, 4))
    _ = run_command("{setup} --budget 48K")
    _ = simulate(() => log_readings([]))
    expect log_readings([]) == tally(0, 0)
    expect raw_on(0) == steady(824, 840, 4)
  })
}

test "a day that a margin held back is condensed once the margin has moved on" with scenarios {
  with_van("48K", () => {
    _ = run_command("{setup} --budget 48K --margin 11h")
    _ = log_readings(morning(-3, 9))
    process = start_command("log van")

    // The latest reading holds the day back, first from within it and then from the next day.
    for arriving in [steady(840, 1440, 4), steady(1440, 1441, 4)] {
      process.type_text(lines(arriving))
      wait(1s)
      expect entries_on(0) == steady(840, 1440, 4)
      expect process.stderr().starts_with(full_warning)
    }

    process.type_text(lines([reading(2200, 4)]))
    wait(1s)
    expect entries_on(0).map(entry => entry.count) == List.filled(10, 60)
    expect run_command(report_today).exit_code == 0
  })
}

test "a day that a late reading held back from the day before is condensed too" with scenarios {
  with_van("48K", () => {
    _ = run_command("{setup} --budget 48K --margin 11h")
    _ = log_readings(steady(0, 600, 4) + [reading(2880, 4)])
    process = start_command("log van")
    for (at_minute, entry_count) in [(-1, 600), (2881, 10)] {
      process.type_text(lines([reading(at_minute, 4)]))
      wait(1s)
      expect entries_on(0).size == entry_count
    }
  })
}
