// The ALARM lines that `log` writes.
import server/scenarios { CommandResult, power_loss, run_command, start_command, wait, write_file }
import /src/helpers { lines, minute, reading, steady }
import /src/main { log_readings, with_alarms, with_van }
import /src/model { model_gains }
import /src/readings { Entry }
import ./shared/drawn { Drawn, Setting }
import ./shared/files { set_mode }
import ./shared/output { alarm_line, refusal_warning, tally }
import ./shared/samples { log_later_days, time_of }

type Runs = List<List<Drawn>> where it.size <= 3

test "the logger announces each alarm, counting the readings of earlier runs" with scenarios {
  with_van("1M", () => {
    expect log_later_days() == CommandResult {
      ..tally(16, 0),
      exit_code: 4,
      stderr: alarm_line("warm", time_of("2026-03-01T17:58:00Z"))
        + alarm_line("cold", time_of("2026-03-04T08:00:00Z"))
        + alarm_line("cold", time_of("2026-03-05T23:57:00Z")),
    }
  })
}

test "an alarm comes while the input is still open, and once in each run" with scenarios {
  with_alarms(:short, :off, () => {
    for start in [-5, 3000] {
      process = start_command("log van")
      for at in start..start + 10 {
        process.type_text(lines([reading(at, 9)]))
        wait(1s)
        expect process.stderr() == if at < -2 { "" } else { alarm_line("warm", minute(-5)) }
      }

      power_loss()
    }
  })
}

test "a run that adds no time to an alarm doesn't announce it" with scenarios {
  with_alarms(:short, :short, () => {
    expect log_readings(steady(0, 10, 9)).exit_code == 4
    expect log_readings(steady(0, 10, 9) + [reading(9, 12), reading(60, 4)]) == tally(2, 10)
  })
}

test "an alarm's exit code outranks a warning's, but not a bad day's" with scenarios {
  with_alarms(:at_once, :at_once, () => {
    expect run_command("log van", input: "ERR\n" + lines([reading(0, 9)])).exit_code == 4

    // The cold reading is refused, so it's no alarm.
    write_file("van/2027-01-08.day/notes", "")
    expect log_readings([reading(1440, 1), reading(2880, 9)]) == CommandResult {
      exit_code: 3,
      stdout: "1 saved, 0 already recorded, 1 refused\n",
      stderr: refusal_warning("2027-01-08", "it's a folder") + alarm_line("warm", minute(0)),
    }
  })
}

test "a day that couldn't be read is tried again in the next hour" with scenarios {
  with_alarms(:long, :off, () => {
    _ = log_readings([reading(-1440, 9)])
    set_mode("2027-01-06", 0)
    process = start_command("log van")
    process.type_text(lines([reading(0, 9)]))
    wait(1s)
    expect process.stderr() == ""
    set_mode("2027-01-06", 0o644)
    process.type_text(lines([reading(60, 9)]))
    wait(1s)
    expect process.stderr() == alarm_line("warm", minute(-1440))
  })
}

test "a late reading takes all of a summary that was made in the same run" with scenarios {
  with_van("48K", "--warm-alarm 30m", () => {
    expect log_readings(steady(0, 1000, 4) + [reading(70, 9)])
      == CommandResult { ..tally(1001, 0), exit_code: 4, stderr: alarm_line("warm", minute(59)) }
  })
}

test "spells that touch at a day's only reading are one to the logger" with scenarios {
  with_van("1M", "--max-gap 24h --warm-alarm 24h", () => {
    _ = log_readings([reading(-2000, 9), reading(-1, 9), reading(720, 4)])
    expect log_readings([reading(1440, 9)]).stderr == alarm_line("warm", minute(-2000))
  })
}

test "the logger reads only the days that a spell reaches, and not again at each midnight"
    with scenarios {
  with_alarms(:long, :long, () => {
    days = List.filled_by(60, number => {
      steady(1440 * number, 1440 * number + 2, if number < 30 { 4 } else { 9 })
    })

    _ = log_readings(days[..40].join([]))
    reads_before = Fs.read.calls.size
    expect log_readings(days[40..].join([])).stderr == alarm_line("warm", minute(1440 * 30))

    // Any run reads the rules and the newest day, and looks for each new day before it's written.
    // The spell needs the last calm day, and each of its own from the earlier run.
    expect Fs.read.calls.size - reads_before == (2 + 20) + (1 + 10)
  })
}

test "the logger's alarms match a plain model, across restarts and in any order" (
  runs: Runs,
  warm: Setting,
  cold: Setting,
  is_in_order: Bool,
) with scenarios {
  set_time_limit(120s)
  with_alarms(warm, cold, () => {
    var all = List<Entry>()
    for drawn in runs {
      var sent = drawn.map(each => each.reading()), expected = List<Text>()
      if is_in_order { sent.sort_by(one => one.first) }
      for one in sent {
        for (kind, setting) in [("warm", warm), ("cold", cold)] {
          for start in model_gains(all, one, kind == "warm", setting.least else continue) {
            _ = expected.push_unique(alarm_line(kind, start))
          }
        }

        all.push(one)
      }

      result = log_readings(sent)
      expect result.stderr == expected.join("")
      expect result.exit_code == if expected.is_empty() { 0 } else { 4 }
    }
  })
}
