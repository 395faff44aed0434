// Which days are condensed, and that no reading or figure is lost by it.
import server/scenarios { CommandResult, read_file_bytes, run_command, start_command, write_file }
import /src/day
import /src/helpers { lines, reading, steady }
import /src/main { log_readings, report_today, setup, with_van }
import /src/readings { Entry, Temperature }
import ./shared/files { entries_on, expect_faithful_history, file_names, raw_on }
import ./shared/output { alarm_line, condensed_warning, figures, full_warning, tally }
import ./shared/samples { calm_values, full_history, morning, time_of }

// A van's life, around midnight. Each stretch of calm is more than a block of readings.
type Event = calm | warm_spell | cold_reading | switch_off | next_evening | stray | restart | resend
type Events = List<Event> where it.size <= 10

test "the oldest days are condensed first, and only when space is short" with scenarios {
  with_van("52K", () => {
    expect log_readings(morning(0, 4) + morning(1, 4)) == tally(480, 0)
    expect entries_on(0) == morning(0, 4)
    expect log_readings(morning(2, 4)) == tally(240, 0)
    expect entries_on(0).map(entry => entry.count) == [60, 60, 60, 60]
    expect entries_on(1) == morning(1, 4)
    expect log_readings(morning(0, 4) + morning(1, 4)) == CommandResult {
      exit_code: 1,
      stdout: "0 saved, 240 already recorded, 0 refused, 240 in condensed time\n",
      stderr: condensed_warning("2027-01-07T00:00:00Z"),
    }
  })
}

test "a day is left as it is if condensing it would free no block" with scenarios {
  with_van("48K", () => {
    all = steady(0, 40, 4) + steady(40, 1000, 9)
    expect log_readings(all).stderr.starts_with(full_warning)
    expect entries_on(0) == all
  })
}

test "a lower budget takes effect when the logger starts, and changes no figure" with scenarios {
  with_van("1M", () => {
    _ = log_readings(steady(0, 1439, 4) + [reading(1439, 9)] + steady(1440, 2400, 4))
    write_file("van/2027-01-09.day", "")  // A crash can leave a day's file empty.
    report = "report van --from 2027-01-07 --to 2027-01-10"
    before = run_command(report)
    _ = run_command("{setup} --budget 48K")
    expect log_readings([]) == tally(0, 0)
    expect figures(run_command(report)) == figures(before)

    // What stays raw is the margin of yesterday's excursion, and that of the newest reading.
    expect raw_on(1) == steady(1440, 1455, 4) + steady(2384, 2400, 4)
  })
}

test "a condensed day is reported in full, and a late warm reading takes all of its hour"
    with scenarios {
  with_van("48K", "--warm-alarm 30m", () => {
    start = time_of("2026-03-01T00:00:00Z")
    all = List.filled_by(850, i => {
      Entry.raw(start + 1m * i, if i == 300 { 9 } else { Temperature(4 + i % 3) })
    })

    write_file("van/2026-03-01.day", day.encode(all))
    expect log_readings([]) == tally(0, 0)
    expect run_command("report van --from 2026-03-01 --to 2026-03-01") == CommandResult {
      stdout: """
        Period:        2026-03-01T00:00:00Z to 2026-03-02T00:00:00Z
        Range:         2 to 8
        In range:      14h7m0s
        Out of range:  2m0s
        Unrecorded:    9h51m0s
        Readings:      850 (min 4, max 9, mean 5.0047)
        Kept raw:      47

        Excursions:
          2026-03-01T04:59:00Z to 2026-03-01T05:01:00Z, 2m0s, up to 9

        Nothing recorded:
          2026-03-01T14:09:00Z to 2026-03-02T00:00:00Z, 9h51m0s

        """,
    }

    expect run_command("log van", input: "2026-03-01T08:30:30Z 8.1\n") == CommandResult {
      ..tally(1, 0),
      exit_code: 4,
      stderr: alarm_line("warm", time_of("2026-03-01T07:59:00Z")),
    }
  })
}

test "a report that runs during condensing counts each reading once" with scenarios {
  with_van("48K", () => {
    _ = log_readings(full_history())
    simulate(only: [], () => {
      process = start_command("log van", piped_input: lines([reading(2880, 4)]).bytes)
      for _ in 0..3 {
        report = run_command(report_today).stdout
        expect report.contains("Readings:      240 (min 4, max 9, mean 4.6)")
      }

      expect process.wait_for_exit(1h) == 0
    })

    expect entries_on(0).size < 240
  })
}

test "on a tight budget, any history keeps its readings, margins and figures" (events: Events)
    with scenarios {
  set_time_limit(120s)
  with_van("48K", () => {
    _ = run_command("setup roomy --low 2 --high 8 --budget 1M")
    var sent = List<Entry>(), pending = List<Entry>(), all = List<Entry>(), now = 1140
    for event in [:calm] + events + [:restart] {
      var arriving = List<Entry>()
      match event {
        :calm => arriving = List.filled_by(300, i => reading(now + i, calm_values[i % 3]))
        :warm_spell => arriving = steady(now, now + 5, 8.0001)
        :cold_reading => arriving = [reading(now, 1)]
        :switch_off => now += 2
        :next_evening => now += 1440 - (now + 300) % 1440
        :stray => pending.push(reading(1440 * 36_500, 4))
        :resend => pending += sent.first_items(3) + sent.last_items(3)
        :restart => {
          result = log_readings(pending)
          all += pending
          pending.clear()
          expect_faithful_history(sent)

          // The days have 16K, beside the spare file and the rules, or else the logger has warned.
          sizes = file_names().map(name => read_file_bytes(name)?.size else 0)
          is_over = sizes.sum(size => size.round_up(4096)) > 36 * 1024
          expect result.exit_code == if result.stderr.is_empty() { 0 } else { 1 }
          of_space = result.stderr.lines().filter(line => not line.contains("in condensed time"))
          if is_over {
            expect of_space.first() is some(line) and line.starts_with(full_warning)
          }
        }
      }

      now += arriving.size
      sent += arriving
      pending += arriving
    }

    expect run_command("log roomy", input: lines(all)).exit_code == 0
    period = "--from 2027-01-07 --to 2027-01-20"
    report = run_command("report van {period}")
    expect figures(report) == figures(run_command("report roomy {period}"))
    expect report.stdout.contains("Period:")
  })
}
