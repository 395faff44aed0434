// Runs the real main on a simulated machine, for the tests in end_to_end/. That folder has a file
// for each subject, and the helpers that several subjects use are in end_to_end/shared/.
import sim
import time
import unix { FileControl }
import server/scenarios {
  CommandResult, power_loss, read_file, remove_file, run_command, start_command, wait, write_file,
}
import ./day
import ./end_to_end/shared/drawn {
  Drawn, Flurry, Midnight, Order, Setting, Weather, in_order_of, readings_of,
}
import ./end_to_end/shared/files {
  daily_counts, entries_on, expect_file, leave_free, move_away, set_mode,
}
import ./end_to_end/shared/output { alarm_line, figures, refusal_warning, tally }
import ./end_to_end/shared/samples {
  calm_values, every_few_seconds, lines_without_newlines, log_later_days, time_of, write_old_folder,
}
import ./helpers { lines, minute, reading, steady }
import ./model { model_gains, model_spells }
import ./readings { Entry, Temperature, format_degrees, format_time }

pub const setup = "setup van --low 2 --high 8"
pub const report_today = "report van --from 2027-01-07 --to 2027-01-07"

// Runs a test's commands on a machine where the folder `van` has been set up. `options` are
// any others for `setup`.
pub fn with_van(budget: Str, options: Str = "", scene: fn()) {
  scenarios.run(main, autostart: false, () => {
    expect run_command("{setup} --budget {budget} {options}") == CommandResult {}
    scene()
  })
}

pub fn with_alarms(warm: Setting, cold: Setting, scene: fn()) {
  with_van("1M", "--warm-alarm {warm.option} --cold-alarm {cold.option}", scene)
}

pub fn log_readings(all: [Entry]) -> CommandResult { run_command("log van", input: lines(all)) }

// Has the logger condense every day that it can, and returns its result. It only condenses until
// the history fits, so this lowers the budget to 48K and overfills that with a later day. That day
// is blank lines, which are neither readings nor damage, and it's removed afterwards.
pub fn condense_everything() -> CommandResult {
  write_file("van/2027-01-20.day", "\n".repeat(20_000))
  _ = run_command("{setup} --budget 48K")
  result = log_readings([])
  remove_file("van/2027-01-20.day")
  result
}

// Starts a logger and sends it these readings. Just before its file operation of that number,
// `meddle` runs. This is none if it made fewer.
pub fn log_with_meddling(
  operation: Int,
  all: [Entry],
  meddle: concurrent fn(),
) -> scenarios.HostProcess? {
  (process, meddled) = sim.pause_at_file_operation(
    operation,
    1m,
    () => {
      started = start_command("log van")
      started.type_text(lines(all))
      wait(5m)
      started
    },
    _ => meddle(),
  )
  if meddled is not none { return process }
  process.signal(:kill)
  none
}

test "an existing folder has both alarms off" with scenarios {
  with_van("1M", () => {
    write_old_folder()
    expect run_command("alarms van --from 2026-03-01 --to 2026-03-01") == CommandResult {
      exit_code: 2,
      stderr: "fridge: both alarms are off, so run `fridge setup` with --warm-alarm or "
        + "--cold-alarm\n",
    }
  })
}

test "an alarm is shown whole, even in a period with none of its readings" with scenarios {
  with_van("1M", () => {
    _ = log_later_days()
    expect run_command("alarms van --from 2026-03-03 --to 2026-03-03") == CommandResult {
      exit_code: 4,
      stdout: """
        Period:        2026-03-03T00:00:00Z to 2026-03-04T00:00:00Z
        Unrecorded:    24h0m0s
        Warm alarm:    30m0s above 8
        Cold alarm:    4m0s below 2
        Alarms:        1
          2026-03-01T17:58:00Z to 2026-03-04T07:01:00Z, 61h3m0s, up to 14, 61h0m0s unrecorded

        """,
    }
  })
}

test "a period with no alarm still shows its unrecorded time" with scenarios {
  with_van("1M", () => {
    _ = log_later_days()
    expect run_command("alarms van --from 2026-02-27 --to 2026-02-28") == CommandResult {
      stdout: """
        Period:        2026-02-27T00:00:00Z to 2026-03-01T00:00:00Z
        Unrecorded:    48h0m0s
        Warm alarm:    30m0s above 8
        Cold alarm:    4m0s below 2
        Alarms:        0

        """,
    }

    expect run_command("alarms van --to 2026-02-28")
      == CommandResult { stdout: "Nothing was recorded.\n" }
    expect run_command("alarms van --from 2026-03-02 --to 2026-03-01").exit_code == 2
  })
}

test "an alarm that's not over is listed in any later period" with scenarios {
  with_van("1M", () => {
    _ = log_later_days()
    expect run_command("{setup} --budget 1M --warm-alarm off") == CommandResult {}
    expect run_command("alarms van --from 2026-03-09 --to 2026-03-09") == CommandResult {
      exit_code: 4,
      stdout: """
        Period:        2026-03-09T00:00:00Z to 2026-03-10T00:00:00Z
        Unrecorded:    24h0m0s
        Warm alarm:    off
        Cold alarm:    4m0s below 2
        Alarms:        1
          2026-03-05T23:57:00Z to 2026-03-06T00:02:00Z, 5m0s, down to 0, 3m0s unrecorded, not over

        """,
    }
  })
}

test "bad days don't end an alarm, and are warned of if they're in it or a report needs them"
    with scenarios {
  with_van("1M", "--warm-alarm 1h", () => {
    _ = log_readings([reading(0, 9), reading(1440 * 6, 9), reading(1440 * 6 + 1, 4)])
    for date in ["05", "07", "13", "14", "20"] {
      saved = read_file("van/2027-01-{date}.day") else ""
      write_file("van/2027-01-{date}.day", saved + "?\n")
    }

    write_file("van/2027-01-08.day/notes", "")
    damaged = "has 1 damaged line, so readings may be missing."
    expect run_command("alarms van --from 2027-01-11 --to 2027-01-11") == CommandResult {
      exit_code: 4,
      stdout: """
        Warning: 2027-01-07.day {damaged}
        Warning: "van/2027-01-08.day": it's a folder, so that day counts as unrecorded.
        Warning: 2027-01-13.day {damaged}
        Period:        2027-01-11T00:00:00Z to 2027-01-12T00:00:00Z
        Unrecorded:    24h0m0s
        Warm alarm:    1h0m0s above 8
        Cold alarm:    off
        Alarms:        1
          2027-01-07T00:00:00Z to 2027-01-13T00:01:00Z, 144h1m0s, up to 9, 144h0m0s unrecorded

        """,
    }

    result = run_command("alarms van --from 2027-01-15 --to 2027-01-15")
    expect result.exit_code == 1
    expect result.stdout.starts_with("Warning: 2027-01-14.day {damaged}\nPeriod:")
  })
}

test "alarms warns of the budget as a report does" with scenarios {
  with_van("48K", "--cold-alarm 0s", () => {
    _ = log_readings(steady(0, 1000, 9))
    result = run_command("alarms van")
    expect result.exit_code == 1
    expect result.stdout.starts_with("Warning: the history needs 52K, and its budget is 48K.\n")
  })
}

// What `alarms` should print after its count, for a period between these days.
fn expected_alarms(
  all: [Entry],
  warm: Setting,
  cold: Setting,
  first: Midnight?,
  last: Midnight?,
  lists_readings: Bool,
) -> List<Text> {
  var listed = List<(Moment, Int, Text)>()
  for place, (setting, words) in [(warm, "up to"), (cold, "down to")] {
    for spell in model_spells(all, place == 0) {
      length = spell.to - spell.from
      if length < (setting.least else break) { continue }
      if last is some(number) and spell.from >= minute(1440 * (number + 1)) { continue }
      if first is some(number) and spell.to < minute(1440 * number) and spell.is_over { continue }
      var text = "  {format_time(spell.from)} to {format_time(spell.to)}, "
        + "{time.format_duration(length)}, {words} {format_degrees(spell.extreme)}"
      if spell.unrecorded != 0s {
        text += ", {time.format_duration(spell.unrecorded)} unrecorded"
      }

      text += if spell.is_over { "\n" } else { ", not over\n" }
      if lists_readings {
        text += spell.readings.map(one => "    {lines([one])}").join("")
      }

      listed.push((spell.from, place, text))
    }
  }

  listed.sorted().map(each => copy each.2)
}

test "the alarms of any period match a plain model" (
  drawn: [Drawn],
  warm: Setting,
  cold: Setting,
  first: Midnight?,
  last: Midnight?,
  lists_readings: Bool,
) with scenarios {
  set_time_limit(120s)
  if (warm is :off and cold is :off) or (first else 0) > (last else 3) { return }
  with_alarms(warm, cold, () => {
    all = drawn.map(each => each.reading())
    _ = log_readings(all)
    var period = ""
    if first is some(number) { period += " --from {time.date(minute(1440 * number))}" }
    if last is some(number) { period += " --to {time.date(minute(1440 * number))}" }
    expected = expected_alarms(all, warm, cold, first, last, lists_readings)

    // A period with no end runs until now, so both commands have to run within the same second.
    wait(Clock.now().round_down(1s) + 1s - Clock.now())
    result = run_command("alarms van{period}{if lists_readings { " --readings" } else { "" }}")
    expect result.exit_code == if expected.is_empty() { 0 } else { 4 }

    report = run_command("report van{period}").stdout.lines().map(line => "{line}\n")
    if report.size == 1 {
      expect result.stdout == "Nothing was recorded.\n" and expected.is_empty()
    } else {
      expect result.stdout.starts_with(report[0] + report[4])
      expect result.stdout.ends_with("\nAlarms:        {expected.size}\n{expected.join("")}")
    }
  })
}

test "each alarm can be followed by its readings" with scenarios {
  with_van("1M", () => {
    _ = log_later_days()
    expect run_command("alarms van --from 2026-03-01 --to 2026-03-06 --readings") == CommandResult {
      exit_code: 4,
      stdout: """
        Period:        2026-03-01T00:00:00Z to 2026-03-07T00:00:00Z
        Unrecorded:    142h43m1s
        Warm alarm:    30m0s above 8
        Cold alarm:    4m0s below 2
        Alarms:        3
          2026-03-01T17:58:00Z to 2026-03-04T07:01:00Z, 61h3m0s, up to 14, 61h0m0s unrecorded
            2026-03-01T17:59:00Z 9
            2026-03-01T18:00:00Z 10
            2026-03-04T07:00:00Z 14
          2026-03-04T08:00:00Z to 2026-03-04T08:04:00Z, 4m0s, down to -0.5
            2026-03-04T08:01:00Z 1.9
            2026-03-04T08:03:00Z -0.5
          2026-03-05T23:57:00Z to 2026-03-06T00:02:00Z, 5m0s, down to 0, 3m0s unrecorded, not over
            2026-03-05T23:57:00Z 0
            2026-03-05T23:59:00Z 1
            2026-03-06T00:02:00Z 1.5

        """,
    }
  })
}

test "alarms that begin together list warm first, each with its own readings" with scenarios {
  with_alarms(:at_once, :at_once, () => {
    _ = log_readings([1, 12, 5, -3, 9].map(value => reading(0, Temperature(value))))
    expect run_command("alarms van --readings").stdout.ends_with("""
      Alarms:        2
        2027-01-07T00:00:00Z to 2027-01-07T00:00:00Z, 0s, up to 12, not over
          2027-01-07T00:00:00Z 9
          2027-01-07T00:00:00Z 12
        2027-01-07T00:00:00Z to 2027-01-07T00:00:00Z, 0s, down to -3, not over
          2027-01-07T00:00:00Z -3
          2027-01-07T00:00:00Z 1

      """)
  })
}

type Flurries = List<Flurry> where it.size <= 4

test "condensing changes no alarm, even with no margin" (flurries: Flurries) with scenarios {
  set_time_limit(120s)
  with_van("1M", "--margin 0s --warm-alarm 0s --cold-alarm 2m", () => {
    var all = steady(-480, -121, 4)
    for at, flurry in flurries {
      middle = 120 * (at - 1)
      all += flurry.map(((offset, heat)) => reading(middle + offset, heat.value))
      all += steady(middle + 3, middle + 118, 4)
    }

    _ = log_readings(all + steady(600, 840, 4))
    command = "alarms van --from 2027-01-06 --to 2027-01-07 --readings"
    before = run_command(command)
    _ = condense_everything()
    expect entries_on(-1)[0].count == 60 and entries_on(0).any(entry => entry.count == 60)
    expect run_command(command) == before
  })
}

test "the logger announces each alarm, counting the readings of earlier runs" with scenarios {
  with_van("1M", () => {
    expect log_later_days() == CommandResult {
      ..tally(16, 0),
      exit_code: 4,
      stderr: alarm_line("warm", time_of("2026-03-01T17:58:00Z"))
        + alarm_line("cold", time_of("2026-03-04T08:00:00Z"))
        + alarm_line("cold", time_of("2026-03-05T23:57:00Z")),
    }
  })
}

test "an alarm comes while the input is still open, and once in each run" with scenarios {
  with_alarms(:short, :off, () => {
    for start in [-5, 3000] {
      process = start_command("log van")
      for at in start..start + 10 {
        process.type_text(lines([reading(at, 9)]))
        wait(1s)
        expect process.stderr() == if at < -2 { "" } else { alarm_line("warm", minute(-5)) }
      }

      power_loss()
    }
  })
}

test "a run that adds no time to an alarm doesn't announce it" with scenarios {
  with_alarms(:short, :short, () => {
    expect log_readings(steady(0, 10, 9)).exit_code == 4
    expect log_readings(steady(0, 10, 9) + [reading(9, 12), reading(60, 4)]) == tally(2, 10)
  })
}

test "an alarm's exit code outranks a warning's, but not a bad day's" with scenarios {
  with_alarms(:at_once, :at_once, () => {
    expect run_command("log van", input: "ERR\n" + lines([reading(0, 9)])).exit_code == 4

    // The cold reading is refused, so it's no alarm.
    write_file("van/2027-01-08.day/notes", "")
    expect log_readings([reading(1440, 1), reading(2880, 9)]) == CommandResult {
      exit_code: 3,
      stdout: "1 saved, 0 already recorded, 1 refused\n",
      stderr: refusal_warning("2027-01-08", "it's a folder") + alarm_line("warm", minute(0)),
    }
  })
}

test "a day that couldn't be read is tried again in the next hour" with scenarios {
  with_alarms(:long, :off, () => {
    _ = log_readings([reading(-1440, 9)])
    set_mode("2027-01-06", 0)
    process = start_command("log van")
    process.type_text(lines([reading(0, 9)]))
    wait(1s)
    expect process.stderr() == ""
    set_mode("2027-01-06", 0o644)
    process.type_text(lines([reading(60, 9)]))
    wait(1s)
    expect process.stderr() == alarm_line("warm", minute(-1440))
  })
}

test "a late reading takes all of a summary that was made in the same run" with scenarios {
  with_van("48K", "--warm-alarm 30m", () => {
    expect log_readings(steady(0, 1000, 4) + [reading(70, 9)])
      == CommandResult { ..tally(1001, 0), exit_code: 4, stderr: alarm_line("warm", minute(59)) }
  })
}

test "spells that touch at a day's only reading are one to the logger" with scenarios {
  with_van("1M", "--max-gap 24h --warm-alarm 24h", () => {
    _ = log_readings([reading(-2000, 9), reading(-1, 9), reading(720, 4)])
    expect log_readings([reading(1440, 9)]).stderr == alarm_line("warm", minute(-2000))
  })
}

test "the logger reads only the days that a spell reaches, and not again at each midnight"
    with scenarios {
  with_alarms(:long, :long, () => {
    days = List.filled_by(60, number => {
      steady(1440 * number, 1440 * number + 2, if number < 30 { 4 } else { 9 })
    })

    _ = log_readings(days[..40].join([]))
    reads_before = Fs.read.calls.size
    expect log_readings(days[40..].join([])).stderr == alarm_line("warm", minute(1440 * 30))

    // Any run reads the rules and the newest day, and looks for each new day before it's written.
    // The spell needs the last calm day, and each of its own from the earlier run.
    expect Fs.read.calls.size - reads_before == (2 + 20) + (1 + 10)
  })
}

type Runs = List<List<Drawn>> where it.size <= 3

test "the logger's alarms match a plain model, across restarts and in any order" (
  runs: Runs,
  warm: Setting,
  cold: Setting,
  is_in_order: Bool,
) with scenarios {
  set_time_limit(120s)
  with_alarms(warm, cold, () => {
    var all = List<Entry>()
    for drawn in runs {
      var sent = drawn.map(each => each.reading()), expected = List<Text>()
      if is_in_order { sent.sort_by(one => one.first) }
      for one in sent {
        for (kind, setting) in [("warm", warm), ("cold", cold)] {
          for start in model_gains(all, one, kind == "warm", setting.least else continue) {
            _ = expected.push_unique(alarm_line(kind, start))
          }
        }

        all.push(one)
      }

      result = log_readings(sent)
      expect result.stderr == expected.join("")
      expect result.exit_code == if expected.is_empty() { 0 } else { 4 }
    }
  })
}

test "every time that's shown is local, over the whole history" with scenarios {
  with_van("1M", "--warm-alarm 3m", () => {
    _ = log_readings([reading(0, 4), reading(1, 9), reading(2, 10)])
    _ = run_command("{setup} --budget 1M --utc-offset -03:30")
    expect log_readings([reading(3, 4), reading(10, 4)]).stderr
      == "fridge: ALARM: a warm spell that began at 2027-01-06T20:30:00-03:30 has lasted long "
        + "enough to spoil the medicine.\n"
    expect_file("2027-01-07", [(0, 4), (1, 9), (2, 10), (3, 4), (10, 4)].map(((at, value)) => {
      reading(at, Temperature(value))
    }))

    // The simulated clock starts on 2027-03-01, just after 09:00 in UTC.
    period = "Period:        2027-01-06T20:30:00-03:30 to 2027-03-01T05:30:"
    report = run_command("report van").stdout
    expect report.starts_with(period) and not report.contains("Z")
    expect report.contains("""
      Excursions:
        2027-01-06T20:30:00-03:30 to 2027-01-06T20:33:00-03:30, 3m0s, up to 10

      Nothing recorded:
        2027-01-06T20:33:00-03:30 to 2027-01-06T20:40:00-03:30, 7m0s

      """)

    alarms = run_command("alarms van --readings").stdout
    expect alarms.starts_with(period) and not alarms.contains("Z")
    expect alarms.ends_with("""
      Alarms:        1
        2027-01-06T20:30:00-03:30 to 2027-01-06T20:33:00-03:30, 3m0s, up to 10
          2027-01-06T20:31:00-03:30 9
          2027-01-06T20:32:00-03:30 10

      """)
  })
}

test "a van east of Greenwich is reported by its own clock, and then by a western one"
    with scenarios {
  with_van("1M", "--warm-alarm 3m --utc-offset +05:30", () => {
    input = """
      2026-03-01T18:26:00Z 5
      2026-03-01T18:27:00Z 7
      2026-03-01T18:28:00Z 9
      2026-03-01T18:29:00Z 11
      2026-03-02T00:00:00+05:30 10
      2026-03-01T18:31:00Z 6
      2026-03-01T18:32:00Z 4
      2026-03-02T02:58:00Z 3
      2026-03-02T02:59:00Z 4
      2026-03-02T03:00:00Z 5
      2026-03-02T03:01:00Z 3

      """
    expect run_command("log van", input: input) == CommandResult {
      ..tally(11, 0),
      exit_code: 4,
      stderr: "fridge: ALARM: a warm spell that began at 2026-03-01T23:57:00+05:30 has lasted "
        + "long enough to spoil the medicine.\n",
    }

    expect run_command("{setup} --budget 2M") == CommandResult {}
    expect run_command("report van --from 2026-03-02 --to 2026-03-02") == CommandResult {
      stdout: """
        Period:        2026-03-02T00:00:00+05:30 to 2026-03-03T00:00:00+05:30
        Range:         2 to 8
        In range:      4m0s
        Out of range:  1m0s
        Unrecorded:    23h55m0s
        Readings:      7 (min 3, max 10, mean 5)
        Kept raw:      7

        Excursions:
          2026-03-02T00:00:00+05:30 to 2026-03-02T00:01:00+05:30, 1m0s, up to 10

        Nothing recorded:
          2026-03-02T00:02:00+05:30 to 2026-03-02T08:28:00+05:30, 8h26m0s
          2026-03-02T08:31:00+05:30 to 2026-03-03T00:00:00+05:30, 15h29m0s

        """,
    }

    wrong = run_command("{setup} --budget 2M --utc-offset +14:01")
    expect wrong.exit_code == 2 and wrong.stdout == "" and wrong.stderr.contains("--utc-offset")
    expect run_command("alarms van --from 2026-03-02 --to 2026-03-02 --readings") == CommandResult {
      exit_code: 4,
      stdout: """
        Period:        2026-03-02T00:00:00+05:30 to 2026-03-03T00:00:00+05:30
        Unrecorded:    23h55m0s
        Warm alarm:    3m0s above 8
        Cold alarm:    off
        Alarms:        1
          2026-03-01T23:57:00+05:30 to 2026-03-02T00:01:00+05:30, 4m0s, up to 11
            2026-03-01T23:58:00+05:30 9
            2026-03-01T23:59:00+05:30 11
            2026-03-02T00:00:00+05:30 10

        """,
    }

    expect run_command("{setup} --budget 2M --utc-offset -03:00") == CommandResult {}
    expect run_command("report van --from 2026-03-01 --to 2026-03-01") == CommandResult {
      stdout: """
        Period:        2026-03-01T00:00:00-03:00 to 2026-03-02T00:00:00-03:00
        Range:         2 to 8
        In range:      4m0s
        Out of range:  4m0s
        Unrecorded:    23h52m0s
        Readings:      9 (min 3, max 11, mean 6.5556)
        Kept raw:      9

        Excursions:
          2026-03-01T15:27:00-03:00 to 2026-03-01T15:31:00-03:00, 4m0s, up to 11

        Nothing recorded:
          2026-03-01T00:00:00-03:00 to 2026-03-01T15:26:00-03:00, 15h26m0s
          2026-03-01T15:32:00-03:00 to 2026-03-01T23:58:00-03:00, 8h26m0s

        """,
    }
  })
}

const split_warning = "Warning: the period begins or ends within a summary that was made under "
  + "another offset, so its readings can't be counted.\n"

test "a period that would split an older summary has its times, but no count" with scenarios {
  with_van("1M", "--warm-alarm 1h", () => {
    // The summary's last reading is the first of 8 January at +05:30.
    summary = reading(1109, 4).merged(reading(1110, 6))
    write_file("van/2027-01-07.day", day.encode([summary, reading(1111, 5)]))
    expect run_command("{setup} --budget 1M --utc-offset +05:30") == CommandResult {}
    expect run_command(report_today) == CommandResult {
      exit_code: 1,
      stdout: split_warning + """
        Period:        2027-01-07T00:00:00+05:30 to 2027-01-08T00:00:00+05:30
        Range:         2 to 8
        In range:      1m0s
        Out of range:  0s
        Unrecorded:    23h59m0s
        Readings:      unknown
        Kept raw:      0

        Nothing recorded:
          2027-01-07T00:00:00+05:30 to 2027-01-07T23:59:00+05:30, 23h59m0s

        """,
    }

    next = run_command("report van --from 2027-01-08").stdout
    expect next.starts_with(split_warning)
    expect next.contains("Readings:      unknown\nKept raw:      1\n")

    // A period that has all of the summary isn't affected, and nor is `alarms`.
    both = run_command("report van --from 2027-01-07 --to 2027-01-08")
    expect both.exit_code == 0 and both.stdout.contains("Readings:      3 (min 4, max 6, mean 5)\n")
    expect run_command("alarms van --from 2027-01-08").exit_code == 0
  })
}

test "a summary of an hour that local midnight halves gives no count" with scenarios {
  with_van("16M", () => {
    write_file("van/2026-03-01.day", "18:00:00 18:59:00 4 6 300 60 39ea4bfb\n")
    expect run_command("{setup} --budget 16M --utc-offset +05:30") == CommandResult {}
    expect run_command("report van --from 2026-03-02 --to 2026-03-02") == CommandResult {
      exit_code: 1,
      stdout: split_warning + """
        Period:        2026-03-02T00:00:00+05:30 to 2026-03-03T00:00:00+05:30
        Range:         2 to 8
        In range:      29m0s
        Out of range:  0s
        Unrecorded:    23h31m0s
        Readings:      unknown
        Kept raw:      0

        Nothing recorded:
          2026-03-02T00:29:00+05:30 to 2026-03-03T00:00:00+05:30, 23h31m0s

        """,
    }
  })
}

test "a local day warns of the files within 24 hours of it, by their UTC names" with scenarios {
  (offset, dates) = each(("+00:01", ["05", "06", "07", "08"]), ("-00:01", ["06", "07", "08", "09"]))
  with_van("1M", "--cold-alarm 1h --utc-offset {offset}", () => {
    for number in 4..=10 { write_file("van/2027-01-{number.zero_pad(2)}.day", "?\n") }
    warnings = dates.map(date => {
      "Warning: 2027-01-{date}.day has 1 damaged line, so readings may be missing.\n"
    })

    result = run_command("{each("report", "alarms")} van --from 2027-01-07 --to 2027-01-07")
    expect result.exit_code == 1 and result.stdout.starts_with(warnings.join("") + "Period:")
  })
}

table Zone  | text: Str | minutes: Int {
  westmost  | "-12:00"  | -720
  st_johns  | "-03:30"  | -210
  just_west | "-00:01"  | -1
  just_east | "+00:01"  | 1
  india     | "+05:30"  | 330
  nepal     | "+05:45"  | 345
  brisbane  | "+10:00"  | 600
  eastmost  | "+14:00"  | 840
}

// The options for a period between these days.
fn period_options(first: Midnight?, last: Midnight) -> Text {
  from = first.map(number => "--from {time.date(minute(1440 * min(number, last)))} ") else ""
  "{from}--to {time.date(minute(1440 * last))}"
}

fn with_suffix(result: CommandResult, zone: Zone) -> CommandResult {
  CommandResult {
    ..result,
    stdout: result.stdout.replace("Z", zone.text),
    stderr: result.stderr.replace("Z", zone.text),
  }
}

// The readings are near the local midnights, or near those that part the files.
test "a van with an offset answers as one in Greenwich does, if their clocks read the same" (
  drawn: [(Drawn, Bool)],
  zone: Zone,
  setting: Setting,
  has_long_gap: Bool,
  first: Midnight?,
  last: Midnight,
) with scenarios {
  set_time_limit(120s)
  options = "--warm-alarm {setting.option} --cold-alarm 0s"
    + if has_long_gap { " --max-gap 24h" } else { "" }
  with_van("1M", "{options} --utc-offset {zone.text}", () => {
    _ = run_command("setup greenwich --low 2 --high 8 --budget 1M {options}")
    input = lines(drawn.map(((one, is_near_file_end)) => {
      shift = if is_near_file_end { zone.minutes } else { 0 }
      reading(1440 * one.midnight + one.offset + shift, one.heat.value)
    }))

    expect run_command("log van", input: input.replace("Z", zone.text))
      == with_suffix(run_command("log greenwich", input: input), zone)
    for command in ["report", "alarms --readings"] {
      expect run_command("{command} van {period_options(first, last)}")
        == with_suffix(run_command("{command} greenwich {period_options(first, last)}"), zone)
    }
  })
}

// What `alarms` lists for the whole history, with each time put back into UTC.
fn alarms_in_utc() -> List<Text> {
  text = run_command("alarms van --readings").stdout.cut_text("Warm alarm:").1 else ""
  text.replace(",", " ").words().map(word => time.parse(word).map(format_time) else copy word)
}

test "changing the offset changes no alarm" (drawn: [Drawn], zone: Zone, setting: Setting)
    with scenarios {
  set_time_limit(120s)
  with_alarms(setting, :short, () => {
    // Some of the readings come late for a summary.
    write_file("van/2027-01-07.day", day.encode([reading(2, 4).merged(reading(59, 6))]))
    _ = log_readings(drawn.map(each => each.reading()))
    before = alarms_in_utc()
    expect run_command("{setup} --budget 1M --utc-offset {zone.text}") == CommandResult {}
    expect alarms_in_utc() == before and not before.is_empty()
  })
}

test "condensing changes no figure of a local day, and a later offset never gets a wrong one" (
  flurry: Flurry,
  zone: Zone,
  later: Zone,
) with scenarios {
  set_time_limit(120s)
  with_van("1M", "--margin 0s --utc-offset {zone.text}", () => {
    // There are hours of calm around the midnights of both offsets, and a flurry at the first.
    var all = flurry.map(((offset, heat)) => reading(offset - zone.minutes, heat.value))
    for each in [zone, later] {
      all += List.filled_by(600, i => reading(i - 300 - each.minutes, calm_values[i % 3]))
    }

    _ = log_readings(all)
    _ = run_command("setup roomy --low 2 --high 8 --budget 1M")
    _ = run_command("log roomy", input: lines(all))
    _ = condense_everything()
    kept = entries_on(-1) + entries_on(0)
    expect kept.any(entry => entry.count >= 60)

    for each in [zone, later] {
      edge = minute(-each.minutes)
      is_split = kept.any(entry => entry.first < edge <= entry.last)
      expect not is_split or (each != zone and each.minutes % 60 != 0)
      for folder in ["van", "roomy"] {
        _ = run_command("setup {folder} --low 2 --high 8 --budget 1M --utc-offset {each.text}")
      }

      for period in ["--to 2027-01-06", "--from 2027-01-07 --to 2027-01-07"] {
        var expected = figures(run_command("report roomy {period}"))
        if is_split {
          expected[5] = "Readings:      unknown"
          expected.insert(0, split_warning.trim_end())
        }

        result = run_command("report van {period}")
        expect figures(result) == expected
        expect result.exit_code == if is_split { 1 } else { 0 }
      }
    }
  })
}

test "a reading far in the future counts toward a spell, until its day is moved away"
    with scenarios {
  with_van("1M", "--warm-alarm 3m --utc-offset -03:00", () => {
    _ = log_readings(steady(0, 5, 9))
    before = run_command("alarms van --to 2027-01-07")
    expect before.stdout.ends_with("-03:00, 4m0s, up to 9, not over\n")

    (value, ending) = each(
      (4, "2027-01-06T21:04:00-03:00, 4m0s, up to 9"),
      (9, "2098-12-31T21:00:00-03:00, 631008h0m0s, up to 9"),
    )
    _ = run_command("log van", input: "2099-01-01T00:00:00Z {value}\n")
    after = run_command("alarms van --to 2027-01-07").stdout
    expect after.contains(ending) and after.contains("not over") == (value == 9)

    _ = move_away("2099-01-01")
    expect run_command("alarms van --to 2027-01-07") == before
  })
}

// The bytes that have been read and written so far.
fn traffic() -> (Int, Int) {
  (
    Fs.read.calls.sum(call => if call.result is :ok(contents) { contents.size } else { 0 })
      + Disk.read_at.calls.sum(call => if call.result is :ok(size) { size } else { 0 }),
    Disk.write_at.calls.sum(call => call.args.data.size)
      + FileControl.append.calls.sum(call => call.args.data.size),
  )
}

type DayCount = Int where 2 <= it <= 4

test "in any order, at any pace and on any budget, reads and writes keep in step with the input" (
  order: Order,
  day_count: DayCount,
  weather: Weather,
  is_line_by_line: Bool,
  has_low_budget: Bool,
  alarm: Setting,
) with scenarios {
  set_time_limit(120s)
  with_van(if has_low_budget { "48K" } else { "16M" }, "--warm-alarm {alarm.option}", () => {
    // Each day has the five hours around noon.
    all = readings_of(List.filled(day_count, weather))
      .filter(one => 570m <= one.first - one.date().start_of_day() < 870m)
    process = start_command("log van")
    for piece in in_order_of(order, all).chunks(if is_line_by_line { 1 } else { all.size }) {
      process.type_text(lines(piece))
      wait(1s)
    }

    process.close_input()
    _ = process.wait_for_exit(1h)
    (bytes_read, bytes_written) = traffic()
    expect process.stdout().starts_with("{daily_counts(day_count).sum()} saved")
    expect has_low_budget or daily_counts(day_count).sum() == all.size

    // Condensing reads each day with its neighbors, and may write it again each hour.
    size = day.encode(all).size
    expect size <= bytes_written <= 16 * 1024 + size * if has_low_budget { 8 } else { 2 }
    expect bytes_read <= size * if has_low_budget { 60 } else { 4 }
  })
}

test "a day that was let go is read again, and still counts toward its spell" with scenarios {
  set_time_limit(120s)
  with_van("16M", "--warm-alarm 24h", () => {
    // More readings come between the first day's than the logger keeps an idle day for.
    first = steady(-1, 0, 9)
    between = every_few_seconds(51_000, 1, _ => true)
    last = [1440, -1, -2].map(at => reading(at, 9))
    expect log_readings(first + between + last) == CommandResult {
      ..tally(between.size + 3, 1),
      exit_code: 4,
      stderr: alarm_line("warm", minute(-1)) + alarm_line("warm", minute(-2)),
    }
  })
}

test "two days that alternate make one alarm across midnight" with scenarios {
  with_van("16M", "--warm-alarm 5m", () => {
    input = """
      2026-03-01T23:55:00Z 5
      2026-03-02T00:00:00Z 12
      2026-03-01T23:56:00Z 5
      2026-03-02T00:01:00Z 9
      2026-03-01T23:57:00Z 9
      2026-03-02T00:02:00Z 6
      2026-03-01T23:58:00Z 11
      2026-03-02T00:03:00Z 5
      2026-03-01T23:59:00Z 10
      2026-03-02T00:04:00Z 4
      2026-03-01T23:57:00Z 9

      """
    expect run_command("log van", input: input) == CommandResult {
      ..tally(10, 1),
      exit_code: 4,
      stderr: alarm_line("warm", time_of("2026-03-01T23:56:00Z")),
    }

    expect run_command("alarms van --from 2026-03-01 --to 2026-03-02 --readings") == CommandResult {
      exit_code: 4,
      stdout: """
        Period:        2026-03-01T00:00:00Z to 2026-03-03T00:00:00Z
        Unrecorded:    47h51m0s
        Warm alarm:    5m0s above 8
        Cold alarm:    off
        Alarms:        1
          2026-03-01T23:56:00Z to 2026-03-02T00:02:00Z, 6m0s, up to 12
            2026-03-01T23:57:00Z 9
            2026-03-01T23:58:00Z 11
            2026-03-01T23:59:00Z 10
            2026-03-02T00:00:00Z 12
            2026-03-02T00:01:00Z 9

        """,
    }

    // A line that's too long comes next, and then two more readings.
    _ = run_command(
      "log van",
      input: lines_without_newlines() + "\n2026-03-02T10:00:00Z 4\n2026-03-02T10:01:00Z 6\n",
    )
    expect run_command("report van --from 2026-03-02 --to 2026-03-02") == CommandResult {
      stdout: """
        Period:        2026-03-02T00:00:00Z to 2026-03-03T00:00:00Z
        Range:         2 to 8
        In range:      3m0s
        Out of range:  2m0s
        Unrecorded:    23h55m0s
        Readings:      7 (min 4, max 12, mean 6.5714)
        Kept raw:      7

        Excursions:
          2026-03-02T00:00:00Z to 2026-03-02T00:02:00Z, 2m0s, up to 12

        Nothing recorded:
          2026-03-02T00:04:00Z to 2026-03-02T10:00:00Z, 9h56m0s
          2026-03-02T10:01:00Z to 2026-03-03T00:00:00Z, 13h59m0s

        """,
    }
  })
}

test "if one of two mixed days stops the logger, the other's alarm is still announced"
    with scenarios {
  with_alarms(:at_once, :off, () => {
    _ = log_readings([reading(0, 4)])
    remove_file("van/spare")
    leave_free(40)  // That's two lines.
    result = log_readings([10, 1440, 11].map(at => reading(at, 9)))
    expect result.exit_code == 3 and result.stderr.contains(alarm_line("warm", minute(10)))
    expect entries_on(0).size == 3 and entries_on(1).is_empty()
  })
}
