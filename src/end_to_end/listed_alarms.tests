// What the `alarms` command lists.
import time
import server/scenarios { CommandResult, read_file, run_command, wait, write_file }
import /src/helpers { lines, minute, reading, steady }
import /src/main { condense_everything, log_readings, setup, with_alarms, with_van }
import /src/model { model_spells }
import /src/readings { Entry, Temperature, format_degrees, format_time }
import ./shared/drawn { Drawn, Flurry, Midnight, Setting }
import ./shared/files { entries_on, move_away }
import ./shared/samples { log_later_days, write_old_folder }

// What `alarms` should print after its count, for a period between these days.
fn expected_alarms(
  all: [Entry],
  warm: Setting,
  cold: Setting,
  first: Midnight?,
  last: Midnight?,
  lists_readings: Bool,
) -> List<Text> {
  var listed = List<(Moment, Int, Text)>()
  for place, (setting, words) in [(warm, "up to"), (cold, "down to")] {
    for spell in model_spells(all, place == 0) {
      length = spell.to - spell.from
      if length < (setting.least else break) { continue }
      if last is some(number) and spell.from >= minute(1440 * (number + 1)) { continue }
      if first is some(number) and spell.to < minute(1440 * number) and spell.is_over { continue }
      var text = "  {format_time(spell.from)} to {format_time(spell.to)}, "
        + "{time.format_duration(length)}, {words} {format_degrees(spell.extreme)}"
      if spell.unrecorded != 0s {
        text += ", {time.format_duration(spell.unrecorded)} unrecorded"
      }

      text += if spell.is_over { "\n" } else { ", not over\n" }
      if lists_readings {
        text += spell.readings.map(one => "    {lines([one])}").join("")
      }

      listed.push((spell.from, place, text))
    }
  }

  listed.sorted().map(each => copy each.2)
}

// Each of these follows two hours of calm, so that there's something to condense beside it.
type Flurries = List<Flurry> where it.size <= 4

test "an existing folder has both alarms off" with scenarios {
  with_van("1M", () => {
    write_old_folder()
    expect run_command("alarms van --from 2026-03-01 --to 2026-03-01") == CommandResult {
      exit_code: 2,
      stderr: "fridge: both alarms are off, so run `fridge setup` with --warm-alarm or "
        + "--cold-alarm\n",
    }
  })
}

test "an alarm is shown whole, even in a period with none of its readings" with scenarios {
  with_van("1M", () => {
    _ = log_later_days()
    expect run_command("alarms van --from 2026-03-03 --to 2026-03-03") == CommandResult {
      exit_code: 4,
      stdout: """
        Period:        2026-03-03T00:00:00Z to 2026-03-04T00:00:00Z
        Unrecorded:    24h0m0s
        Warm alarm:    30m0s above 8
        Cold alarm:    4m0s below 2
        Alarms:        1
          2026-03-01T17:58:00Z to 2026-03-04T07:01:00Z, 61h3m0s, up to 14, 61h0m0s unrecorded

        """,
    }
  })
}

test "a period with no alarm still shows its unrecorded time" with scenarios {
  with_van("1M", () => {
    _ = log_later_days()
    expect run_command("alarms van --from 2026-02-27 --to 2026-02-28") == CommandResult {
      stdout: """
        Period:        2026-02-27T00:00:00Z to 2026-03-01T00:00:00Z
        Unrecorded:    48h0m0s
        Warm alarm:    30m0s above 8
        Cold alarm:    4m0s below 2
        Alarms:        0

        """,
    }

    expect run_command("alarms van --to 2026-02-28")
      == CommandResult { stdout: "Nothing was recorded.\n" }
    expect run_command("alarms van --from 2026-03-02 --to 2026-03-01").exit_code == 2
  })
}

test "an alarm that's not over is listed in any later period" with scenarios {
  with_van("1M", () => {
    _ = log_later_days()
    expect run_command("{setup} --budget 1M --warm-alarm off") == CommandResult {}
    expect run_command("alarms van --from 2026-03-09 --to 2026-03-09") == CommandResult {
      exit_code: 4,
      stdout: """
        Period:        2026-03-09T00:00:00Z to 2026-03-10T00:00:00Z
        Unrecorded:    24h0m0s
        Warm alarm:    off
        Cold alarm:    4m0s below 2
        Alarms:        1
          2026-03-05T23:57:00Z to 2026-03-06T00:02:00Z, 5m0s, down to 0, 3m0s unrecorded, not over

        """,
    }
  })
}

test "each alarm can be followed by its readings" with scenarios {
  with_van("1M", () => {
    _ = log_later_days()
    expect run_command("alarms van --from 2026-03-01 --to 2026-03-06 --readings") == CommandResult {
      exit_code: 4,
      stdout: """
        Period:        2026-03-01T00:00:00Z to 2026-03-07T00:00:00Z
        Unrecorded:    142h43m1s
        Warm alarm:    30m0s above 8
        Cold alarm:    4m0s below 2
        Alarms:        3
          2026-03-01T17:58:00Z to 2026-03-04T07:01:00Z, 61h3m0s, up to 14, 61h0m0s unrecorded
            2026-03-01T17:59:00Z 9
            2026-03-01T18:00:00Z 10
            2026-03-04T07:00:00Z 14
          2026-03-04T08:00:00Z to 2026-03-04T08:04:00Z, 4m0s, down to -0.5
            2026-03-04T08:01:00Z 1.9
            2026-03-04T08:03:00Z -0.5
          2026-03-05T23:57:00Z to 2026-03-06T00:02:00Z, 5m0s, down to 0, 3m0s unrecorded, not over
            2026-03-05T23:57:00Z 0
            2026-03-05T23:59:00Z 1
            2026-03-06T00:02:00Z 1.5

        """,
    }
  })
}

test "alarms that begin together list warm first, each with its own readings" with scenarios {
  with_alarms(:at_once, :at_once, () => {
    _ = log_readings([1, 12, 5, -3, 9].map(value => reading(0, Temperature(value))))
    expect run_command("alarms van --readings").stdout.ends_with("""
      Alarms:        2
        2027-01-07T00:00:00Z to 2027-01-07T00:00:00Z, 0s, up to 12, not over
          2027-01-07T00:00:00Z 9
          2027-01-07T00:00:00Z 12
        2027-01-07T00:00:00Z to 2027-01-07T00:00:00Z, 0s, down to -3, not over
          2027-01-07T00:00:00Z -3
          2027-01-07T00:00:00Z 1

      """)
  })
}

test "bad days don't end an alarm, and are warned of if they're in it or a report needs them"
    with scenarios {
  with_van("1M", "--warm-alarm 1h", () => {
    _ = log_readings([reading(0, 9), reading(1440 * 6, 9), reading(1440 * 6 + 1, 4)])
    for date in ["05", "07", "13", "14", "20"] {
      saved = read_file("van/2027-01-{date}.day") else ""
      write_file("van/2027-01-{date}.day", saved + "?\n")
    }

    write_file("van/2027-01-08.day/notes", "")
    damaged = "has 1 damaged line, so readings may be missing."
    expect run_command("alarms van --from 2027-01-11 --to 2027-01-11") == CommandResult {
      exit_code: 4,
      stdout: """
        Warning: 2027-01-07.day {damaged}
        Warning: "van/2027-01-08.day": it's a folder, so that day counts as unrecorded.
        Warning: 2027-01-13.day {damaged}
        Period:        2027-01-11T00:00:00Z to 2027-01-12T00:00:00Z
        Unrecorded:    24h0m0s
        Warm alarm:    1h0m0s above 8
        Cold alarm:    off
        Alarms:        1
          2027-01-07T00:00:00Z to 2027-01-13T00:01:00Z, 144h1m0s, up to 9, 144h0m0s unrecorded

        """,
    }

    result = run_command("alarms van --from 2027-01-15 --to 2027-01-15")
    expect result.exit_code == 1
    expect result.stdout.starts_with("Warning: 2027-01-14.day {damaged}\nPeriod:")
  })
}

test "alarms warns of the budget as a report does" with scenarios {
  with_van("48K", "--cold-alarm 0s", () => {
    _ = log_readings(steady(0, 1000, 9))
    result = run_command("alarms van")
    expect result.exit_code == 1
    expect result.stdout.starts_with("Warning: the history needs 52K, and its budget is 48K.\n")
  })
}

test "a reading far in the future counts toward a spell, until its day is moved away"
    with scenarios {
  with_van("1M", "--warm-alarm 3m --utc-offset -03:00", () => {
    _ = log_readings(steady(0, 5, 9))
    before = run_command("alarms van --to 2027-01-07")
    expect before.stdout.ends_with("-03:00, 4m0s, up to 9, not over\n")

    (value, ending) = each(
      (4, "2027-01-06T21:04:00-03:00, 4m0s, up to 9"),
      (9, "2098-12-31T21:00:00-03:00, 631008h0m0s, up to 9"),
    )
    _ = run_command("log van", input: "2099-01-01T00:00:00Z {value}\n")
    after = run_command("alarms van --to 2027-01-07").stdout
    expect after.contains(ending) and after.contains("not over") == (value == 9)

    _ = move_away("2099-01-01")
    expect run_command("alarms van --to 2027-01-07") == before
  })
}

test "the alarms of any period match a plain model" (
  drawn: [Drawn],
  warm: Setting,
  cold: Setting,
  first: Midnight?,
  last: Midnight?,
  lists_readings: Bool,
) with scenarios {
  set_time_limit(120s)
  if (warm is :off and cold is :off) or (first else 0) > (last else 3) { return }
  with_alarms(warm, cold, () => {
    all = drawn.map(each => each.reading())
    _ = log_readings(all)
    var period = ""
    if first is some(number) { period += " --from {time.date(minute(1440 * number))}" }
    if last is some(number) { period += " --to {time.date(minute(1440 * number))}" }
    expected = expected_alarms(all, warm, cold, first, last, lists_readings)

    // A period with no end runs until now, so both commands have to run within the same second.
    wait(Clock.now().round_down(1s) + 1s - Clock.now())
    result = run_command("alarms van{period}{if lists_readings { " --readings" } else { "" }}")
    expect result.exit_code == if expected.is_empty() { 0 } else { 4 }

    report = run_command("report van{period}").stdout.lines().map(line => "{line}\n")
    if report.size == 1 {
      expect result.stdout == "Nothing was recorded.\n" and expected.is_empty()
    } else {
      expect result.stdout.starts_with(report[0] + report[4])
      expect result.stdout.ends_with("\nAlarms:        {expected.size}\n{expected.join("")}")
    }
  })
}

test "condensing changes no alarm, even with no margin" (flurries: Flurries) with scenarios {
  set_time_limit(120s)
  with_van("1M", "--margin 0s --warm-alarm 0s --cold-alarm 2m", () => {
    var all = steady(-480, -121, 4)
    for at, flurry in flurries {
      middle = 120 * (at - 1)
      all += flurry.map(((offset, heat)) => reading(middle + offset, heat.value))
      all += steady(middle + 3, middle + 118, 4)
    }

    _ = log_readings(all + steady(600, 840, 4))
    command = "alarms van --from 2027-01-06 --to 2027-01-07 --readings"
    before = run_command(command)
    _ = condense_everything()
    expect entries_on(-1)[0].count == 60 and entries_on(0).any(entry => entry.count == 60)
    expect run_command(command) == before
  })
}
