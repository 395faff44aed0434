// The clinic's own clock, which `--utc-offset` sets.
import time
import server/scenarios { CommandResult, run_command, write_file }
import /src/day
import /src/helpers { lines, minute, reading }
import /src/main { condense_everything, log_readings, report_today, setup, with_alarms, with_van }
import /src/readings { Temperature, format_time }
import ./shared/drawn { Drawn, Flurry, Midnight, Setting }
import ./shared/files { entries_on, expect_file }
import ./shared/output { figures, tally }
import ./shared/samples { calm_values }

const split_warning = "Warning: the period begins or ends within a summary that was made under "
  + "another offset, so its readings can't be counted.\n"

table Zone  | text: Str | minutes: Int {
  westmost  | "-12:00"  | -720
  st_johns  | "-03:30"  | -210
  just_west | "-00:01"  | -1
  just_east | "+00:01"  | 1
  india     | "+05:30"  | 330
  nepal     | "+05:45"  | 345
  brisbane  | "+10:00"  | 600
  eastmost  | "+14:00"  | 840
}

// The options for a period between these days.
fn period_options(first: Midnight?, last: Midnight) -> Text {
  from = first.map(number => "--from {time.date(minute(1440 * min(number, last)))} ") else ""
  "{from}--to {time.date(minute(1440 * last))}"
}

fn with_suffix(result: CommandResult, zone: Zone) -> CommandResult {
  CommandResult {
    ..result,
    stdout: result.stdout.replace("Z", zone.text),
    stderr: result.stderr.replace("Z", zone.text),
  }
}

// What `alarms` lists for the whole history, with each time put back into UTC.
fn alarms_in_utc() -> List<Text> {
  text = run_command("alarms van --readings").stdout.cut_text("Warm alarm:").1 else ""
  text.replace(",", " ").words().map(word => time.parse(word).map(format_time) else copy word)
}

test "every time that's shown is local, over the whole history" with scenarios {
  with_van("1M", "--warm-alarm 3m", () => {
    _ = log_readings([reading(0, 4), reading(1, 9), reading(2, 10)])
    _ = run_command("{setup} --budget 1M --utc-offset -03:30")
    expect log_readings([reading(3, 4), reading(10, 4)]).stderr
      == "fridge: ALARM: a warm spell that began at 2027-01-06T20:30:00-03:30 has lasted long "
        + "enough to spoil the medicine.\n"
    expect_file("2027-01-07", [(0, 4), (1, 9), (2, 10), (3, 4), (10, 4)].map(((at, value)) => {
      reading(at, Temperature(value))
    }))

    // The simulated clock starts on 2027-03-01, just after 09:00 in UTC.
    period = "Period:        2027-01-06T20:30:00-03:30 to 2027-03-01T05:30:"
    report = run_command("report van").stdout
    expect report.starts_with(period) and not report.contains("Z")
    expect report.contains("""
      Excursions:
        2027-01-06T20:30:00-03:30 to 2027-01-06T20:33:00-03:30, 3m0s, up to 10

      Nothing recorded:
        2027-01-06T20:33:00-03:30 to 2027-01-06T20:40:00-03:30, 7m0s

      """)

    alarms = run_command("alarms van --readings").stdout
    expect alarms.starts_with(period) and not alarms.contains("Z")
    expect alarms.ends_with("""
      Alarms:        1
        2027-01-06T20:30:00-03:30 to 2027-01-06T20:33:00-03:30, 3m0s, up to 10
          2027-01-06T20:31:00-03:30 9
          2027-01-06T20:32:00-03:30 10

      """)
  })
}

test "a van east of Greenwich is reported by its own clock, and then by a western one"
    with scenarios {
  with_van("1M", "--warm-alarm 3m --utc-offset +05:30", () => {
    input = """
      2026-03-01T18:26:00Z 5
      2026-03-01T18:27:00Z 7
      2026-03-01T18:28:00Z 9
      2026-03-01T18:29:00Z 11
      2026-03-02T00:00:00+05:30 10
      2026-03-01T18:31:00Z 6
      2026-03-01T18:32:00Z 4
      2026-03-02T02:58:00Z 3
      2026-03-02T02:59:00Z 4
      2026-03-02T03:00:00Z 5
      2026-03-02T03:01:00Z 3

      """
    expect run_command("log van", input: input) == CommandResult {
      ..tally(11, 0),
      exit_code: 4,
      stderr: "fridge: ALARM: a warm spell that began at 2026-03-01T23:57:00+05:30 has lasted "
        + "long enough to spoil the medicine.\n",
    }

    expect run_command("{setup} --budget 2M") == CommandResult {}
    expect run_command("report van --from 2026-03-02 --to 2026-03-02") == CommandResult {
      stdout: """
        Period:        2026-03-02T00:00:00+05:30 to 2026-03-03T00:00:00+05:30
        Range:         2 to 8
        In range:      4m0s
        Out of range:  1m0s
        Unrecorded:    23h55m0s
        Readings:      7 (min 3, max 10, mean 5)
        Kept raw:      7

        Excursions:
          2026-03-02T00:00:00+05:30 to 2026-03-02T00:01:00+05:30, 1m0s, up to 10

        Nothing recorded:
          2026-03-02T00:02:00+05:30 to 2026-03-02T08:28:00+05:30, 8h26m0s
          2026-03-02T08:31:00+05:30 to 2026-03-03T00:00:00+05:30, 15h29m0s

        """,
    }

    wrong = run_command("{setup} --budget 2M --utc-offset +14:01")
    expect wrong.exit_code == 2 and wrong.stdout == "" and wrong.stderr.contains("--utc-offset")
    expect run_command("alarms van --from 2026-03-02 --to 2026-03-02 --readings") == CommandResult {
      exit_code: 4,
      stdout: """
        Period:        2026-03-02T00:00:00+05:30 to 2026-03-03T00:00:00+05:30
        Unrecorded:    23h55m0s
        Warm alarm:    3m0s above 8
        Cold alarm:    off
        Alarms:        1
          2026-03-01T23:57:00+05:30 to 2026-03-02T00:01:00+05:30, 4m0s, up to 11
            2026-03-01T23:58:00+05:30 9
            2026-03-01T23:59:00+05:30 11
            2026-03-02T00:00:00+05:30 10

        """,
    }

    expect run_command("{setup} --budget 2M --utc-offset -03:00") == CommandResult {}
    expect run_command("report van --from 2026-03-01 --to 2026-03-01") == CommandResult {
      stdout: """
        Period:        2026-03-01T00:00:00-03:00 to 2026-03-02T00:00:00-03:00
        Range:         2 to 8
        In range:      4m0s
        Out of range:  4m0s
        Unrecorded:    23h52m0s
        Readings:      9 (min 3, max 11, mean 6.5556)
        Kept raw:      9

        Excursions:
          2026-03-01T15:27:00-03:00 to 2026-03-01T15:31:00-03:00, 4m0s, up to 11

        Nothing recorded:
          2026-03-01T00:00:00-03:00 to 2026-03-01T15:26:00-03:00, 15h26m0s
          2026-03-01T15:32:00-03:00 to 2026-03-01T23:58:00-03:00, 8h26m0s

        """,
    }
  })
}

test "a local day warns of the files within 24 hours of it, by their UTC names" with scenarios {
  (offset, dates) = each(("+00:01", ["05", "06", "07", "08"]), ("-00:01", ["06", "07", "08", "09"]))
  with_van("1M", "--cold-alarm 1h --utc-offset {offset}", () => {
    for number in 4..=10 { write_file("van/2027-01-{number.zero_pad(2)}.day", "?\n") }
    warnings = dates.map(date => {
      "Warning: 2027-01-{date}.day has 1 damaged line, so readings may be missing.\n"
    })

    result = run_command("{each("report", "alarms")} van --from 2027-01-07 --to 2027-01-07")
    expect result.exit_code == 1 and result.stdout.starts_with(warnings.join("") + "Period:")
  })
}

test "a period that would split an older summary has its times, but no count" with scenarios {
  with_van("1M", "--warm-alarm 1h", () => {
    // The summary's last reading is the first of 8 January at +05:30.
    summary = reading(1109, 4).merged(reading(1110, 6))
    write_file("van/2027-01-07.day", day.encode([summary, reading(1111, 5)]))
    expect run_command("{setup} --budget 1M --utc-offset +05:30") == CommandResult {}
    expect run_command(report_today) == CommandResult {
      exit_code: 1,
      stdout: split_warning + """
        Period:        2027-01-07T00:00:00+05:30 to 2027-01-08T00:00:00+05:30
        Range:         2 to 8
        In range:      1m0s
        Out of range:  0s
        Unrecorded:    23h59m0s
        Readings:      unknown
        Kept raw:      0

        Nothing recorded:
          2027-01-07T00:00:00+05:30 to 2027-01-07T23:59:00+05:30, 23h59m0s

        """,
    }

    next = run_command("report van --from 2027-01-08").stdout
    expect next.starts_with(split_warning)
    expect next.contains("Readings:      unknown\nKept raw:      1\n")

    // A period that has all of the summary isn't affected, and nor is `alarms`.
    both = run_command("report van --from 2027-01-07 --to 2027-01-08")
    expect both.exit_code == 0 and both.stdout.contains("Readings:      3 (min 4, max 6, mean 5)\n")
    expect run_command("alarms van --from 2027-01-08").exit_code == 0
  })
}

test "a summary of an hour that local midnight halves gives no count" with scenarios {
  with_van("16M", () => {
    write_file("van/2026-03-01.day", "18:00:00 18:59:00 4 6 300 60 39ea4bfb\n")
    expect run_command("{setup} --budget 16M --utc-offset +05:30") == CommandResult {}
    expect run_command("report van --from 2026-03-02 --to 2026-03-02") == CommandResult {
      exit_code: 1,
      stdout: split_warning + """
        Period:        2026-03-02T00:00:00+05:30 to 2026-03-03T00:00:00+05:30
        Range:         2 to 8
        In range:      29m0s
        Out of range:  0s
        Unrecorded:    23h31m0s
        Readings:      unknown
        Kept raw:      0

        Nothing recorded:
          2026-03-02T00:29:00+05:30 to 2026-03-03T00:00:00+05:30, 23h31m0s

        """,
    }
  })
}

// The readings are near the local midnights, or near those that part the files.
test "a van with an offset answers as one in Greenwich does, if their clocks read the same" (
  drawn: [(Drawn, Bool)],
  zone: Zone,
  setting: Setting,
  has_long_gap: Bool,
  first: Midnight?,
  last: Midnight,
) with scenarios {
  set_time_limit(120s)
  options = "--warm-alarm {setting.option} --cold-alarm 0s"
    + if has_long_gap { " --max-gap 24h" } else { "" }
  with_van("1M", "{options} --utc-offset {zone.text}", () => {
    _ = run_command("setup greenwich --low 2 --high 8 --budget 1M {options}")
    input = lines(drawn.map(((one, is_near_file_end)) => {
      shift = if is_near_file_end { zone.minutes } else { 0 }
      reading(1440 * one.midnight + one.offset + shift, one.heat.value)
    }))

    expect run_command("log van", input: input.replace("Z", zone.text))
      == with_suffix(run_command("log greenwich", input: input), zone)
    for command in ["report", "alarms --readings"] {
      expect run_command("{command} van {period_options(first, last)}")
        == with_suffix(run_command("{command} greenwich {period_options(first, last)}"), zone)
    }
  })
}

test "changing the offset changes no alarm" (drawn: [Drawn], zone: Zone, setting: Setting)
    with scenarios {
  set_time_limit(120s)
  with_alarms(setting, :short, () => {
    // Some of the readings come late for a summary.
    write_file("van/2027-01-07.day", day.encode([reading(2, 4).merged(reading(59, 6))]))
    _ = log_readings(drawn.map(each => each.reading()))
    before = alarms_in_utc()
    expect run_command("{setup} --budget 1M --utc-offset {zone.text}") == CommandResult {}
    expect alarms_in_utc() == before and not before.is_empty()
  })
}

test "condensing changes no figure of a local day, and a later offset never gets a wrong one" (
  flurry: Flurry,
  zone: Zone,
  later: Zone,
) with scenarios {
  set_time_limit(120s)
  with_van("1M", "--margin 0s --utc-offset {zone.text}", () => {
    // There are hours of calm around the midnights of both offsets, and a flurry at the first.
    var all = flurry.map(((offset, heat)) => reading(offset - zone.minutes, heat.value))
    for each in [zone, later] {
      all += List.filled_by(600, i => reading(i - 300 - each.minutes, calm_values[i % 3]))
    }

    _ = log_readings(all)
    _ = run_command("setup roomy --low 2 --high 8 --budget 1M")
    _ = run_command("log roomy", input: lines(all))
    _ = condense_everything()
    kept = entries_on(-1) + entries_on(0)
    expect kept.any(entry => entry.count >= 60)

    for each in [zone, later] {
      edge = minute(-each.minutes)
      is_split = kept.any(entry => entry.first < edge <= entry.last)
      expect not is_split or (each != zone and each.minutes % 60 != 0)
      for folder in ["van", "roomy"] {
        _ = run_command("setup {folder} --low 2 --high 8 --budget 1M --utc-offset {each.text}")
      }

      for period in ["--to 2027-01-06", "--from 2027-01-07 --to 2027-01-07"] {
        var expected = figures(run_command("report roomy {period}"))
        if is_split {
          expected[5] = "Readings:      unknown"
          expected.insert(0, split_warning.trim_end())
        }

        result = run_command("report van {period}")
        expect figures(result) == expected
        expect result.exit_code == if is_split { 1 } else { 0 }
      }
    }
  })
}
