// Lines that fail their checksums, and the waits beside them.
import time
import server/scenarios { CommandResult, run_command, write_file }
import /src/day
import /src/helpers { reading, steady }
import /src/main { condense_everything, log_readings, report_today, with_van }
import ./shared/drawn { Level, Minute }
import ./shared/files { entries_on, raw_on }
import ./shared/output { figures, tally }
import ./shared/samples { morning }

// A line of a day's file, which is spoiled if it has no level.
data Written { at: Minute, level: Level? }

// The minutes in range and out of range, judged one at a time.
fn minutes_by_model(written: [Written]) -> (Int, Int) {
  var doubted_from = List<Minute>(), doubted_to = List<Minute>()
  for file in [written.filter(line => line.at < 0), written.filter(line => line.at >= 0)] {
    for place, line in file {
      if line.level is not none { continue }
      if file[..place].last_where(other => other.level is not none) is some(above) {
        doubted_from.push(above.at)
      }

      if file[place..].first_where(other => other.level is not none) is some(below) {
        doubted_to.push(below.at)
      }
    }
  }

  sound = written.filter(line => line.level is not none)
  var safe = 0, out_of_range = 0
  for start in -5..4 {
    before = sound.map(line => line.at).filter(at => at <= start).max() else continue
    after = sound.map(line => line.at).filter(at => at > start).min() else continue
    if after - before > 2 { continue }
    if sound.any(line => (line.at == before or line.at == after) and line.level == :warm) {
      out_of_range += 1
    } else if not doubted_from.has(before) and not doubted_to.has(after) {
      safe += 1
    }
  }

  (safe, out_of_range)
}

fn encode_written(written: [Written]) -> List<u8> {
  written
    .flat_map(line => day.encode([reading(line.at, line.level?.value else 12)]))
    .replace(" 12 ", " 1? ")
}

test "a report warns of damage, and doesn't count the lost time as safe" with scenarios {
  with_van("1M", () => {
    write_file(
      "van/2027-01-07.day",
      day.encode(steady(0, 1, 4) + steady(1, 4, 45) + steady(4, 6, 4)).replace(" 45 ", " 5 "),
    )
    result = run_command(report_today)
    expect result.exit_code == 1
    expect result.stdout.starts_with("Warning: 2027-01-07.day has 3 damaged lines")
    expect result.stdout.contains("In range:      1m0s\n")
  })
}

test "the wait around a damaged line is unrecorded" with scenarios {
  with_van("1M", () => {
    write_file(
      "van/2026-03-02.day",
      """
        07:59:00 5 c9161b7c
        08:00:00 5 6398aac2
        08:01:00 1? adc74b8b
        08:02:00 5 2e500bc9
        08:03:00 5 e50cd86c

        """,
    )
    expect run_command("report van --from 2026-03-02 --to 2026-03-02") == CommandResult {
      exit_code: 1,
      stdout: """
        Warning: 2026-03-02.day has 1 damaged line, so readings may be missing.
        Period:        2026-03-02T00:00:00Z to 2026-03-03T00:00:00Z
        Range:         2 to 8
        In range:      2m0s
        Out of range:  0s
        Unrecorded:    23h58m0s
        Readings:      4 (min 5, max 5, mean 5)
        Kept raw:      4

        Nothing recorded:
          2026-03-02T00:00:00Z to 2026-03-02T07:59:00Z, 7h59m0s
          2026-03-02T08:00:00Z to 2026-03-02T08:02:00Z, 2m0s
          2026-03-02T08:03:00Z to 2026-03-03T00:00:00Z, 15h57m0s

        """,
    }
  })
}

test "a damaged line's wait may cross midnight, and stays out of range if it was" with scenarios {
  with_van("1M", () => {
    write_file("van/2026-03-01.day", "23:58:00 5 b064f2eb\n23:59:00 5 7b38214e\n")
    write_file(
      "van/2026-03-02.day",
      """
        00:00:00 1? 186700cb
        00:01:00 5 131cdb7f
        00:02:00 5 9588a9d1
        00:03:00 12 298f1a56
        00:04:00 1? 75217562
        00:05:00 5 888d9969

        """,
    )
    expect run_command("report van --from 2026-03-01 --to 2026-03-02") == CommandResult {
      exit_code: 1,
      stdout: """
        Warning: 2026-03-02.day has 2 damaged lines, so readings may be missing.
        Period:        2026-03-01T00:00:00Z to 2026-03-03T00:00:00Z
        Range:         2 to 8
        In range:      2m0s
        Out of range:  3m0s
        Unrecorded:    47h55m0s
        Readings:      6 (min 5, max 12, mean 6.1667)
        Kept raw:      6

        Excursions:
          2026-03-02T00:02:00Z to 2026-03-02T00:05:00Z, 3m0s, up to 12

        Nothing recorded:
          2026-03-01T00:00:00Z to 2026-03-01T23:58:00Z, 23h58m0s
          2026-03-01T23:59:00Z to 2026-03-02T00:01:00Z, 2m0s
          2026-03-02T00:05:00Z to 2026-03-03T00:00:00Z, 23h55m0s

        """,
    }
  })
}

test "damage in the day before or after a period takes the wait that crosses into it"
    with scenarios {
  with_van("1M", () => {
    write_file("van/2027-01-06.day", concat([day.encode([reading(-1, 4)]), "?\n"]))
    write_file("van/2027-01-07.day", day.encode([reading(1, 4), reading(1439, 4)]))
    write_file("van/2027-01-08.day", concat(["?\n", day.encode([reading(1441, 4)])]))
    expect run_command(report_today).stdout.contains("In range:      0s\n")
  })
}

test "a day with a damaged line is condensed, and that wait stays unrecorded" with scenarios {
  with_van("48K", () => {
    all = steady(0, 500, 4) + [reading(500, 12)] + steady(501, 1000, 4)
    write_file("van/2027-01-07.day", day.encode(all).replace(" 12 ", " 1? "))
    expect log_readings([reading(1440, 4)]) == tally(1, 0)
    expect raw_on(0) == [reading(499, 4), reading(501, 4)] + steady(984, 1000, 4)
    report = run_command(report_today).stdout
    expect report.starts_with("Warning: 2027-01-07.day has 1 damaged line,")
    expect report.contains("In range:      16h37m0s\n")
    expect report.contains("  2027-01-07T08:19:00Z to 2027-01-07T08:21:00Z, 2m0s\n")
  })
}

test "no wait beside a damaged line is in range, before or after condensing" (
  drawn: [Written],
  is_in_order: Bool,
) with scenarios {
  set_time_limit(120s)
  with_van("48K", "--margin 0s", () => {
    // Each day also has a calm stretch far from midnight, so that condensing frees a block.
    written = if is_in_order { drawn.sorted_by(line => line.at) } else { copy drawn }
    evening = encode_written(written.filter(line => line.at < 0))
    night = encode_written(written.filter(line => line.at >= 0))
    write_file("van/2027-01-06.day", day.encode(morning(-1, 4)) + evening)
    write_file("van/2027-01-07.day", night + day.encode(steady(600, 840, 4)))

    (safe, out_of_range) = minutes_by_model(written)
    totals = "In range:      {time.format_duration(1m * (2 * 239 + safe))}\n"
      + "Out of range:  {time.format_duration(1m * out_of_range)}\n"
    report = "report van --from 2027-01-06 --to 2027-01-07"
    before = run_command(report)
    expect before.stdout.contains(totals)

    expect condense_everything() == tally(0, 0)
    expect entries_on(-1)[0].count == 60 and entries_on(0).any(entry => entry.count == 60)
    expect figures(run_command(report)) == figures(before)
  })
}
