// Readings of several days that arrive mixed together.
import unix { FileControl }
import server/scenarios { CommandResult, remove_file, run_command, start_command, wait }
import /src/day
import /src/helpers { lines, minute, reading, steady }
import /src/main { log_readings, with_alarms, with_van }
import ./shared/drawn { Order, Setting, Weather, in_order_of, readings_of }
import ./shared/files { daily_counts, entries_on, leave_free }
import ./shared/output { alarm_line, tally }
import ./shared/samples { every_few_seconds, lines_without_newlines, time_of }

// The bytes that have been read and written so far.
fn traffic() -> (Int, Int) {
  (
    Fs.read.calls.sum(call => if call.result is :ok(contents) { contents.size } else { 0 })
      + Disk.read_at.calls.sum(call => if call.result is :ok(size) { size } else { 0 }),
    Disk.write_at.calls.sum(call => call.args.data.size)
      + FileControl.append.calls.sum(call => call.args.data.size),
  )
}

type DayCount = Int where 2 <= it <= 4

test "two days that alternate make one alarm across midnight" with scenarios {
  with_van("16M", "--warm-alarm 5m", () => {
    input = """
      2026-03-01T23:55:00Z 5
      2026-03-02T00:00:00Z 12
      2026-03-01T23:56:00Z 5
      2026-03-02T00:01:00Z 9
      2026-03-01T23:57:00Z 9
      2026-03-02T00:02:00Z 6
      2026-03-01T23:58:00Z 11
      2026-03-02T00:03:00Z 5
      2026-03-01T23:59:00Z 10
      2026-03-02T00:04:00Z 4
      2026-03-01T23:57:00Z 9

      """
    expect run_command("log van", input: input) == CommandResult {
      ..tally(10, 1),
      exit_code: 4,
      stderr: alarm_line("warm", time_of("2026-03-01T23:56:00Z")),
    }

    expect run_command("alarms van --from 2026-03-01 --to 2026-03-02 --readings") == CommandResult {
      exit_code: 4,
      stdout: """
        Period:        2026-03-01T00:00:00Z to 2026-03-03T00:00:00Z
        Unrecorded:    47h51m0s
        Warm alarm:    5m0s above 8
        Cold alarm:    off
        Alarms:        1
          2026-03-01T23:56:00Z to 2026-03-02T00:02:00Z, 6m0s, up to 12
            2026-03-01T23:57:00Z 9
            2026-03-01T23:58:00Z 11
            2026-03-01T23:59:00Z 10
            2026-03-02T00:00:00Z 12
            2026-03-02T00:01:00Z 9

        """,
    }

    // A line that's too long comes next, and then two more readings.
    _ = run_command(
      "log van",
      input: lines_without_newlines() + "\n2026-03-02T10:00:00Z 4\n2026-03-02T10:01:00Z 6\n",
    )
    expect run_command("report van --from 2026-03-02 --to 2026-03-02") == CommandResult {
      stdout: """
        Period:        2026-03-02T00:00:00Z to 2026-03-03T00:00:00Z
        Range:         2 to 8
        In range:      3m0s
        Out of range:  2m0s
        Unrecorded:    23h55m0s
        Readings:      7 (min 4, max 12, mean 6.5714)
        Kept raw:      7

        Excursions:
          2026-03-02T00:00:00Z to 2026-03-02T00:02:00Z, 2m0s, up to 12

        Nothing recorded:
          2026-03-02T00:04:00Z to 2026-03-02T10:00:00Z, 9h56m0s
          2026-03-02T10:01:00Z to 2026-03-03T00:00:00Z, 13h59m0s

        """,
    }
  })
}

test "if one of two mixed days stops the logger, the other's alarm is still announced"
    with scenarios {
  with_alarms(:at_once, :off, () => {
    _ = log_readings([reading(0, 4)])
    remove_file("van/spare")
    leave_free(40)  // That's two lines.
    result = log_readings([10, 1440, 11].map(at => reading(at, 9)))
    expect result.exit_code == 3 and result.stderr.contains(alarm_line("warm", minute(10)))
    expect entries_on(0).size == 3 and entries_on(1).is_empty()
  })
}

test "a day that was let go is read again, and still counts toward its spell" with scenarios {
  set_time_limit(120s)
  with_van("16M", "--warm-alarm 24h", () => {
    // More readings come between the first day's than the logger keeps an idle day for.
    first = steady(-1, 0, 9)
    between = every_few_seconds(51_000, 1, _ => true)
    last = [1440, -1, -2].map(at => reading(at, 9))
    expect log_readings(first + between + last) == CommandResult {
      ..tally(between.size + 3, 1),
      exit_code: 4,
      stderr: alarm_line("warm", minute(-1)) + alarm_line("warm", minute(-2)),
    }
  })
}

test "in any order, at any pace and on any budget, reads and writes keep in step with the input" (
  order: Order,
  day_count: DayCount,
  weather: Weather,
  is_line_by_line: Bool,
  has_low_budget: Bool,
  alarm: Setting,
) with scenarios {
  set_time_limit(120s)
  with_van(if has_low_budget { "48K" } else { "16M" }, "--warm-alarm {alarm.option}", () => {
    // Each day has the five hours around noon.
    all = readings_of(List.filled(day_count, weather))
      .filter(one => 570m <= one.first - one.date().start_of_day() < 870m)
    process = start_command("log van")
    for piece in in_order_of(order, all).chunks(if is_line_by_line { 1 } else { all.size }) {
      process.type_text(lines(piece))
      wait(1s)
    }

    process.close_input()
    _ = process.wait_for_exit(1h)
    (bytes_read, bytes_written) = traffic()
    expect process.stdout().starts_with("{daily_counts(day_count).sum()} saved")
    expect has_low_budget or daily_counts(day_count).sum() == all.size

    // Condensing reads each day with its neighbors, and may write it again each hour.
    size = day.encode(all).size
    expect size <= bytes_written <= 16 * 1024 + size * if has_low_budget { 8 } else { 2 }
    expect bytes_read <= size * if has_low_budget { 60 } else { 4 }
  })
}
