// Histories that several subjects log.
import time
import server/scenarios { CommandResult, run_command, write_file }
import /src/helpers { lines, minute, reading, steady }
import /src/main { setup }
import /src/readings { Entry, Temperature }

pub fn time_of(text: Str) -> Moment { time.parse(text) else panic("it's a time") }

// The first four hours of a day, which take two blocks until they're condensed.
pub fn morning(day_number: Int, value: Temperature) -> List<Entry> {
  steady(day_number * 1440, day_number * 1440 + 240, value)
}

pub const calm_values: List<Temperature> = [2, 4.5, 8]

// Two days that fill a budget of 48K, the first with an excursion.
pub fn full_history() -> List<Entry> {
  steady(0, 100, 4) + [reading(100, 9)] + steady(101, 240, 5) + morning(1, 4)
}

// So many readings of 5, so many seconds apart, from the start of a day. Those that `is_warm` picks
// by their second of the day are 9.
pub fn every_few_seconds(count: Int, step: Int, is_warm: fn(Int) -> Bool) -> List<Entry> {
  List.filled_by(count, i => {
    Entry.raw(minute(0) + 1s * (i * step), if is_warm(i * step % 86_400) { 9 } else { 5 })
  })
}

// Fifty minutes at 14, from a sensor that ends its lines with CR alone.
pub fn lines_without_newlines() -> Text { lines(steady(480, 530, 14)).replace("\n", "\r") }

// A folder from before there were alarms, whose last readings are warm.
pub fn write_old_folder() {
  write_file(
    "van/rules.json",
    `{"low":2.0000,"high":8.0000,"max_gap_seconds":120,"margin_seconds":900,"budget_bytes":1048576}`
      + "\n",
  )
  write_file(
    "van/2026-03-01.day",
    """
      08:00:00 08:59:00 4 6 300 60 efbd36be
      09:00:00 5 9fd40582
      09:01:00 9 5d3e9a0c
      09:02:00 9.5 2e8db07b
      09:03:00 5 1940772c
      17:58:00 6 9fb6495e
      17:59:00 9 c455876a
      18:00:00 10 bdd298d2

      """,
  )
}

// Turns on the old folder's alarms, and logs the days that followed it.
pub fn log_later_days() -> CommandResult {
  write_old_folder()
  expect run_command("{setup} --budget 1M --warm-alarm 30m --cold-alarm 4m") == CommandResult {}
  input = """
    2026-03-04T07:00:00Z 14
    2026-03-04T07:01:00Z 8
    2026-03-04T08:00:00Z 2
    2026-03-04T08:01:00Z 1.9
    2026-03-04T08:02:00Z 2
    2026-03-04T08:03:00Z -0.5
    2026-03-04T08:04:00Z 2
    2026-03-04T09:00:00Z 5
    2026-03-04T09:02:00Z 1
    2026-03-04T09:03:59Z 5
    2026-03-04T12:00:00Z 5
    2026-03-04T12:01:00Z 9
    2026-03-04T13:00:00Z 5
    2026-03-05T23:57:00Z 0
    2026-03-05T23:59:00Z 1
    2026-03-06T00:02:00Z 1.5

    """
  run_command("log van", input: input)
}
