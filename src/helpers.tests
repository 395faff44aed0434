// Short ways for the tests to write times and readings.
import ./day { Day }
import ./readings { Entry, Temperature, format_degrees, format_time }
import ./rules { Rules }

pub const midnight = Moment.from_seconds(1_799_280_000)  // The start of 2027-01-07.

pub fn minute(n: Int) -> Moment { midnight + 1m * n }

pub fn reading(at_minute: Int, value: Temperature) -> Entry { Entry.raw(minute(at_minute), value) }

// A reading of `value` for each minute from `from` up to, but not including, `to`.
pub fn steady(from: Int, to: Int, value: Temperature) -> List<Entry> {
  List.filled_by(to - from, i => reading(from + i, value))
}

// The readings as they arrive on standard input.
pub fn lines(all: [Entry]) -> Text {
  all.map(one => "{format_time(one.first)} {format_degrees(one.min)}\n").join("")
}

pub const usual_rules = Rules { low: 2, high: 8, max_gap: 2m, margin: 3m, budget: 1 << 20 }

// The days that these readings make, oldest first.
pub fn days_of(all: [Entry]) -> List<Day> {
  var days = List<Day>()
  for same_day in all.sorted_by(one => one.date()).chunks_by(one => one.date()) {
    var day = Day(same_day[0].date())
    for one in same_day { _ = day.add(one) }
    days.push(day)
  }

  days
}
