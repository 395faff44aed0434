import ./day { Day }
import ./helpers { days_of, midnight, minute, reading, steady, usual_rules }
import ./readings { Degrees, Temperature }
import ./report { Period, Report }

fn summary(from: Int, to: Int) -> Entry {
  count = to - from
  Entry {
    first: minute(from),
    last: minute(to - 1),
    min: 4,
    max: 4,
    sum: Degrees.units(40_000 * count),
    count,
  }
}

fn condense_alone(entries: [Entry]) -> List<Entry> {
  condense(usual_rules, entries, entries, [], [])
}

test "a calm stretch becomes a summary for each hour" {
  expect condense_alone(steady(30, 150, 4))
    == [summary(30, 60), summary(60, 120), summary(120, 150)]
}

test "a summary also ends at local midnight" {
  (utc_offset, at) = each((330, 1110), (-210, 210), (1, 1439), (-719, 719))
  hour = at / 60 * 60
  entries = steady(hour - 60, hour + 60, 4)
  expect condense(Rules { ..usual_rules, utc_offset }, entries, entries, [], []) == [
    summary(hour - 60, hour),
    summary(hour, at),
    if at + 1 == hour + 60 { reading(at, 4) } else { summary(at, hour + 60) },
  ]
}

test "a summary from before the offset takes in late readings on both sides of local midnight" {
  rules = Rules { ..usual_rules, utc_offset: 330 }
  all = [summary(1080, 1140), reading(1090, 8), reading(1130, 7)]
  expect condense_days(rules, days_of(all), [])[0].entries()
    == [all[0].merged(all[1]).merged(all[2])]
}

test "a summary doesn't reach across a gap" {
  expect condense_alone(steady(0, 5, 4) + steady(7, 9, 4)) == [summary(0, 5), summary(7, 9)]
}

test "a wait of just the allowed gap doesn't end a summary" {
  expect condense_alone([reading(0, 4), reading(2, 4)]) == [reading(0, 4).merged(reading(2, 4))]
}

test "an excursion keeps its readings, and those within the margin" {
  excursion = steady(10, 12, each(9, 1))
  expect condense_alone(steady(0, 10, 4) + excursion + steady(12, 20, 4))
    == [summary(0, 7)] + steady(7, 10, 4) + excursion + steady(12, 15, 4) + [summary(15, 20)]
}

test "the margin reaches across midnight" {
  entries = steady(0, 10, 4)
  expect condense(usual_rules, entries, [reading(-1, 9)] + entries, [], [])
    == steady(0, 3, 4) + [summary(3, 10)]
}

test "the latest readings stay raw, in case an excursion comes next" {
  entries = steady(0, 10, 4)
  expect condense(usual_rules, entries, entries, [reading(9, 4)], [])
    == [summary(0, 6)] + steady(6, 10, 4)
}

test "a day still reads back after the clock has gone over the same minutes three times" {
  var days = days_of(steady(10, 21, 4))
  for (arriving, latest) in [
    (steady(0, 0, 4), reading(40, 4)),
    (steady(12, 23, 5), reading(7, 4)),
    (steady(9, 10, 7) + steady(15, 16, 7), reading(25, 4)),
  ] {
    for one in arriving + [latest] { expect days[0].add(one) == :new }
    days = condense_days(usual_rules, days, [latest])
  }

  expect days[0].entries().sum(entry => entry.count) == 27
}

// The sender's clock moves by a few minutes at a time, and sometimes backward.
type Move = Int where -4 <= it <= 3

table Level | value: Temperature {
  cold      | 1
  low       | 2
  mild      | 4
  fine      | 5
  high      | 8
  warm      | 9
}

type Step = tick(Level) | jump(Move, Level) | calm_run | condense_all
type MarginMinutes = Int where 0 <= it <= 3

// What a report says, apart from how many readings are raw.
fn figures(rules: Rules, days: [Day], period: Period = Period {}) -> List<Text> {
  var report = Report(rules, period)
  for each in days { report.add(each) }
  text = report.finish(midnight)
  text.lines().filter(line => not line.starts_with("Kept raw")).map(line => copy line)
}

// Condenses each day, and reads it back from its file.
fn condense_days(rules: Rules, days: [Day], recent: [Entry]) -> List<Day> {
  nearby = days.flat_map(each => each.entries())
  days.map(each => {
    condensed = condense(rules, each.entries(), nearby, recent, each.beside_damage())
    day.decode(each.date, each.encode_with(condensed))
  })
}

test "condensing changes no figure, and no reading can then be counted again" (
  steps: List<Step>,
  margin: MarginMinutes,
) {
  rules = Rules { ..usual_rules, margin: 1m * margin }
  var days = List<Day>(), sent = List<Entry>(), at = -8
  for step in steps + [:condense_all] {
    arriving: List<Entry> = match step {
      :tick(level) => [reading(at + 1, level.value)]
      :jump(move, level) => [reading(at + move, level.value)]
      :calm_run => steady(at + 1, at + 6, 4)
      :condense_all => {
        condensed = condense_days(rules, days, sent.last_items(1))
        expect figures(rules, condensed) == figures(rules, days)
        days = condensed
        []
      }
    }

    for one in arriving {
      at = (one.first - midnight) / 1m
      place = days.partition_point(each => each.date < one.date())
      if days.get(place)?.date != one.date() { days.insert(place, Day(one.date())) }
      _ = days[place].add(one)
      sent.push(one)
    }
  }

  expect sent.all(one => days.any(each => each.holds(one)))
  kept = days.flat_map(each => each.entries())
  expect sent.all(one => 2 <= one.min <= 8 or kept.has(one))
}

// Few times, so that entries often overlap, as they do once the sender's clock has been set back.
type Start = Int where 0 <= it <= 9
type Length = Int where 0 <= it <= 4

test "condensing entries that overlap changes no figure" (drawn: [(Start, Length, Level)]) {
  rules = Rules { ..usual_rules, margin: 0s }
  made = drawn.map(((start, length, level)) => {
    one = reading(start, level.value)
    if length > 0 and rules.is_calm(one) {
      one.merged(reading(start + length, level.value))
    } else {
      one
    }
  })

  file = day.encode(made.sorted_by(entry => (entry.first, entry.is_raw())))
  days = [day.decode(reading(0, 4).date(), file)]
  for latest in 0..14 {
    expect figures(rules, condense_days(rules, days, [reading(latest, 4)])) == figures(rules, days)
  }
}

// A local midnight falls among the entries, and some summaries were made before it was chosen.
test "condensing entries that overlap changes no figure on either side of a local midnight" (
  drawn: [(Start, Length, Level)],
  edge: Start,
  latest: Start?,
) {
  rules = Rules { ..usual_rules, margin: 0s, utc_offset: -edge }
  date = reading(0, 4).date()
  file = drawn
    .sorted_by(line => -line.1)
    .flat_map(((start, length, level)) => line_of(start, length, level))
  days = [day.decode(date, file)]
  condensed = condense_days(rules, days, if latest is some(at) { [reading(at, 4)] } else { [] })
  for period in [
    Period { to: date.plus_days(-1), offset: -edge },
    Period { from: date, offset: -edge },
  ] {
    expect figures(rules, condensed, period) == figures(rules, days, period)
  }
}

// A line of a file. It's a summary if it has a length, and it's spoiled if it has no level.
fn line_of(start: Start, length: Length, level: Level?) -> List<u8> {
  value = level?.value else return concat(["?\n"])
  one = reading(start, value)
  is_summary = length > 0 and usual_rules.is_calm(one)
  day.encode([if is_summary { one.merged(reading(start + length, value)) } else { one }])
}

test "condensing a file with damaged, stale and overlapping lines changes no figure" (
  drawn: [(Start, Length, Level?)],
  next: Start,
) {
  rules = Rules { ..usual_rules, margin: 0s }

  // Longer entries come first, since the logger never adds one that covers an earlier line.
  file = drawn
    .sorted_by(line => -line.1)
    .flat_map(((start, length, level)) => line_of(start, length, level))
  var days = [day.decode(reading(0, 4).date(), file)]
  var condensed = condense_days(rules, days, [])
  expect figures(rules, condensed) == figures(rules, days)
  expect condensed[0].damaged() == days[0].damaged()

  // A damaged line at the end is still there, above the next reading.
  _ = days[0].add(reading(next + 14, 4))
  _ = condensed[0].add(reading(next + 14, 4))
  expect figures(rules, condensed) == figures(rules, days)
}
