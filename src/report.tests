import ./helpers { days_of, midnight, minute, reading, steady, usual_rules }

const today = Period { from: time.date(midnight), to: time.date(midnight) }

fn report_on(all: [Entry], period: Period) -> Report {
  var report = Report(usual_rules, period)
  for day in days_of(all) {
    if period.needs(day.date) { report.add(day) }
  }

  report
}

test "a report lists excursions and unrecorded time" {
  all = steady(0, 10, 4)
    + [reading(10, 9), reading(11, 1.5)]
    + steady(12, 15, 4)
    + [reading(30, 12)]
  expect report_on(all, Period {}).finish(minute(60)) == """
    Period:        2027-01-07T00:00:00Z to 2027-01-07T01:00:00Z
    Range:         2 to 8
    In range:      11m0s
    Out of range:  3m0s
    Unrecorded:    46m0s
    Readings:      16 (min 1.5, max 12, mean 4.6562)
    Kept raw:      16

    Excursions:
      2027-01-07T00:09:00Z to 2027-01-07T00:12:00Z, 3m0s, down to 1.5, up to 9
      2027-01-07T00:30:00Z to 2027-01-07T00:30:00Z, 0s, up to 12

    Nothing recorded:
      2027-01-07T00:14:00Z to 2027-01-07T00:30:00Z, 16m0s
      2027-01-07T00:30:00Z to 2027-01-07T01:00:00Z, 30m0s

    """
}

test "a period with no readings is all unrecorded" {
  expect report_on([], Period {}).finish(midnight) == "Nothing was recorded.\n"
  expect report_on([], today).finish(midnight).contains("""
    In range:      0s
    Out of range:  0s
    Unrecorded:    24h0m0s
    Readings:      0
    """)
}

test "time across midnight is split between the days, and readings aren't" {
  all = [reading(-1, 9), reading(1, 4), reading(1439, 5), reading(1441, 4)]
  expect report_on(all, today).finish(midnight).contains("""
    In range:      1m0s
    Out of range:  1m0s
    Unrecorded:    23h58m0s
    Readings:      2 (min 4, max 5, mean 4.5)
    """)
}

test "a lone reading out of range at midnight is listed on its own day only" {
  listed = "Excursions:\n  2027-01-07T00:00:00Z to 2027-01-07T00:00:00Z, 0s, up to 9\n\n"
  expect report_on([reading(0, 9), reading(1440, 12)], today).finish(midnight).contains(listed)
}

test "an excursion doesn't name a limit that was only reached" {
  all = [reading(0, 9), reading(0, 2), reading(10, 1), reading(10, 8)]
  text = report_on(all, today).finish(midnight)
  expect text.contains("0s, up to 9\n") and text.contains("0s, down to 1\n")
}

test "a summary's readings are counted, but not as raw" {
  all = [reading(0, 3).merged(reading(1, 5)), reading(2, 7)]
  expect report_on(all, today)
    .finish(midnight)
    .contains("Readings:      3 (min 3, max 7, mean 5)\nKept raw:      1\n")
}

test "a clock that's behind the readings hides none of them" {
  expect report_on(steady(0, 3, 9), Period {})
    .finish(Moment.epoch())
    .contains("Out of range:  2m0s")
}

test "a period can span all the years that a reading can have" {
  period = Period { from: time.Date.of(0, 1, 1), to: time.Date.of(9999, 12, 31) }
  expect report_on([], period).finish(midnight).contains("Unrecorded:    87658200h0m0s")
}

// Few times and values, on both sides of midnight, so that ties and near misses are common.
type Minute = Int where -6 <= it <= 6

table Level | value: Temperature {
  cold      | 1
  cool      | 2
  mild      | 8
  warm      | 9
}

test "the totals match a model that judges each minute" (drawn: [(Minute, Level)]) {
  all = drawn.map(((at, level)) => reading(at, level.value))
  var safe = 0m, out_of_range = 0m
  for start in 0..6 {
    before = drawn.map(each => each.0).filter(at => at <= start).max() else continue
    after = drawn.map(each => each.0).filter(at => at > start).min() else continue
    if after - before > 2 { continue }
    if drawn.any(((at, level)) => (at == before or at == after) and level is :cold | :warm) {
      out_of_range += 1m
    } else {
      safe += 1m
    }
  }

  report = report_on(all, today)
  expect report.ledger?.safe == safe and report.ledger?.out_of_range == out_of_range
  expect (report.total?.count else 0) == Set.of(drawn.filter(each => each.0 >= 0)).size
}

test "a damaged line beside a reading within a summary leaves none of the summary in range" {
  summary = day.encode([reading(0, 4).merged(reading(59, 6))])
  late = day.encode([reading(11, 7)])
  var report = Report(usual_rules, Period {})
  report.add(day.decode(time.date(midnight), concat([summary, late, "?\n"])))
  expect report.finish(midnight).contains("""
    Period:        2027-01-07T00:00:00Z to 2027-01-07T00:59:00Z
    Range:         2 to 8
    In range:      0s
    Out of range:  0s
    Unrecorded:    59m0s
    """)
}
