import ./helpers { minute, reading, steady }

fn after(arrivals: [Entry]) -> Set<Entry> {
  var recent = Recent()
  for one in arrivals { recent.note_arrival(one) }
  Set.of(recent.newest_and_last())
}

test "of readings in order, only the last is recent" {
  expect after([]).is_empty()
  expect after(steady(0, 5, 4) + [reading(2000, 4)]) == Set.of([reading(2000, 4)])
}

test "when the clock is set back, the newest and the last to arrive are both recent" {
  expect after(steady(10, 15, 4) + steady(0, 5, 4)) == Set.of([reading(14, 4), reading(4, 4)])
}

test "the reading before a jump of more than 30 days stays recent" {
  on_time = reading(30 * 1440, 4)
  too_late = Entry.raw(on_time.first + 1us, 4)
  expect after([reading(0, 4), on_time]) == Set.of([on_time])
  expect after([reading(0, 4), too_late]) == Set.of([reading(0, 4), too_late])
  expect after([reading(0, 4), reading(99_999, 4), reading(1, 4)])
    == Set.of([reading(99_999, 4), reading(1, 4)])
}

test "a day is held by the newest or last reading's margin, or else by a mixed day's" {
  var recent = Recent()
  recent.note_batch([reading(1439, 4), reading(3 * 1440 + 600, 4)])
  holds = List.filled_by(5, number => recent.hold_on(time.date(minute(1440 * number)), 15m))
  expect holds == [:mixed_day, :mixed_day, :nothing, :newest_or_last, :nothing]
}
