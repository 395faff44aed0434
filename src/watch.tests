import ./helpers { minute, reading, steady, usual_rules }
import ./model { model_gains }
import ./readings { Temperature }
import ./timeline

const both_on = Rules { ..usual_rules, warm_alarm: 3m, cold_alarm: 0s }

// The alerts that the last of these readings gives.
fn last_alerts(all: [Entry]) -> List<Alert> {
  var watch = Watch(both_on)
  for one in all[..all.size - 1] { _ = watch.add(one) }
  watch.add(all[all.size - 1])
}

fn warm_since(at_minute: Int) -> Alert { Alert { kind: :warm, start: minute(at_minute) } }

test "a spell becomes an alarm once it has lasted as long as its setting" {
  expect last_alerts(steady(0, 3, 9)) == []
  expect last_alerts(steady(0, 4, 9)) == [warm_since(0)]
  expect last_alerts([reading(0, 1)]) == [Alert { kind: :cold, start: minute(0) }]
}

test "a reading in range lengthens a spell by its wait, unless that's too long" {
  expect last_alerts(steady(0, 3, 9) + [reading(3, 4)]) == [warm_since(0)]
  expect last_alerts(steady(0, 9, 9) + [reading(11, 4)]) == []
}

test "a late reading can join two spells, and says nothing if it adds no time" {
  expect last_alerts([reading(0, 9), reading(10, 4), reading(20, 9), reading(10, 9)])
    == [warm_since(0)]
  expect last_alerts([reading(0, 9), reading(20, 9), reading(10, each(4, 9))]) == []
}

// Few times and values, so that ties and near misses are common.
type Minute = Int where -6 <= it <= 9

table Level | value: Temperature {
  cold      | 1
  calm      | 5
  warm      | 9
}

test "each reading's alerts match a plain model, in any order" (
  drawn: [(Minute, Level)],
  has_summary: Bool,
) {
  var all: List<Entry> = if has_summary { [reading(2, 4).merged(reading(4, 5))] } else { [] }
  var watch = Watch(both_on)
  watch.set_day(time.date(minute(0)), all)
  for (at, level) in drawn {
    one = reading(at, level.value)
    warm = model_gains(all, one, true, 3m).map(start => Alert { kind: :warm, start })
    cold = model_gains(all, one, false, 0s).map(start => Alert { kind: :cold, start })
    expect watch.add(one) == warm + cold
    all.push(one)
  }
}

test "an outline has the same spells as its entries" (drawn: [(Minute, Level)], kind: Kind) {
  all = drawn.map(((at, level)) => reading(at, level.value))
  entries = timeline.untangle(all.sorted_by(one => one.first))
  expect extents(both_on, kind, outline(both_on, entries)) == extents(both_on, kind, entries)
}

test "whichever days are set, and in any order, the spells are those of the last entries for each" (
  steps: [(Bool, List<(Minute, Level)>)],
  kind: Kind,
) {
  var watch = Watch(both_on), days = [List<Entry>(), List<Entry>()]
  for (is_today, drawn) in steps {
    date = time.date(minute(if is_today { 0 } else { -1 }))
    own = drawn.map(((at, level)) => reading(at, level.value)).filter(one => one.date() == date)
    entries = timeline.untangle(own.sorted_by(one => one.first))
    watch.set_day(date, entries)
    days[if is_today { 1 } else { 0 }] = entries
    expect watch.spells.get(kind)?.values() == extents(both_on, kind, days[0] + days[1])
  }
}
