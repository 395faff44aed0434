import ./helpers { days_of, minute, reading, steady, usual_rules }
import ./model { model_spells }
import ./timeline

fn spells_in(all: [Entry], kind: Kind) -> Spells {
  var spells = Spells(usual_rules, kind)
  for day in days_of(all) { spells.add(timeline.untangle(day.entries())) }
  spells
}

// The minutes at which each spell begins and ends.
fn minutes(all: [Entry], kind: Kind = :warm) -> List<(Int, Int)> {
  spells_in(all, kind).found.map(spell => (number(spell.from), number(spell.to)))
}

fn number(at: Moment) -> Int { (at - minute(0)).seconds() / 60 }

test "a spell includes the wait on each side, unless that's too long" {
  expect minutes([reading(0, 8), reading(2, 8.0001), reading(4, 8)]) == [(0, 4)]
  expect minutes([reading(0, 8), reading(3, 9), reading(6, 8)]) == [(3, 3)]
  expect minutes([reading(0, 2), reading(2, 1.9999), reading(5, 2)], :cold) == [(0, 2)]
}

test "spells that touch are one" {
  expect minutes([reading(0, 9), reading(1, 4), reading(2, 9)]) == [(0, 2)]
  expect minutes([reading(0, 9), reading(1, 4), reading(4, 9)]) == [(0, 1), (4, 4)]
  expect minutes([reading(0, 9)] + steady(1, 3, 4) + [reading(3, 9)]) == [(0, 1), (2, 3)]
}

test "an outage between two of its readings neither ends a spell nor pauses it" {
  expect spells_in([reading(-1, 9), reading(0, 12), reading(5000, 10)], :warm).found
    == [Spell { from: minute(-1), to: minute(5000), min: 9, max: 12, unrecorded: 5000m }]
}

test "the two kinds are judged apart, and may overlap" {
  all = [reading(0, 4).merged(reading(30, 5)), reading(10, 9), reading(20, 1), reading(31, 1)]
  expect minutes(all, :warm) == [(0, 31)] and minutes(all, :cold) == [(0, 31)]
}

// Few times and values, on both sides of midnight, so that ties and near misses are common.
type Minute = Int where -6 <= it <= 9

table Level | value: Temperature {
  frozen    | -1
  cold      | 1
  cool      | 2
  mild      | 8
  warm      | 9
  hot       | 12
}

test "spells match a plain model" (drawn: [(Minute, Level)], has_summary: Bool, kind: Kind) {
  var all = drawn.map(((at, level)) => reading(at, level.value))
  if has_summary { all.push(reading(2, 4).merged(reading(4, 5))) }
  spells = spells_in(all, kind)
  expected = model_spells(all, kind is :warm)
  expect spells.found.size == expected.size
  for at, spell in spells.found {
    model = expected[at]
    expect (spell.from, spell.to, spell.unrecorded) == (model.from, model.to, model.unrecorded)
    expect model.extreme == if kind is :warm { spell.max } else { spell.min }
    expect spells.is_over(spell) == model.is_over
  }
}
