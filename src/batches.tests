import ./helpers { reading, steady }

fn sizes(all: [Entry]) -> List<Int> { batches(all).map(batch => batch.size) }

test "days that come one after another are never in one batch" {
  expect sizes([]) == []
  expect sizes(steady(-250, 101, 4) + [reading(-2000, 4)]) == [100, 100, 50, 100, 1, 1]
}

test "days that alternate share their batches" {
  expect sizes(steady(0, 250, 4).flat_map(one => steady(-1, 0, 4) + [one])) == [200, 200, 100]
}

type DayNumber = Int where 0 <= it <= 3

test "batches have all the readings in order, and no more than a block's worth of a day" (
  runs: [(DayNumber, u8)],
) {
  all = runs.flat_map(((number, count)) => steady(1440 * number, 1440 * number + Int(count), 4))
  expect batches(all).join([]) == all
  for batch in batches(all) {
    expect not batch.is_empty()
    expect batch.group_by(one => one.date()).all((_, same_day) => same_day.size <= 100)
  }
}
