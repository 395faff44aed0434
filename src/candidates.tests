import ./helpers { minute }

fn file_of(day_number: Int, size: Int) -> DayFile {
  DayFile { date: time.date(minute(1440 * day_number)), size }
}

test "a day that has been tried is only worth another try if it changes, or was held back" {
  var candidates = Candidates()
  hold = each(Hold.all)
  candidates.note_try(file_of(0, 8000), hold)
  expect candidates.is_worth_a_try(file_of(0, 8000)) == (hold is not :nothing)
  expect candidates.is_worth_a_try(file_of(0, 8020))
  expect candidates.has_barely_grown(file_of(0, 8999)) == (hold is not :newest_or_last)
  expect not candidates.has_barely_grown(file_of(0, each(7999, 9000)))
}

test "a day is given up at its second failure" {
  var candidates = Candidates()
  file = file_of(0, 8000)
  for is_given_up in [false, true] {
    candidates.note_failure(file)
    expect candidates.has_given_up_on(file.date) == is_given_up
    expect candidates.is_worth_a_try(file) == not is_given_up
  }
}

type DayNumber = Int where 0 <= it <= 2
type Blocks = Int where 0 <= it <= 3
type Event = resized(Blocks) | tried(Blocks, Hold) | failed | moved_away

test "the largest size is that of a day that's still there, and worth a try" (
  events: [(DayNumber, Event)],
) {
  var candidates = Candidates(), files = Map<Int, DayFile>()
  for (number, event) in events {
    match event {
      :resized(blocks) => {
        files[number] = file_of(number, blocks * block)
        candidates.note_size(file_of(number, blocks * block))
      }
      :tried(blocks, hold) => {
        files[number] = file_of(number, blocks * block)
        candidates.note_try(file_of(number, blocks * block), hold)
      }
      :failed => if files.get(number) is some(file) and candidates.is_worth_a_try(file) {
        candidates.note_failure(file)
      }
      :moved_away => {
        _ = files.swap_remove(number)
        candidates.note_listing(files.values())
      }
    }

    sizes = files.values().filter(file => candidates.is_worth_a_try(file)).map(file => file.size)
    expect candidates.largest == (sizes.max() else 0)
  }
}
