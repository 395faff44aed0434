// Cuts readings into batches. A batch is saved with one write and one sync for each of its days.
import time
import ./readings { Entry }

// This many readings fit in a block, so a backlog can't run far past the budget before it's
// condensed.
const max_of_a_day = 100

// A batch only has several days where their readings are mixed.
pub fn batches(readings: [Entry]) -> List<List<Entry>> {
  var last_of = Map<time.Date, Int>()
  for at, reading in readings { last_of[reading.date()] = at }

  // `reach` is the last place that has a reading for one of this batch's days.
  var done = List<List<Entry>>(), counts = Map<time.Date, Int>(), start = 0, reach = 0
  for at, reading in readings {
    date = reading.date()
    if at > reach or counts.get(date) == max_of_a_day {
      done.push(copy readings[start..at])
      counts.clear()
      (start, reach) = (at, at)
    }

    counts.increment(date)
    reach = max(reach, last_of.get(date) else panic("each day has a last reading"))
  }

  if start < readings.size { done.push(copy readings[start..]) }
  done
}
