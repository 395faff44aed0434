// What this run has learned of each day: whether it's worth a try at condensing, and how large it
// is.
import time
import ./recent { Hold }
import ./space { DayFile, block }

// Condensing a newer day in an older one's place can't be undone, so one failure isn't enough.
const max_failures = 2

type Candidate {
  size: Int = 0,                    // As last seen, or 0 if it's not worth a try.
  settled_sizes: Set<Int> = Set(),  // At these, it has no block to give up.
  tried_size: Int? = none,          // What its last try left, if only growth calls for another.
  failures: Int = 0,                // How often it couldn't be read or replaced.
}

// `largest` is the size of the largest day that's worth a try. It's kept, since it's wanted after
// each reading.
pub type Candidates { days: Map<time.Date, Candidate> = Map(), pub readonly largest: Int = 0 }

pub fn Candidates.new() -> Candidates { Candidates {} }

pub fn Candidates.is_worth_a_try(self, file: DayFile) -> Bool {
  if file.size <= block { return false }
  day = @days.get(file.date) else return true
  day.failures < max_failures and not day.settled_sizes.has(file.size)
}

pub fn Candidates.has_barely_grown(self, file: DayFile) -> Bool {
  @days.get(file.date)?.tried_size is some(size) and size <= file.size < size + size / 8
}

pub fn Candidates.has_given_up_on(self, date: time.Date) -> Bool {
  @days.get(date)?.failures == max_failures
}

// These are all of the folder's days, so any other has gone.
pub fn Candidates.note_listing(edit self, files: [DayFile]) {
  for _, edit day in @days { day.size = 0 }
  @largest = 0
  for file in files {
    if not @is_worth_a_try(file) { continue }
    @days.get_or_insert(file.date, Candidate {}).size = file.size
    @largest = max(@largest, file.size)
  }
}

pub fn Candidates.note_size(edit self, file: DayFile) {
  size = if @is_worth_a_try(file) { file.size } else { 0 }
  before = replace(edit @days.get_or_insert(file.date, Candidate {}).size, size)
  if size >= @largest {
    @largest = size
  } else if before == @largest {
    @largest = @days.map((_, day) => day.size).max() else size
  }
}

// `left` is the file after the try, and `hold` is what kept some of it raw.
pub fn Candidates.note_try(edit self, left: DayFile, hold: Hold) {
  edit day = @days.get_or_insert(left.date, Candidate {})
  day.tried_size = match hold {
    // That margin moves on with time, so the day may have more to give without growing.
    :newest_or_last => none
    // When many days are mixed, each is held by its own last reading at every try. They have to
    // grow first, or each try would read them all.
    :mixed_day | :nothing => left.size
  }

  if hold is :nothing { @settle(left) } else { @note_size(left) }
}

// The file is left as it is, unless it changes.
pub fn Candidates.settle(edit self, file: DayFile) {
  _ = @days.get_or_insert(file.date, Candidate {}).settled_sizes.add(file.size)
  @note_size(file)
}

pub fn Candidates.note_failure(edit self, file: DayFile) {
  @days.get_or_insert(file.date, Candidate {}).failures += 1
  if @has_given_up_on(file.date) { @note_size(file) }
}
