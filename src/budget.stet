// Keeps a folder within its budget and its disk, by condensing the oldest days first.
import io
import system
import time
import ./condense { condense }
import ./folder { Folder, Original }
import ./readings { Entry }
import ./recent { Recent, long_jump }
import ./rules { Rules }
import ./space { DayFile, block, format_size, on_disk }

const warning_interval = 1h

// Condensing a newer day in an older one's place can't be undone, so one failure isn't enough.
const max_failures = 2

type Limit = budget | disk
type TryLater {}

// Only whoever holds the folder's lock may have one.
pub type Keeper {
  folder: read Folder,
  rules: Rules,
  needed: Int,
  recent: Recent,
  // Files that have no block to give up, and won't have unless they change.
  settled: Set<DayFile>,
  // How often each day couldn't be read or replaced.
  failures: Map<time.Date, Int> = Map(),
  // If condensing has failed to fit the budget, the hour of the last reading that had arrived.
  stuck_in: Moment? = none,
  has_spare: Bool = false,
  warned_at: Map<Limit, MonotonicTime> = Map(),
  pub readonly has_warned: Bool = false,
}
  claim @has_warned or @warned_at.is_empty()

pub fn Keeper.new(folder: Folder, rules: Rules) -> Keeper {
  files = folder.days()
  var recent = Recent(), settled = Set<DayFile>(), next_day: Moment? = none
  for file in reverse files {
    // Only the last day, and those that a long jump may follow, have to be read.
    start = file.date.start_of_day()
    if next_day is not some(next) or next + 24h - start > long_jump {
      day = folder.read(file.date) catch io.Error(_) {
        _ = settled.add(file)  // It may have the newest readings, so it's left as it is.
        continue
      }

      recent.note_saved(day.entries().max_by(entry => entry.last) else continue)
    }

    next_day = start
  }

  Keeper { folder, rules, needed: space.needed(files), recent, settled }
}

pub fn Keeper.note_arrivals(edit self, batch: [Entry], growth: Int) {
  for reading in batch { @recent.note_arrival(reading) }
  @needed += growth
}

// Condenses no more than it takes to fit, and warns if that can't be done.
pub fn Keeper.fit(edit self) {
  claim if succeeds { @needed <= @rules.budget or @has_warned }
  claim if @has_warned and not old @has_warned { Log.line called }

  if @needed > @rules.budget {
    @fit_budget() catch TryLater(_) {}
  }

  if not @has_spare {
    @fit_disk() catch TryLater(_) {}
  }
}

// Runs `write`, and if the disk is full, runs it again with the spare file's room.
pub fn Keeper.with_room<T: Owned>(edit self, write: fn() -> T fails io.Error) -> T {
  write() catch io.Error { reason: :full, .. } {
    @has_spare = false
    @folder.release_spare()
    write()
  }
}

fn Keeper.fit_budget(edit self) {
  // Someone may have moved old days elsewhere.
  files = @folder.days()
  @needed = space.needed(files)

  // A try reads whole days, so one that fails isn't repeated for each reading.
  hour = @recent.last_arrival.map(reading => reading.first.round_down(1h))
  if @stuck_in is none or @stuck_in != hour {
    for file in files {
      if @needed <= @rules.budget { break }
      _ = @shrink(file)
    }
  }

  is_over = @needed > @rules.budget
  @stuck_in = if is_over { hour } else { none }
  if is_over { @warn(:budget, files) }
}

// The disk can fill before the budget does, so this condenses until the spare file fits again.
fn Keeper.fit_disk(edit self) {
  @has_spare = @folder.hold_spare()
  if @has_spare { return }
  files = @folder.days()
  for file in files {
    @has_spare = @shrink(file) and @folder.hold_spare()
    if @has_spare { return }
  }

  @warn(:disk, files)
}

// Condenses a day if that frees any disk. Returns whether there may be more room now.
fn Keeper.shrink(edit self, file: DayFile) -> Bool {
  if file.size <= block or @settled.has(file) or @failures.get(file.date) == max_failures {
    return false
  }

  (found, neighbors) = @read_with_neighbors(file.date) catch io.Error(e) {
    return @pass_over(file.date, e)
  }

  original = found else return @note_moved()
  day = original.day()
  entries = day.entries()
  recent = @recent.readings()
  condensed = condense(@rules, entries, entries + neighbors, recent, day.beside_damage())
  contents = day.encode_with(condensed)
  freed = on_disk(file.size) - on_disk(contents.size)
  if freed > 0 {
    // If even the spare room is too little for this day's copy, a calmer day's may fit.
    folder = @folder
    @with_room(() => folder.replace(original, contents)) catch io.Error(e) {
      match e.reason {
        :full => return false
        :changed => return @note_moved()
        :denied => return @pass_over(file.date, e)
        else => fail e
      }
    }

    @needed -= freed
    return true
  }

  if not recent.any(entry => @holds_back(entry, file.date)) { _ = @settled.add(file) }
  false
}

// One bad old file mustn't stop the logging, so the run goes on without condensing that day.
fn Keeper.pass_over(edit self, date: time.Date, problem: io.Error) -> Bool {
  Log.line("fridge: warning: can't condense {date}: {problem}")
  @has_warned = true
  @failures.increment(date)
  if @failures.get(date) != max_failures { fail TryLater {} }
  false
}

// A day has gone since the folder was listed, so others may have too. This only takes off what they
// freed, since the budget may already have been checked.
fn Keeper.note_moved(edit self) -> Bool {
  @needed = min(@needed, space.needed(@folder.days()))
  true
}

// The day, and the entries of the days on each side of it.
fn Keeper.read_with_neighbors(self, date: time.Date) -> (Original?, List<Entry>) {
  var neighbors = List<Entry>()
  for step in [-1, 1] {
    if date.plus_days(step) is some(other) { neighbors += @folder.read(other).entries() }
  }

  (@folder.original(date), neighbors)
}

// Whether some of the day may be within the margin of this recent reading.
fn Keeper.holds_back(self, recent: Entry, date: time.Date) -> Bool {
  time.date(recent.first - @rules.margin) <= date <= time.date(recent.last + @rules.margin)
}

fn Keeper.warn(edit self, limit: Limit, files: [DayFile]) {
  now = Clock.monotonic()
  if @warned_at.get(limit) is some(then) and now - then < warning_interval { return }
  @warned_at[limit] = now
  @has_warned = true
  var out_of_range = 0
  for file in files {
    day = @folder.read(file.date) catch io.Error(_) { continue }  // This only words the warning.
    out_of_range += day.entries().count(entry => not @rules.is_calm(entry))
  }

  what_is_full = match limit {
    :budget => "the budget of {format_size(@rules.budget)}"
    :disk => "the disk"
  }

  message = "{what_is_full} is full, and what's left can't be condensed "
    + "({out_of_range.with_noun("excursion reading", "excursion readings")} in "
    + "{files.size.with_noun("day", "days")}). Logging goes on while the disk has room. "
    + "Give it more space, or move old days elsewhere."
  Log.line("fridge: warning: {system.unquoted_line(message)}")
}
