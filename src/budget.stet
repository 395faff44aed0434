// Keeps a folder within its budget, by condensing the oldest days first.
import system
import time
import ./condense { condense }
import ./folder { Folder }
import ./readings { Entry }
import ./rules { Rules }
import ./space { DayFile, block, format_size, on_disk }

const warning_interval = 1h

// Only whoever holds the folder's lock may have one.
pub type Keeper {
  folder: Folder,
  rules: Rules,
  needed: Int,
  // The next reading usually follows the newest. After the sender's clock has jumped forward and
  // back, it follows the one that arrived last instead.
  newest: Entry?,
  last_arrival: Entry? = none,
  // Files that have no block to give up, and won't have unless they change.
  settled: Set<DayFile> = Set(),
  warned_at: MonotonicTime? = none,
}

pub fn Keeper.new(folder: Folder, rules: Rules) -> Keeper {
  files = folder.days()
  var newest: Entry? = none
  for file in reverse files {
    newest = folder.read(file.date).entries().max_by(entry => entry.last)
    if newest is not none { break }
  }

  Keeper { folder, rules, needed: space.needed(files), newest }
}

pub fn Keeper.has_warned(self) -> Bool { @warned_at is not none }

pub fn Keeper.note_arrivals(edit self, batch: [Entry], growth: Int) {
  for reading in batch {
    if reading.last >= (@newest?.last else reading.last) { @newest = reading }
    @last_arrival = reading
  }

  @needed += growth
}

// Condenses no more than it takes to fit the budget, and warns if that can't be done.
pub fn Keeper.fit(edit self) {
  if @needed <= @rules.budget { return }

  // Someone may have moved old days elsewhere.
  files = @folder.days()
  @needed = space.needed(files)
  for file in files {
    if @needed <= @rules.budget { return }
    @needed -= @shrink(file)
  }

  if @needed > @rules.budget { @warn(files) }
}

// Condenses a day if that frees any disk, and returns how much it freed.
fn Keeper.shrink(edit self, file: DayFile) -> Int {
  if file.size <= block or @settled.has(file) { return 0 }
  day = @folder.read(file.date)
  entries = day.entries()
  nearby = @entries_of(file.date.plus_days(-1)) + entries + @entries_of(file.date.plus_days(1))
  recent = [@newest, @last_arrival].filter_map(entry => entry)
  contents = day.encode_with(condense(@rules, entries, nearby, recent))
  freed = on_disk(file.size) - on_disk(contents.size)
  if freed > 0 {
    @folder.replace(file.date, contents)
    return freed
  }

  if not recent.any(entry => @holds_back(entry, file.date)) { _ = @settled.add(file) }
  0
}

fn Keeper.entries_of(self, date: time.Date?) -> List<Entry> {
  if date is some(valid) { @folder.read(valid).entries() } else { [] }
}

// Whether some of the day may be within the margin of this recent reading.
fn Keeper.holds_back(self, recent: Entry, date: time.Date) -> Bool {
  time.date(recent.first - @rules.margin) <= date <= time.date(recent.last + @rules.margin)
}

fn Keeper.warn(edit self, files: [DayFile]) {
  now = Clock.monotonic()
  if @warned_at is some(then) and now - then < warning_interval { return }
  @warned_at = now
  var out_of_range = 0
  for file in files {
    out_of_range += @entries_of(file.date).count(entry => not @rules.is_calm(entry))
  }

  message =
    "the budget of {format_size(@rules.budget)} is full, and what's left can't be condensed "
      + "({out_of_range.with_noun("excursion reading", "excursion readings")} in "
      + "{files.size.with_noun("day", "days")}). Logging goes on past it. "
      + "Raise --budget, or move old days elsewhere."
  Log.line("fridge: warning: {system.unquoted_line(message)}")
}
