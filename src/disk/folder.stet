// The folder that holds one fridge's history: its rules, and a file for each day. This file opens
// it, and makes sure that it's still the same one.
part day_files, rules_file

import error
import file_changes
import file_details
import file_trees
import io
import json
import system
import time
import ../day { Day, Status }
import ../readings { Entry }
import ../rules { Rules }
import ../space { DayFile }

// Every file is reached through `handle`, so another folder that takes this one's name is never
// touched. `place` and `rules_file` are as they were when it was opened.
pub type Folder { internal handle: io.Folder, path: Path, place: Text, rules_file: io.Stat? }

pub data Appended {
  statuses: List<Status>,      // One for each reading of the batch.
  growth: Int = 0,             // At least how much more disk the history takes.
  grown: DayFile? = none,      // The day's file, if it was written.
  obstacle: io.Error? = none,  // Why the new readings weren't saved, if they weren't.
  is_reopened: Bool = false,   // The day had to be read, so it may not be as it was last seen.
}

// The days that this run has added to, so that their files needn't be read or copied again for each
// reading, even if the readings of several days are mixed.
pub type OpenDays {
  bookmarks: Map<time.Date, io.Bookmark> = Map(),
  days: Map<time.Date, OpenDay> = Map(),
  arrivals: Int = 0,
}

// `last_used` is what `arrivals` was then.
type OpenDay { day: Day, last_used: Int }

// A day is let go once this many readings in a row have been for others, so memory doesn't grow
// with the length of a run.
const max_idle = 50_000

pub fn OpenDays.new() -> OpenDays { OpenDays {} }

pub fn OpenDays.has(self, date: time.Date) -> Bool { @days.has(date) }

pub fn OpenDays.entries(self, date: time.Date) -> List<Entry> {
  open = @days.get(date) else panic("the day is open")
  open.day.entries()
}

pub fn OpenDays.close_idle(edit self) {
  arrivals = @arrivals
  @days.retain((_, open) => arrivals - open.last_used <= max_idle)
}

pub fn Folder.open_to_read(path: Path) -> Folder {
  handle = io.Folder.open_to_read(path) catch io.Error { reason: :missing, .. } {
    fail not_set_up()
  }

  Folder.of(handle, path)
}

pub fn Folder.open_to_edit(path: Path) -> Folder { Folder.of(io.Folder.open_to_edit(path), path) }

fn Folder.of(take handle: io.Folder, path: Path) -> Folder {
  rules_file = handle.stat("rules.json")
  Folder { handle, path, place: io.real_path(path), rules_file }
}

// Fails unless the folder is still where it was opened, and hasn't been given other rules.
pub fn Folder.check_is_same(self, rules: Rules) {
  own = @handle.stat() else fail gone()
  if io.stat(@path) is not some(found) or not found.is_same_file(own) { fail gone() }

  // A path such as "." follows its folder around.
  place = io.real_path(@path) catch io.Error { reason: :missing, .. } { fail gone() }
  if place != @place { fail gone() }

  if @has_other_rules(rules) { fail gone() }
}

fn gone() -> error.Error {
  error.other("the folder was renamed, removed or replaced while the logger ran")
}

// Keeps other writers out until it's dropped. The kernel releases it if the process dies.
pub fn Folder.lock(self) -> io.Lock {
  @handle.lock(0s) catch io.Error { reason: :busy, .. } {
    fail error.other("a logger is already using this folder")
  }
}

// A handle follows no link, but a file may be a link to another in the folder.
fn Folder.resolve(self, name: Str) -> Text {
  if @handle.stat(name)?.kind != :link { return name }
  file_details.resolve_inside_text(@path, name, :follow) catch _ {
    fail @handle.error(name, :denied)
  }
}

// This is none if there's no such file.
fn Folder.contents_of(self, name: Str) -> List<u8>? {
  @handle.read(@resolve(name)) catch io.Error { reason: :missing, .. } { none }
}

// Adds the readings that their day doesn't hold yet. All have to be of one day. When it returns
// with no obstacle, they'll survive a power cut.
pub fn Folder.append(self, edit open: OpenDays, batch: [Entry]) -> Appended {
  require batch.size > 0

  // If the day is moved away meanwhile, the next try starts a new file.
  loop {
    // If the file can't even be looked up, the write fails too, and says why.
    had_file = @handle.exists(name_of(batch[0].date())) catch _ { false }
    return @write_fresh(edit open, batch) catch io.Error(e) {
      if e.reason is :changed { continue }
      @without_writing(batch, e) else if had_file { continue } else { fail e }
    }
  }
}

// Fails with `problem` again, unless the day's own file can't be read or is write-protected. This
// is none if there's no such file.
fn Folder.without_writing(self, batch: [Entry], problem: io.Error) -> Appended? {
  if problem.reason is :full { fail problem }
  date = batch[0].date()
  found = @original(date) catch io.Error(unreadable) {
    // If another file can't be read either, it's the disk that's failing.
    _ = @contents_of("rules.json") catch _ { fail problem }
    return Appended { statuses: List.filled(batch.size, Status.new), obstacle: unreadable }
  }

  original = try found
  if problem.reason is not :denied | :link { fail problem }

  // Readings may be sent again after their day has been write-protected.
  saved = original.day()
  @handle.sync(@resolve(name_of(date)))
  Appended { statuses: batch.map(reading => saved.status_of(reading)), obstacle: problem }
}

fn Folder.write_fresh(self, edit open: OpenDays, batch: [Entry]) -> Appended {
  // Taking these means that after a failure, the next call goes by what's in the file.
  date = batch[0].date()
  bookmark = open.bookmarks.swap_remove(date)
  last = open.days.swap_remove(date)
  if bookmark is none { @rewrite(date) }
  var file = @handle.open_appender(name_of(date), bookmark)
  size_before = max(file.size - 1, 0)  // The fresh copy may have gained a newline.
  is_reopened = last is none or file.change is not :same
  var known = if take last is some(kept) { take kept.day } else { Day(date) }
  if is_reopened {
    contents = file.file.read_all()
    known = day.decode(date, contents)
    whole = day.whole_lines(date, contents)
    if whole.size > contents.size { file.add("\n") } else { file.cut_to(whole.size) }
  }

  var fresh = List<Entry>(), statuses = List<Status>()
  for reading in batch {
    status = known.add(reading)
    if status is :new { fresh.push(reading) }
    statuses.push(status)
  }

  file.add(day.encode(fresh))

  // Even repeats need this, since the run that wrote them may have been killed before its sync.
  file.sync()
  growth = space.growth(size_before, file.size)
  grown = DayFile { date, size: file.size }
  open.arrivals += batch.size
  open.days[date] = OpenDay { day: known, last_used: open.arrivals }
  if file.into_bookmark() is some(next) { open.bookmarks[date] = next }
  Appended { statuses, growth, grown, is_reopened }
}

// If a sync failed, and its writer was stopped before it could cut those lines off, they read back
// but no later sync saves them. A fresh copy does. With no room for one, logging still has to go
// on.
fn Folder.rewrite(self, date: time.Date) {
  original = @original(date) else return

  // This is the safest way to add a missing newline, since a torn write of it would spoil its line.
  contents = day.whole_lines(date, original.contents)
  @replace(original, contents) catch io.Error { reason: :full | :changed, .. } {}
}
