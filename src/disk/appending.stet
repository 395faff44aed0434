// Adds readings to the end of their day's file.
import io
import time
import ../day { Day, Status }
import ../readings { Entry }
import ../space { DayFile }
import ./folder { Folder }
import ./open_days { OpenDays }

pub data Appended {
  statuses: List<Status>,      // One for each reading of the batch.
  growth: Int = 0,             // At least how much more disk the history takes.
  grown: DayFile? = none,      // The day's file, if it was written.
  obstacle: io.Error? = none,  // Why the new readings weren't saved, if they weren't.
  is_reopened: Bool = false,   // The day had to be read, so it may not be as it was last seen.
}

// Why a write to a day's file failed.
type Cause =
  | moved                 // The file was moved away or changed meanwhile.
  | unreadable(io.Error)  // It can't be read, though other files can.
  | write_protected(Day)  // It can only be read, and has this.
  | beyond_the_day        // The disk is full or failing, or the folder is write-protected.

// Adds the readings that their day doesn't hold yet. All have to be of one day. When it returns
// with no obstacle, they'll survive a power cut.
pub fn append(folder: Folder, edit open: OpenDays, batch: [Entry]) -> Appended {
  require batch.size > 0

  date = batch[0].date()
  loop {
    had_file = folder.has_day(date)
    return add_to_file(folder, edit open, batch) catch io.Error(problem) {
      match cause_of(folder, date, had_file, problem) {
        :moved => continue  // The next try goes by what's there now, or starts a new file.
        :unreadable(reason) => refuse_new(batch, Day(date), reason)
        :write_protected(saved) => {
          folder.sync_day(date)  // A repeat is only "already recorded" once it's on the disk.
          refuse_new(batch, saved, problem)
        }
        :beyond_the_day => fail problem
      }
    }
  }
}

// The error alone doesn't say, so this looks at the file again. `had_file` is from before the
// write.
fn cause_of(folder: Folder, date: time.Date, had_file: Bool, problem: io.Error) -> Cause {
  if problem.reason is :changed { return :moved }
  if problem.reason is :full { return :beyond_the_day }
  found = folder.original(date) catch io.Error(reason) {
    return if folder.is_readable() { :unreadable(reason) } else { :beyond_the_day }
  }

  match found {
    none if had_file => :moved
    some(original) if problem.reason is :denied | :link => :write_protected(original.day())
    else => :beyond_the_day
  }
}

// For a day that can't be written. `saved` is what's known to be in it.
fn refuse_new(batch: [Entry], saved: Day, reason: io.Error) -> Appended {
  Appended { statuses: batch.map(reading => saved.status_of(reading)), obstacle: reason }
}

fn add_to_file(folder: Folder, edit open: OpenDays, batch: [Entry]) -> Appended {
  date = batch[0].date()
  (last, bookmark) = open.take_out(date)
  if bookmark is none { save_fresh_copy(folder, date) }
  var file = folder.open_appender(date, bookmark)
  size_before = max(file.size - 1, 0)  // The fresh copy may have gained a newline.
  is_reopened = last is none or file.change is not :same
  var known = take last else Day(date)
  if is_reopened {
    contents = file.file.read_all()
    known = day.decode(date, contents)
    whole = day.whole_lines(date, contents)
    if whole.size > contents.size { file.add("\n") } else { file.cut_to(whole.size) }
  }

  var unsaved = List<Entry>(), statuses = List<Status>()
  for reading in batch {
    status = known.add(reading)
    if status is :new { unsaved.push(reading) }
    statuses.push(status)
  }

  file.add(day.encode(unsaved))

  // Even repeats need this, since the run that wrote them may have been killed before its sync.
  file.sync()
  growth = space.growth(size_before, file.size)
  grown = DayFile { date, size: file.size }
  open.put_back(known, file.into_bookmark(), batch.size)
  Appended { statuses, growth, grown, is_reopened }
}

// If a sync failed, and its writer was stopped before it could cut those lines off, they read back
// but no later sync saves them. A fresh copy does. With no room for one, logging still has to go
// on.
fn save_fresh_copy(folder: Folder, date: time.Date) {
  original = folder.original(date) else return

  // This is the safest way to add a missing newline, since a torn write of it would spoil its line.
  contents = day.whole_lines(date, original.contents)
  folder.replace(original, contents) catch io.Error { reason: :full | :changed, .. } {}
}
