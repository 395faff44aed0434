// Adds readings to the end of their day's file.
import io
import time
import ../day { Day, Status }
import ../readings { Entry }
import ../space { DayFile }
import ./folder { Folder }
import ./open_days { OpenDays }
import ./spare { least_spare }

// What became of a reading.
pub type Outcome =
  | saved
  | repeat
  | in_condensed_time
  | refused(Frozen<io.Error>)  // Its day's file can't be read, or is write-protected.

pub data Appended {
  outcomes: List<Outcome>,        // One for each reading of the batch.
  growth: Int = 0,                // At least how much more disk the history takes.
  grown: DayFile? = none,         // The day's file, if it was written.
  is_reopened: Bool = false,      // The day had to be read, so it may not be as it was last seen.
  found_disk_full: Bool = false,  // It took some of the spare file's room.
}

// Why a write to a day's file failed.
type Cause =
  | moved                 // The file was moved away or changed meanwhile.
  | unreadable(io.Error)  // It can't be read, though other files can.
  | write_protected(Day)  // It can only be read, and has this.
  | beyond_the_day        // The disk is full or failing, or the folder is write-protected.

// Adds the readings that their day doesn't hold yet. All have to be of one day. When it returns,
// those that it saved will survive a power cut.
pub fn append(folder: Folder, edit open: OpenDays, batch: [Entry]) -> Appended {
  require batch.size > 0

  (appended, found_disk_full) =
    spare.with_room(folder, least_spare, () => add_or_refuse(folder, edit open, batch))
  Appended { ..appended, found_disk_full }
}

fn add_or_refuse(folder: Folder, edit open: OpenDays, batch: [Entry]) -> Appended {
  date = batch[0].date()
  loop {
    had_file = folder.has_day(date)
    return add_to_file(folder, edit open, batch) catch io.Error(problem) {
      match cause_of(folder, date, had_file, problem) {
        :moved => continue  // The next try goes by what's there now, or starts a new file.
        :unreadable(reason) => refuse_new(batch, Day(date), reason)
        :write_protected(saved) => {
          folder.sync_day(date)  // A repeat is only "already recorded" once it's on the disk.
          refuse_new(batch, saved, problem)
        }
        :beyond_the_day => fail problem
      }
    }
  }
}

// The error alone doesn't say, so this looks at the file again. `had_file` is from before the
// write.
fn cause_of(folder: Folder, date: time.Date, had_file: Bool, problem: io.Error) -> Cause {
  if problem.reason is :changed { return :moved }
  if problem.reason is :full { return :beyond_the_day }
  found = folder.original(date) catch io.Error(reason) {
    return if folder.is_readable() { :unreadable(reason) } else { :beyond_the_day }
  }

  match found {
    none if had_file => :moved
    some(original) if problem.reason is :denied | :link => :write_protected(original.day())
    else => :beyond_the_day
  }
}

// For a day that can't be written. `saved` is what's known to be in it.
fn refuse_new(batch: [Entry], saved: Day, take reason: io.Error) -> Appended {
  refused = Outcome.refused(Frozen.of(reason))
  Appended { outcomes: batch.map(reading => outcome_of(saved.status_of(reading), refused)) }
}

fn outcome_of(status: Status, take if_new: Outcome) -> Outcome {
  match status {
    :new => if_new
    :repeat => :repeat
    :in_condensed_time => :in_condensed_time
  }
}

fn add_to_file(folder: Folder, edit open: OpenDays, batch: [Entry]) -> Appended {
  date = batch[0].date()
  (last, bookmark) = open.take_out(date)
  if bookmark is none { save_fresh_copy(folder, date) }
  var file = folder.open_appender(date, bookmark)
  size_before = max(file.size - 1, 0)  // The fresh copy may have gained a newline.
  is_reopened = last is none or file.change is not :same
  var known = take last else Day(date)
  if is_reopened {
    contents = file.file.read_all()
    known = day.decode(date, contents)
    whole = day.whole_lines(date, contents)
    if whole.size > contents.size { file.add("\n") } else { file.cut_to(whole.size) }
  }

  var unsaved = List<Entry>(), outcomes = List<Outcome>()
  for reading in batch {
    status = known.add(reading)
    if status is :new { unsaved.push(reading) }
    outcomes.push(outcome_of(status, :saved))
  }

  file.add(day.encode(unsaved))

  // Even repeats need this, since the run that wrote them may have been killed before its sync.
  file.sync()
  growth = space.growth(size_before, file.size)
  grown = DayFile { date, size: file.size }
  open.put_back(known, file.into_bookmark(), batch.size)
  Appended { outcomes, growth, grown, is_reopened }
}

// If a sync failed, and its writer was stopped before it could cut those lines off, they read back
// but no later sync saves them. A fresh copy does. With no room for one, logging still has to go
// on.
fn save_fresh_copy(folder: Folder, date: time.Date) {
  original = folder.original(date) else return

  // This is the safest way to add a missing newline, since a torn write of it would spoil its line.
  contents = day.whole_lines(date, original.contents)
  folder.replace(original, contents) catch io.Error { reason: :full | :changed, .. } {}
}
