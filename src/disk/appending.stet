// Adds readings to the end of their day's file.
import io
import time
import ../day { Day, Status }
import ../readings { Entry }
import ../space { DayFile }
import ./folder { Folder, name_of }
import ./open_days { OpenDays }

pub data Appended {
  statuses: List<Status>,      // One for each reading of the batch.
  growth: Int = 0,             // At least how much more disk the history takes.
  grown: DayFile? = none,      // The day's file, if it was written.
  obstacle: io.Error? = none,  // Why the new readings weren't saved, if they weren't.
  is_reopened: Bool = false,   // The day had to be read, so it may not be as it was last seen.
}

// Adds the readings that their day doesn't hold yet. All have to be of one day. When it returns
// with no obstacle, they'll survive a power cut.
pub fn append(folder: Folder, edit open: OpenDays, batch: [Entry]) -> Appended {
  require batch.size > 0

  // If the day is moved away meanwhile, the next try starts a new file.
  loop {
    // If the file can't even be looked up, the write fails too, and says why.
    had_file = folder.handle.exists(name_of(batch[0].date())) catch _ { false }
    return add_to_file(folder, edit open, batch) catch io.Error(e) {
      if e.reason is :changed { continue }
      without_writing(folder, batch, e) else if had_file { continue } else { fail e }
    }
  }
}

// Fails with `problem` again, unless the day's own file can't be read or is write-protected. This
// is none if there's no such file.
fn without_writing(folder: Folder, batch: [Entry], problem: io.Error) -> Appended? {
  if problem.reason is :full { fail problem }
  date = batch[0].date()
  found = folder.original(date) catch io.Error(unreadable) {
    // If another file can't be read either, it's the disk that's failing.
    _ = folder.contents_of("rules.json") catch _ { fail problem }
    return Appended { statuses: List.filled(batch.size, Status.new), obstacle: unreadable }
  }

  original = try found
  if problem.reason is not :denied | :link { fail problem }

  // Readings may be sent again after their day has been write-protected.
  saved = original.day()
  folder.handle.sync(folder.resolve(name_of(date)))
  Appended { statuses: batch.map(reading => saved.status_of(reading)), obstacle: problem }
}

fn add_to_file(folder: Folder, edit open: OpenDays, batch: [Entry]) -> Appended {
  date = batch[0].date()
  (last, bookmark) = open.take_out(date)
  if bookmark is none { save_fresh_copy(folder, date) }
  var file = folder.handle.open_appender(name_of(date), bookmark)
  size_before = max(file.size - 1, 0)  // The fresh copy may have gained a newline.
  is_reopened = last is none or file.change is not :same
  var known = take last else Day(date)
  if is_reopened {
    contents = file.file.read_all()
    known = day.decode(date, contents)
    whole = day.whole_lines(date, contents)
    if whole.size > contents.size { file.add("\n") } else { file.cut_to(whole.size) }
  }

  var unsaved = List<Entry>(), statuses = List<Status>()
  for reading in batch {
    status = known.add(reading)
    if status is :new { unsaved.push(reading) }
    statuses.push(status)
  }

  file.add(day.encode(unsaved))

  // Even repeats need this, since the run that wrote them may have been killed before its sync.
  file.sync()
  growth = space.growth(size_before, file.size)
  grown = DayFile { date, size: file.size }
  open.put_back(known, file.into_bookmark(), batch.size)
  Appended { statuses, growth, grown, is_reopened }
}

// If a sync failed, and its writer was stopped before it could cut those lines off, they read back
// but no later sync saves them. A fresh copy does. With no room for one, logging still has to go
// on.
fn save_fresh_copy(folder: Folder, date: time.Date) {
  original = folder.original(date) else return

  // This is the safest way to add a missing newline, since a torn write of it would spoil its line.
  contents = day.whole_lines(date, original.contents)
  folder.replace(original, contents) catch io.Error { reason: :full | :changed, .. } {}
}
