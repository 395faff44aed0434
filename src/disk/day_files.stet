// Lists, reads and replaces the folder's daily files.
part of folder

// A day's file as it was read. Only one of these can be replaced, so a day that has been moved
// elsewhere can't be saved under its old name.
pub type Original { date: time.Date, internal contents: List<u8> }

pub fn Original.day(self) -> Day { day.decode(@date, @contents) }

// Lists the daily files, oldest first.
pub fn Folder.days(self) -> List<DayFile> {
  @handle.list().filter_map(entry => {
    date = try time.Date.parse(try entry.name.strip_suffix(".day"))
    DayFile { date, size: entry.stat.size }
  })
}

fn name_of(date: time.Date) -> Text { "{date}.day" }

// This is false if the file can't even be looked up.
internal fn Folder.has_day(self, date: time.Date) -> Bool {
  @handle.exists(name_of(date)) catch _ { false }
}

// A day that has no file is empty. This needs no lock, since a file only grows or is replaced
// whole.
pub fn Folder.read(self, date: time.Date) -> Day { @original(date)?.day() else Day(date) }

// This is none if the day has no file.
pub fn Folder.original(self, date: time.Date) -> Original? {
  Original { date, contents: try @contents_of(name_of(date)) }
}

internal fn Folder.open_appender(self, date: time.Date, take since: io.Bookmark?) -> io.Appender {
  @handle.open_appender(name_of(date), since)
}

internal fn Folder.sync_day(self, date: time.Date) { @handle.sync(@resolve(name_of(date))) }

// A day's raw readings and summaries share one file, and this swaps it in a single rename. So after
// a kill or a power cut, each reading is in the old file or the new one, and never in both.
// It fails with `changed` if the file has been moved away or edited since it was read.
pub fn Folder.replace(self, original: Original, contents: [u8]) {
  name = name_of(original.date)
  options = file_changes.SaveOptions {}
  file_changes.with_uncommitted_file_in(@handle, name, options, draft => {
    {
      draft.file.write_at(0, contents)
      draft.file.sync()
    } catch reason {
      fail @handle.error(name, reason)
    }

    // The slow part is done, so a day has only an instant in which to be moved and come back.
    if @contents_of(name) != original.contents { fail @handle.error(name, :changed) }
    draft.commit_unsynced()
  })

  @handle.sync()
}

// Removes any copy that a killed run was writing, and finishes saving any rename that it made.
pub fn Folder.recover(self) {
  for name in @handle.list_names() {
    if not file_trees.is_unfinished(name) { continue }
    @handle.remove(name, durable: false) catch io.Error { reason: :denied | :not_empty, .. } {}
  }

  @handle.sync()
}
