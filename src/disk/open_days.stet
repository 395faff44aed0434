// The days that this run has added to, so that their files needn't be read or copied again for each
// reading, even if the readings of several days are mixed.
import io
import time
import ../day { Day }
import ../readings { Entry }

// A day's bookmark outlasts the day, and says that its file has had its fresh copy.
pub type OpenDays {
  bookmarks: Map<time.Date, io.Bookmark> = Map(),
  days: Map<time.Date, OpenDay> = Map(),
  arrivals: Int = 0,
}

// `last_used` is what `arrivals` was then.
type OpenDay { day: Day, last_used: Int }

// A day is let go once this many readings in a row have been for others, so memory doesn't grow
// with the length of a run.
const max_idle = 50_000

pub fn OpenDays.new() -> OpenDays { OpenDays {} }

pub fn OpenDays.has(self, date: time.Date) -> Bool { @days.has(date) }

pub fn OpenDays.entries(self, date: time.Date) -> List<Entry> {
  open = @days.get(date) else panic("the day is open")
  open.day.entries()
}

pub fn OpenDays.close_idle(edit self) {
  arrivals = @arrivals
  @days.retain((_, open) => arrivals - open.last_used <= max_idle)
}

// They stay out until they're put back, so after a failed write the next goes by what's in the
// file.
internal fn OpenDays.take_out(edit self, date: time.Date) -> (Day?, io.Bookmark?) {
  bookmark = @bookmarks.swap_remove(date)
  open = @days.swap_remove(date) else return (none, bookmark)
  (take open.day, bookmark)
}

// `arrivals` is how many readings have just come for the day.
internal fn OpenDays.put_back(
  edit self,
  take day: Day,
  take bookmark: io.Bookmark?,
  arrivals: Int,
) {
  date = day.date
  @arrivals += arrivals
  @days[date] = OpenDay { day, last_used: @arrivals }
  if take bookmark is some(kept) { @bookmarks[date] = kept }
}
