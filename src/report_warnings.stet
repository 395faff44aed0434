// The warnings that `report` and `alarms` print above their answers.
import io
import time
import ./day { Day }
import ./disk/folder { Folder }
import ./rules { Rules }
import ./space { DayFile, format_size }

// `date` is none if it's not about one day.
data Warning { date: time.Date?, text: Text }

pub type ReportWarnings { found: List<Warning> = [] }

pub fn ReportWarnings.new(rules: Rules, files: [DayFile]) -> ReportWarnings {
  var warnings = ReportWarnings {}
  needed = space.needed(files)
  if needed > rules.budget {
    warnings.add(
      none,
      "the history needs {format_size(needed)}, and its budget is {format_size(rules.budget)}",
    )
  }

  warnings
}

fn ReportWarnings.add(edit self, date: time.Date?, take text: Text) {
  @found.push(Warning { date, text })
}

// Notes anything that's wrong with the day. It's empty if it can't be read.
pub fn ReportWarnings.read_day(edit self, folder: Folder, date: time.Date) -> Day {
  day = folder.read(date) catch io.Error(e) {
    @add(date, "{e}, so that day counts as unrecorded")
    return Day(date)
  }

  damaged = day.damaged()
  if not damaged.is_empty() {
    lines = damaged.size.with_noun("damaged line", "damaged lines")
    @add(date, "{date}.day has {lines}, so readings may be missing")
  }

  day
}

pub fn ReportWarnings.note_split_summary(edit self) {
  @add(
    none,
    "the period begins or ends within a summary that was made under another offset, so its "
      + "readings can't be counted",
  )
}

// Drops the warnings about any other days.
pub fn ReportWarnings.keep_days(edit self, matters: fn(time.Date) -> Bool) {
  @found.retain(warning => warning.date is not some(date) or matters(date))
}

pub fn ReportWarnings.is_empty(self) -> Bool { @found.is_empty() }

pub fn ReportWarnings.lines(self) -> Text {
  @found.map(warning => "Warning: {warning.text}.\n").join("")
}
