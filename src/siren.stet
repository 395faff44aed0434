// Announces alarms while the logger runs.
import io
import system
import time
import ./disk/folder { Folder }
import ./disk/open_days { OpenDays }
import ./local { format_local }
import ./readings { Entry }
import ./rules { Rules }
import ./space { DayFile }
import ./timeline { untangle }
import ./watch { Alert, Watch, may_pass_through, outline }

// What the watch has of a day.
type Coverage =
  | whole             // All of it, since it's open.
  | outline(Outline)  // Enough to follow a spell that reaches it from an open day.
  | stale             // It was whole, but may have changed since.

// It holds for as long as the day's file has this size.
data Outline { file_size: Int, spell_may_pass: Bool }

type Coverages = Map<time.Date, Coverage>

pub type Siren {
  folder: read Folder,
  rules: Rules,
  watch: Watch,
  days: Coverages = Map(),  // Just those that the watch has any of.
  // If a day couldn't be read for its outline, the hour of the reading that needed it.
  failed_in: Moment? = none,
  announced: Set<Alert> = Set(),
}

pub fn Siren.new(folder: Folder, rules: Rules) -> Siren {
  Siren { folder, rules, watch: Watch(rules) }
}

pub fn Siren.has_sounded(self) -> Bool { not @announced.is_empty() }

// For when a day has been read again, since it may have been condensed or moved away.
pub fn Siren.forget_day(edit self, date: time.Date) {
  if @has_whole(date) { @days[date] = :stale }
}

fn Siren.has_whole(self, date: time.Date) -> Bool { @days.get(date) is some(:whole) }

// `open` already has the readings in `saved`.
pub fn Siren.note_saved(edit self, open: OpenDays, saved: [Entry]) {
  if not @rules.has_alarms() or saved.is_empty() { return }
  hour = saved[0].first.round_down(1h)
  if saved.any(reading => not @has_whole(reading.date())) or (@failed_in else hour) != hour {
    @catch_up(open, saved, hour)
  }

  for reading in saved {
    for alert in @watch.add(reading) { @announce(alert) }
  }
}

fn Siren.announce(edit self, alert: Alert) {
  if not @announced.add(alert) { return }
  start = format_local(alert.start, @rules.utc_offset)
  message = "a {alert.kind.name} spell that began at {start} has lasted long enough to spoil the "
    + "medicine."
  Log.line("fridge: ALARM: {system.unquoted_line(message)}")
}

// Brings the watch to the history as it was before these readings were saved.
fn Siren.catch_up(edit self, open: OpenDays, saved: [Entry], hour: Moment) {
  files = Map.of(@folder.days(), file => (file.date, file))
  before = replace(edit @days, Map())
  for date, coverage in before {
    if coverage is :whole and open.has(date) and files.has(date) { @days[date] = :whole }
  }

  @load_open_days(open, saved)
  @outline_reached_days(files, before, hour)
  @drop_unneeded_days(before)
}

// Gives the watch all of each day that these readings are in, apart from the readings themselves.
fn Siren.load_open_days(edit self, open: OpenDays, saved: [Entry]) {
  just_saved = Set.of(saved)
  for reading in saved {
    date = reading.date()
    if @has_whole(date) { continue }
    @watch.set_day(date, untangle(open.entries(date).filter(entry => not just_saved.has(entry))))
    @days[date] = :whole
  }
}

// From each whole day, goes each way as far as a day that no spell passes through.
fn Siren.outline_reached_days(
  edit self,
  files: Map<time.Date, DayFile>,
  before: Coverages,
  hour: Moment,
) {
  @failed_in = none
  dates = Set.of(files.keys() + @days.keys()).keys().sorted()
  for sweep in [dates, dates.reversed()] {
    var is_reached = false
    for date in sweep {
      if @has_whole(date) {
        is_reached = true
      } else if is_reached and files.get(date) is some(file) {
        found = outline_in(@days, file)
          else outline_in(before, file)
          else (@load_outline(file) catch io.Error(_) {
            @failed_in = hour
            continue
          })

        @days[date] = :outline(found)
        is_reached = found.spell_may_pass
      }
    }
  }
}

fn outline_in(days: Coverages, file: DayFile) -> Outline? {
  some(:outline(known)) = days.get(file.date) else return none
  if known.file_size == file.size { known } else { none }
}

fn Siren.load_outline(edit self, file: DayFile) -> Outline {
  entries = outline(@rules, untangle(@folder.read(file.date).entries()))
  @watch.set_day(file.date, entries)
  Outline { file_size: file.size, spell_may_pass: may_pass_through(@rules, entries) }
}

fn Siren.drop_unneeded_days(edit self, before: Coverages) {
  for date, _ in before {
    if not @days.has(date) { @watch.set_day(date, []) }
  }
}
